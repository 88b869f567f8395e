# Notes

## Rules that must always hold
1. Before the allowance, every color adds up to the quantity that the buyer ordered.
2. Before the allowance, every size's total is its exact share of the whole order, rounded up or
   down.
3. Every cell is its exact share of its color, rounded up or down.
4. An old table that already meets rules 1 to 3 is kept as it is.
5. Every order gets a table.
6. Both tables get the factory's own allowance, and no cell is cut short of the pieces it needs.
7. Every cell whose cutting quantity changes is reported, with the right surplus or shortage, and
   no other cell is.
8. No report has a color or a size with a total's name, as README.md lists them. So the only row or
   column named Total is the table's own.
9. The printed cartons hold exactly the new table. In every color and size, no piece is lost, added
   or packed twice.
10. No carton is empty or holds more than `--carton` allows, and with `--one-color` none holds two
    colors.
11. Every ratio carton is exactly in the buyer's ratio.
12. The new cutting quantities, the surpluses and shortages, and the packing list all come from the
    new table that's printed.
13. `--every-size` leaves no gap unless rules 1 to 5 force one, and then it leaves the fewest that
    they allow. A gap is a cell with no piece, whose color's quantity and size's ratio are both
    above 0. Without the option, gaps play no part in choosing the table.
14. A viewer that follows Unicode's rules draws each line's cells in their order from left to right,
    whether it takes the line as left-to-right or goes by its first strong character. The marks that
    see to this change no quantity, name or alignment. The one limit is U+FEFD and U+FEFE, which are
    unassigned but which viewers take as Arabic. A name whose only right-to-left character is one of
    those gets no marks, and its line can turn around.
15. No row of an order is ever read as part of another row's name.

## Other rules
### Reading an order
- Blank rows, spaces around a cell, and capitals in the header or the kind are ignored. A blank row
  may have any number of cells, and may come above the header. Outside a cell's quotes, only plain
  spaces and tabs are allowed.
- A color or a size may have an amount of 0, but an order needs a color, and a size that's above 0.
- An order is refused if its quantities or its ratio add up to 2^63 or more, or if a cell reaches
  that with its allowance.
- A name can't be blank, or be used for two colors or two sizes, whatever its capitals, its
  invisible characters or the spaces between its words. Turkish ı and İ count as i. A total's name
  is matched in the same way, and no more loosely, so `Total:` and Total Eclipse are ordinary names.
- Line breaks around a name are dropped, like spaces. But the name is refused for its line break if
  it's on a later line and begins like a row, as with `color,"` above `size,32",2`.
- Of several mistakes, the one in the earliest row is reported, by the line on which that row
  begins. Within a row, a wrong number of cells comes first, then a wrong kind, a blank name, a
  total's name, a line break in the name, a bad amount and a repeated name. So a total is refused
  whatever its amount, but `Total,,880` is refused for its kind, and `color,Total,1,760` for its
  number of cells. A carton that's too small comes after any mistake in the order, and after a
  failure of the Python module.

### The tables
- The Python module rounds a cell to the nearest piece, and a half goes up. It rounds the allowance
  up in each cell, so at 3%, 12 shirts in six sizes are cut as 18.
- The Python module has no time limit, so if it hangs, the command does too. If it exits, or returns
  anything but whole pieces, a trace may come before the message.
- Where several tables balance, these decide among them, in this order:
  1. With `--every-size`, the fewest gaps. No color's or size's gap counts for more than another's.
  2. The fewest changed cells. That need only hold for today's legacy/cutting_room.py, which never
     leaves a cell a piece or more from its share.
  3. The changed cells that are closest to their exact shares, in thousandths of a piece. Any tie
     that's left goes the same way each run.
- If the search for that table gives no balanced one, as on an order of over a billion cells,
  another balanced table is printed, with no warning. It may change more cells than needed, or leave
  more gaps.

### The report
- Colors and sizes are shown in the order that they're listed in.
- A surplus or a shortage in a cell is the old cutting quantity against the new one. A size's missed
  total is counted from the nearer of its two right totals.
- Direction marks that are typed in a name (U+200E, U+200F and U+061C) aren't printed, and don't
  make it right-to-left. A control character or a direction override is printed as U+FFFD.
- The warning about gaps comes after the report, and names no color or size.

### The packing list
- `--packing` or `--one-color` without `--carton` is a wrong option, even as `--packing ratio`. So
  is a carton that's too small for one ratio pack, even if the order has no pieces.
- Each color gets as many ratio cartons as its pieces fill, and each cell as many solid ones. They
  come first in the list, by color and then by size.
- Mixed cartons take what's left, color by color and then size by size. Each is filled before the
  next is begun, even if that splits a color, a size or a pack. With `--one-color`, each color's
  leftovers begin a new carton. Such a carton is called Mixed even if it has only one size.
- The list is printed even if the old table is kept, and has a column for every size, even if its
  ratio is 0. A color with no pieces has no line, and an order with none has just the header and a
  Total of 0 and 0.
