# Color and Size Breakdown

A buyer orders garments with a total for each color and one ratio of sizes. This command splits such
an order into a table of colors and sizes, in whole pieces, so that both sets of totals hold. Every
color adds up to its ordered quantity, and every size's total and every cell is its exact share
rounded up or down. A table like that is said to balance.

The factory's older Python module, legacy/cutting_room.py, rounds each cell by itself, so its totals
can miss the order. The command calls it for that old table, shifts pieces around until the table
balances, and calls it again to add the cutting allowance to both tables. Merchandisers get the new
table, and the surpluses and shortages that the old one causes.

## Breaking down an order
An order is a CSV file, with a row for each color's quantity and for each size's number in the
ratio. This is examples/shirts.csv, an order for 880 shirts in the ratio 1:3:5:2:

    kind,name,amount
    color,Navy,500
    color,White,248
    color,Red,132
    size,S,1
    size,M,3
    size,L,5
    size,XL,2

To build the program, you need Stet, Python 3.11 or later and a C compiler. Run these commands in
the project's top folder:

    stet release -o out/breakdown
    out/breakdown examples/shirts.csv

The second one prints this report:

    New table
    Color   S    M    L   XL  Total
    Navy   46  136  227   91    500
    White  22   68  113   45    248
    Red    12   36   60   24    132
    Total  80  240  400  160    880

    New cutting quantities, with 3% allowance
    Color   S    M    L   XL  Total
    Navy   48  141  234   94    517
    White  23   71  117   47    258
    Red    13   38   62   25    138
    Total  84  250  413  166    913

    Old cutting quantities, with 3% allowance
    Color   S    M    L   XL  Total
    Navy   47  141  234   94    516
    White  24   71  117   47    259
    Red    13   38   62   25    138
    Total  84  250  413  166    913

    Surpluses and shortages in the old cut
    Color  Size  Old  New  Surplus  Shortage
    Navy   S      47   48                  1
    White  S      24   23        1
    Total                        1         1

    Totals that the old table missed, before the allowance
    Kind   Name   Ordered  Old  Surplus  Shortage
    Color  Navy       500  499                  1
    Color  White      248  249        1

Here the old rounding made one Navy shirt too few and one White too many, and the new table mends
both in size S. If the old table already balances, it's kept, and a line that says so takes the
place of the last three sections. If you name no file, the order is read from standard input.

## Options
| Option | What it does |
|-|-|
| `-a`, `--allowance PERCENT` | It sets the extra to cut for spoilage, which is 3% by default. |
| `--every-size` | It gives each color a piece in every size, where the balance allows. |
| `-c`, `--carton PIECES` | It adds a packing list, with up to this many pieces in a carton. |
| `--packing ratio\|solid` | It chooses how cartons are packed, which is by ratio by default. |
| `--one-color` | It allows only one color in a carton. |

### The allowance: `--allowance`
The allowance is a percentage with up to two decimal places:

    out/breakdown --allowance 2.5 < examples/shirts.csv

### A piece in every size: `--every-size`
A small color often gets no piece in the smallest or the largest size. `--every-size` fills such
gaps, and other cells make way, in that color or another. For Navy 120 and Red 16 at 2:25:40:30:3,
Red becomes 1, 4, 6, 4 and 1 instead of 0, 4, 6, 5 and 1. A size whose ratio is 0 still gets
nothing, and so does a color whose quantity is 0. The option works with any of the others, and the
new cutting quantities, the surpluses and shortages and the packing list all follow the new table.

The balancing rules come first, so a gap can stay for two reasons:
- The old table already balances, and so it's kept. That happens with Red 17 in the same order.
- No balanced table is free of gaps, as when a color has fewer pieces than there are sizes. The new
  table then has as few as it can, and is the usual one if no gap can be filled.

Either way the report is printed and the exit code is 0, but a line on standard error says how many
gaps are left, and why:

    breakdown: --every-size left 1 cell empty, since the old table already balances and is kept

An order with gaps takes up to about twice as long with the option. That grows once there are over
1,000 colors and 1,000 sizes: 1,200 of each took 100 seconds, against 17 without it.

### A packing list: `--carton`, `--packing` and `--one-color`
To end the report with a packing list, give the most pieces that a carton holds. What's packed is
the new table, since the allowance isn't shipped.

    out/breakdown --carton 24 examples/shirts.csv

That adds this section to the report above:

    Packing list, up to 24 in a carton
    Cartons  Kind   Color  S  M   L  XL  Each  Count  Pieces
    1-22     Ratio  Navy   2  6  10   4    22     22     484
    23-33    Ratio  White  2  6  10   4    22     11     242
    34-39    Ratio  Red    2  6  10   4    22      6     132
    40       Mixed  Navy   2  4   7   3    16      1      16
    40       Mixed  White  0  2   3   1     6              6
    Total                                         40     880

- A Ratio carton holds as many whole packs of one color as fit. A pack is the size ratio in its
  lowest terms, so 2:6:10:4 makes a pack of 11 pieces. A carton that's too small for one is refused.
- With `--packing solid`, Solid cartons take their place. Each is full of one color in one size.
- Mixed cartons take what's left. With `--one-color`, no carton holds two colors.

Identical cartons share a line. A mixed carton has a line for each color in it, with its Count on
the first. The sizes and Each give that color's pieces in one carton, and Pieces gives them for the
whole line.

A solid list can have a line for each color and size, and a column for each size, so it grows
quickly with the number of sizes. For 1,000 colors, it takes about a second and 330 MB of memory
with 50 sizes, but 15 seconds and 9 GB with 300.

## Writing an order
The file has to be in UTF-8. Amounts are whole numbers, so write a ratio of 1.5:2 as 3:4.

Leave out a spreadsheet's totals. An order is refused if a color or a size is named Total, Totals,
Subtotal, Sub total, Sub-total or Grand total, whatever its capitals, invisible characters or extra
spaces. A total under any other name, such as Sum, is read as a color or a size.

A name has to be one line. Quote one that has a comma, and double any quote in it, as in `"32"""`.
An order is refused if a name has a line break inside it, since that's how two stray quotes look.

An order doesn't state its own total, so a file that's cut short can be read as a smaller order, or
as one with fewer sizes. Check the new table's total and sizes against the buyer's.

A name in Arabic, Hebrew or another right-to-left script is printed with an invisible left-to-right
mark (U+200E) directly before and after it, so that a viewer keeps each cell in its own column. That
goes for any name that's printed with a character in U+0590–08FF, U+FB1D–FDFF, U+FE70–FEFC,
U+10800–10FFF or U+1E800–1EFFF, which include the Arabic digits. They leave out the unassigned
U+FEFD and U+FEFE, which can still turn a line around. The marks can't help in a viewer that's set
to lay out every line from the right.

NOTES.md has the finer rules, such as which of several mistakes is reported.

## Exit codes
| Code | What it means |
|-|-|
| 0 | The report was printed. |
| 1 | The order has a mistake. |
| 2 | An option is wrong, the file can't be read, or Python can't start. |
| 3 | Some of the output was lost. |
| 4 | The Python module failed or gave an unusable answer. |

## Shipping the program
Copy all of out/. The folder out/breakdown.foreign has to stay beside the program, with the
program's name and `.foreign` after it. If the program is renamed, or copied without that folder,
Python can't start. The exit code is then 2 and not 4, and the message says what's missing.

## What is proved
`stet prove` proves these for every order, with or without `--every-size`, and whatever Python
returns. The proofs start from the order and the options as they were read, and end at the report's
cells. They assume that memory doesn't run out. They say that a report is right, but not that the
program finishes or prints one.

### The order
- No color or size has a name that the program matches with one on its list of totals.
- No color or size has a line feed or a carriage return in its name.

### The new table
- Every color adds up to its ordered quantity, and every size total and every cell is its exact
  share rounded up or down. So the table's total is the order's, and a size whose ratio is 0 gets
  nothing.
- Balancing refuses no order, and can't crash outside the graph library that it uses. The library's
  table is checked on every run. If it didn't balance, a slower search (src/fallback.stet) would
  take over, and that always finds one that does.
- An old table that already balances is kept, and the report says that it's kept only then.
- `--every-size` changes the usual table only if that leaves fewer gaps. The two tables are compared
  on every run.

### The report
- The old table and both sets of cutting quantities are Python's own answers, for this order and
  this allowance.
- Each table has its own cells and their totals, and is under its own title.
- Unless the old table is kept, the report has a row for each cell whose cutting quantity differs,
  once, and for no other cell. The row has the right names and quantities, with the amount under
  Surplus or Shortage as it should be, and the Total row has the sum of each.
- The report has a row for each color or size total that the old table missed, with the right amount
  in the right column, and for no other.

### The cartons
These start from the carton's size and the other choices as the code that packs is given them.
- The cartons hold exactly the new table: in every color and size, no piece is lost, added or packed
  twice.
- No carton is empty or too full. Only a Mixed one can hold two colors, and none does if one color
  is asked for.
- Every ratio carton is exactly in the buyer's ratio. A carton is refused as too small just when
  ratio cartons are wanted and no pack fits in it.
- The packing list's rows show those cartons and no others, numbered from 1 with none skipped. Each
  row has the right color and amounts, and the Total row has the sum of the cartons and of their
  pieces.

## What is checked on every run
It's proved that no report is printed unless these hold. If one doesn't, the program exits with 4.
- Python's tables have one cell for each color and size.
- No cell is cut short of the pieces that it needs.

## What is only tested
`stet test --scripts` runs the tests. Nothing in this section is proved.

### The order and the options
- Tests cover reading the order and the options, and passing `--carton`, `--packing` and
  `--one-color` on to the code that packs.
- They cover the list of totals and which names match it, that other names are accepted, and that
  the only row or column printed as Total is the table's own.
- Stray quotes lose no row. Two are tried in every pair of places in some small orders.

### The new table
- The library's table balances and changes the fewest cells. That's compared with a list of all
  tables on small orders, and with a search for a better table on orders of up to 1,000 colors and
  50 sizes, which take about a second. Which of the tables with the fewest changes it takes is
  tested up to 40 colors and 20 sizes. The slower search doesn't try for the fewest, and no order is
  known to need it.
- `--every-size` fills gaps at all, leaves the fewest that a balanced table can, and then changes
  the fewest cells, closest to their shares. That's compared in the same ways, on orders of the same
  sizes.
- Tests cover the Python module's rounding and allowance, and src/factory.py, which passes the calls
  to it.

### The report
- A good order gets its report: the checks above let good answers through, nothing hangs, and
  neither the graph library nor the making of the report crashes.
- The report's cells are lined up, its sections are joined, the packing list is added to them, and
  its titles have the right numbers. The whole report is compared with a plain model's on generated
  orders.
- Right-to-left names get their marks, which move nothing. The built program's reports are drawn by
  a model of Unicode's rules, which leaves out the rule for pairs of brackets.
- The messages and exit codes are right, and the warning about gaps is printed. For 4, the built
  program is run with a Python module that raises, exits, can't load or gives an unusable answer.
  For 2, it's also run without its folder and under another name.

### The cartons
- A ratio carton has as many packs as fit, a solid one has a single size, and there are as many of
  those as can be filled. That's compared with a model that packs one piece at a time, and so is how
  the mixed ones are filled, the cartons' order, the names of their kinds and which of them share a
  line.
- Packing takes no longer for more pieces. The cartons that the built program prints are unpacked
  and counted, for up to 2^63 - 1 pieces, and for 1,000 colors in 50 sizes.
