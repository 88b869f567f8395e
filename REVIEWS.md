# Reviews

## 2027-01-07, at ed2df80
**No bug found.**

### What was tried, on the built program
- 4,000 random orders of up to 40 colors and 30 sizes, with ties, zeros, amounts up to 2^57 and
  mixes of all the options, against a model written for this review. Each new table balanced, and
  no other had fewer or closer changes, or with `--every-size` fewer gaps. The cutting quantities,
  the differences, the unpacked cartons and the warning's count all agreed.
- Large orders, which all balanced. 1,000 colors in 50 sizes took under a second, 100,000 in 5 took
  4 seconds, and 500,000 in 6 took 27 with a solid list. With `--every-size`, 1,050 of each took 57
  seconds against 11, as README.md warns, and got the best table.
- Odd text: byte order marks, line ends, stray quotes, control characters, other scripts, names that
  look alike, a name of 100,000 letters, the same order twice, and odd amounts and options.
- Links, a slow pipe, a full disk, closed input and output, the report piped back in, and another
  cutting_room.py in the current folder or on PYTHONPATH.

### For the owner to decide
README.md or NOTES.md describes each of these, so none is counted as a bug. Each could hurt a user.
1. **`--every-size` often leaves a gap that it could fill,** because an old table that balances is
   kept. Take the ticket's order, Navy 120 and Red at 2:25:40:30:3. For 12 of the 20 Red quantities
   from 5 to 24, a balanced table has fewer gaps than the one printed. Red 14 stays 0, 4, 6, 4 and
   0, though 1, 3, 5, 4 and 1 would balance. Should the option override that rule of SPEC.md?
2. **A gap that stays is easy to miss.** The exit code is 0, and the only warning is on standard
   error, so it's not in a saved report. It names no color or size. Should the report say so?
3. **Gaps that can't be avoided may be spread over every color.** Three colors of 16 at
   2:25:40:30:3 must have three gaps, and each color gets one. Another balanced table with three
   gives one color every size. Should complete colors count for more?
4. **A total under another name is cut as a color.** Add `color,Sum,880` to examples/shirts.csv, and
   the table has 1,760 pieces, with no warning. `Total:` is read as a color too.
5. **A file that's cut short is read as another order.** Without its last line, examples/shirts.csv
   gives 880 shirts and no XL, with no warning.
6. **A Python module that hangs stops the command, with no message.** With one that slept, it was
   still waiting after 30 seconds. Today's module doesn't hang.
7. **A solid list can use up the memory.** 1,000 colors in 300 sizes took over 8 GB. The last ticket
   says that this needs no limit.

## 2027-01-07, at 9f83012
**No bug found.** This second review looked where the one above didn't, whose seven questions are
still open.

### What was tried, on the released program
- Shipping it: folders with odd names, a link on the PATH, an empty environment, other locales and
  Python settings, one core, and 40 runs at once. Each gave the same report.
- Disturbing a run: four signals, a pause, killing Python, and overwriting the order. Also typing the
  order at a terminal, and pipes that don't block. Only a whole and right report came with exit code
  0, and no process was left behind.
- Changing one thing in each of 600 orders. Scaling the ratio, adding a color and a size of 0, or
  adding an allowance and cartons never changed the table. Listing the rows backwards only changed
  which of the equally good tables was taken.
- Orders that are all ties, or very lopsided, such as 1 color in 100,000 sizes. All 56 balanced, with
  and without `--every-size`. On 25 more, of up to a million cells, the slowest took 14 seconds, and
  the option added at most about 60%.
- Other programs' exports (semicolons, UTF-16, old Mac line ends, an empty last column) and amounts
  such as 1.000, which were all refused. Also inch marks, names of several lines, sizes named like
  the report's columns, and about 50 ways to write the options.
- Reading the report as it's drawn on a screen, which led to the first question below.

### For the owner to decide
Neither README.md nor NOTES.md describes these. The worst is first.
1. **With an Arabic or Hebrew color, a viewer can show the numbers under the wrong sizes.** Rename
   White to أبيض in examples/shirts.csv. Its new cut is 23, 71, 117 and 47 in S, M, L and XL, and the
   report's text has them in that order. But a viewer that follows Unicode's rules for right-to-left
   text turns the row around, and not the header. Drawn by Pango, as GTK programs draw text, it was:

       Color   S    M    L   XL  Total
       Navy   48  141  234   94    517
       258    47   117  71   23   (name)

   So 47 stands under S, and 23 under XL. The differences and the packing list turn around too.
   Typing a left-to-right mark after the name doesn't help, since the report drops it. This isn't
   counted as a bug because the text is right and the rest depends on the viewer. If orders can have
   such names, it should be mended. Can they?
2. **Two stray quotes can swallow the rows between them.** In examples/shirts.csv, write `"Navy` and
   `Red"`. That's valid CSV for one name of three lines, so 132 shirts are planned instead of 880,
   with exit code 0. The only sign is the name, printed as `Navy,500�color,White,248�color,Red`. An
   inch mark can be the second quote, as in `size,32",2`. One stray quote is refused. Should a name
   with a line break be refused too?
3. **If Python can't start, the exit code is 2 and not 4.** That happens if the program is renamed or
   copied without its folder, or unzipped by a tool that drops permissions. The message says what's
   wrong, but a script would take it for a wrong option or an unreadable order. Should README.md
   say so?
