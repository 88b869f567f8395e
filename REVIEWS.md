# Reviews

## 2027-01-07, at ed2df80
**No bug found.**

### What was tried, on the built program
- 4,000 random orders of up to 40 colors and 30 sizes, with ties, zeros, amounts up to 2^57 and
  mixes of all the options, against a model written for this review. Each new table balanced, and
  no other had fewer or closer changes, or with `--every-size` fewer gaps. The cutting quantities,
  the differences, the unpacked cartons and the warning's count all agreed.
- Large orders, which all balanced. 1,000 colors in 50 sizes took under a second, 100,000 in 5 took
  4 seconds, and 500,000 in 6 took 27 with a solid list. With `--every-size`, 1,050 of each took 57
  seconds against 11, as README.md warns, and got the best table.
- Odd text: byte order marks, line ends, stray quotes, control characters, other scripts, names that
  look alike, a name of 100,000 letters, the same order twice, and odd amounts and options.
- Links, a slow pipe, a full disk, closed input and output, the report piped back in, and another
  cutting_room.py in the current folder or on PYTHONPATH.

### For the owner to decide
README.md or NOTES.md describes each of these, so none is counted as a bug. Each could hurt a user.
1. **`--every-size` often leaves a gap that it could fill,** because an old table that balances is
   kept. Take the ticket's order, Navy 120 and Red at 2:25:40:30:3. For 12 of the 20 Red quantities
   from 5 to 24, a balanced table has fewer gaps than the one printed. Red 14 stays 0, 4, 6, 4 and
   0, though 1, 3, 5, 4 and 1 would balance. Should the option override that rule of SPEC.md?
2. **A gap that stays is easy to miss.** The exit code is 0, and the only warning is on standard
   error, so it's not in a saved report. It names no color or size. Should the report say so?
3. **Gaps that can't be avoided may be spread over every color.** Three colors of 16 at
   2:25:40:30:3 must have three gaps, and each color gets one. Another balanced table with three
   gives one color every size. Should complete colors count for more?
4. **A total under another name is cut as a color.** Add `color,Sum,880` to examples/shirts.csv, and
   the table has 1,760 pieces, with no warning. `Total:` is read as a color too.
5. **A file that's cut short is read as another order.** Without its last line, examples/shirts.csv
   gives 880 shirts and no XL, with no warning.
6. **A Python module that hangs stops the command, with no message.** With one that slept, it was
   still waiting after 30 seconds. Today's module doesn't hang.
7. **A solid list can use up the memory.** 1,000 colors in 300 sizes took over 8 GB. The last ticket
   says that this needs no limit.
