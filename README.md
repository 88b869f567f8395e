# Color and Size Breakdown

Splits a garment order into colors and sizes so that both sets of totals hold, and shows the
surpluses and shortages that the factory's older rounding causes.

The older Python module, legacy/cutting_room.py, rounds each cell by itself and then adds a cutting
allowance. This command calls it for the old table, shifts pieces around until that balances, and
calls it again for the allowance on both tables.

## Running it
Building needs Python 3.11 or later and a C compiler. To ship the program, copy all of out/.

    stet release -o out/breakdown
    out/breakdown examples/shirts.csv
    out/breakdown --allowance 2.5 < examples/shirts.csv

An order is a UTF-8 CSV file, with a row for each color's quantity and for each size's number in the
ratio. Amounts are whole numbers, so write a ratio of 1.5:2 as 3:4. This is examples/shirts.csv:

    kind,name,amount
    color,Navy,500
    color,White,248
    color,Red,132
    size,S,1
    size,M,3
    size,L,5
    size,XL,2

The allowance is a percentage with up to two decimal places, and is 3 by default. The report begins
with the new table:

    New table
    Color   S    M    L   XL  Total
    Navy   46  136  227   91    500
    White  22   68  113   45    248
    Red    12   36   60   24    132
    Total  80  240  400  160    880

Then come the new and old cutting quantities, and what the old table got wrong:

    Surpluses and shortages in the old cut
    Color  Size  Old  New  Surplus  Shortage
    Navy   S      47   48                  1
    White  S      24   23        1
    Total                        1         1

    Totals that the old table missed, before the allowance
    Kind   Name   Ordered  Old  Surplus  Shortage
    Color  Navy       500  499                  1
    Color  White      248  249        1

It exits with 0 after a report, 1 for a mistake in the order, 2 for a wrong option or a file that
can't be read, 3 if output was lost, and 4 if the Python module fails or gives an unusable answer.

## How sure it is
**Proved,** for every order and whatever Python returns:
- An old table that already balances is kept.
- The old table and both sets of cutting quantities are the Python module's own answers, for this
  order and this allowance.
- The comparison has each cell whose cutting quantity differs, once and with the right amount, and
  no other cell.

**Checked on every run,** by checks that are proved to be right and never to be skipped. If one
fails, the program stops without a report.
- Every color adds up to its ordered quantity, and every size total and every cell is its exact
  share rounded up or down. It's proved to follow that the table's total is the order's, and that a
  size whose ratio is 0 gets nothing.
- No cell is cut short of the pieces that it needs.

**Only tested:**
- That the shifting finds a balanced table for every order, and changes the fewest cells. It's
  compared with a search of all tables on small orders, and its tables are checked on orders of up to
  1,000 colors and 50 sizes, which take about a second.
- The Python module's rounding and allowance.
- Reading the order, and printing the report, including its totals and its list of missed totals.
