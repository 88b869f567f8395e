# Notes

## Open questions
- **What is the factory's allowance?** SPEC.md gives no figure. The Python module adds a percentage
  to each cell and rounds up to a whole piece, and the command uses 3% unless it's told otherwise.
- **Do the totals have to hold after the allowance too?** They're taken to hold before it. The
  allowance is rounded up in each cell, so a color's cutting total can be more than its ordered
  quantity plus the percentage.
- **Which table, when several balance?** SPEC.md only says that a balanced old table is kept. The
  command changes the fewest cells, so that it reports no surplus or shortage that it needn't.

## Rules that must always hold
1. Every color adds up to the quantity that the buyer ordered.
2. Every size's total is its exact share of the whole order, rounded up or down.
3. Every cell is its exact share of its color, rounded up or down.
4. An old table that already meets rules 1 to 3 is kept as it is.
5. Every order gets a table.
6. Both tables get the factory's own allowance, and no cell is cut short of the pieces it needs.
7. Every cell whose cutting quantity changes is reported, with the right surplus or shortage, and
   no other cell is.
