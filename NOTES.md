# Notes

## Open questions
1. **Are lumped accident years wanted?** "Old columns lumped together" is read as old ages (`5+`,
   `4-6`) or old calendar years (`2019 & prior`). The spec has a row for each accident year, and an
   age of several accident years isn't one calendar year, so a lump of accident years is refused.
2. **What if a table doesn't say whether it holds running totals?** If no accident year's figures
   ever fall, it's read as running totals, and a note says so. Otherwise the command asks.
3. **Does a blank or a dash in a past year mean zero?** It may as well mean "unknown", so the table
   is refused until it says 0.

## Rules that must always hold
1. A blank future cell is never read as zero, or as any other figure.
2. Converting to yearly payments and back restores every amount exactly.
3. When shape and headings allow two orientations, I'm asked to choose before any record is written.
4. Every figure is put in the calendar years it belongs to, however the table was arranged.
5. Rewritten history is never reported as a new payment, and the parts of a comparison add up to the
   difference between the editions.
6. An earlier figure is marked as changed exactly when the two editions disagree about it.
