# Notes

## Open question
Does rule 7 cover a spaced row that starts with `#N/A` and has words in it, such as
`#N/A  1,000  to come` or `#N/A  to come`? Where commas seem to separate the cells, it's skipped as a
title, though with `n/a` it isn't. To keep it would also refuse footnotes such as `#N/A  unknown`, so
it's left as it was. A long search, `stet test src/blanks.tests --for 2m`, can find such a table. It's
then tried first on that machine, except under `--fresh`.

## Rules that must always hold
1. A blank future cell is never read as zero, or as any other figure.
2. Converting to yearly payments and back restores every amount exactly, and a Prior row and its
   restart too.
3. When shape and headings allow two orientations, I'm asked to choose before any record is written.
4. Every figure is put in the calendar years it belongs to, however the table was arranged.
5. Rewritten history is never reported as a new payment, and the parts of a comparison add up to the
   difference between the editions.
6. A figure is marked as changed exactly when the earlier edition gives another amount for the same
   years, in one figure or in several. The mark is `~` within `--rounding`, and otherwise `*`.
7. Writing a table's blanks as `#N/A`, `XXX` or `n/a` never changes how it's read.
8. Moving accident years into the Prior row, with or without a restart, never by itself shows as
   rewritten history or marks a figure as changed.
9. A change larger than the amount of `--rounding` is never passed over as rounding.
10. `--rounding 0` gives the same answers as leaving the option out.
11. Whatever `convert` writes is read back with no question.
12. A 0 after the titles' year is never a figure, unless `--as-of` moves the year.
13. A figure that stands under a heading is never given another heading's years.

## Other rules

### Which lines are titles
- A line just above a table is refused until it starts with `#`, if it could be part of the table.
  Lines that start with `#` don't stand between the two. It could be part of the table if:
  - it's set out like the rows, as `AY,First,Later` or `2023*,120` is, and no corner stands below it;
  - it's only an amount and stars, as `100*` or `** 2023 **` is, whatever the table has;
  - it could be a corner and one heading, as `Motor 2016` could above two columns. It's read as those
    if two spaces, or a separator with no space after it, set its cells apart. `Paid as of 2024` is
    always a title;
  - it starts with a number, as `2023 year-end review` does, and the table is spaced;
  - it has the word `Prior` and could be a line of accident years, or it has a number and stands
    above `Prior` and one more number, which may be a Prior row.
- In judging whether a line ends in numbers, headings such as `Age 2` count as numbers, and blanks are
  passed over. Digits with no letters, such as `2023/24`, count as a number alone.
- These are refused, and not skipped: a row or column of totals, a footnote without `#`, a currency
  sign, and `#N/A` and figures with the wrong separator. Among spaces, `#N/A means unknown` starts with
  a blank cell, so below the table it needs a `#` of its own.

### What titles say
- The corner cell counts as a title. "Running totals" and "yearly payments" are understood in both.
- `Not` or `non` just before a kind of figure means the other kind, but not in `closed or not,
  cumulative`, or where `not` ends its line. A line that ends in either word makes one title with the
  next. Titles that name both kinds, or say something like "derived from cumulative", get a question.
- One title that gives the kind and no more is enough to be believed, whatever else the others add. A
  sign such as `$`, `%` or `∆` adds something, and punctuation doesn't.
- If a table doesn't say what it holds, and no accident year's figures ever fall, it's read as
  running totals, and a note says so.
- A number after the year makes a date or a span of it if it's joined on, as in `2023-6`, or if it could
  be a month or another year and ends the clause, as in `2023 06` or `2023 to 2024`. A date that gives
  no year doesn't cancel a year that's given elsewhere.
- A table with calendar headings, or with one row or column of ages, is taken to end with its last
  figure, unless a title or `--as-of` gives the year.
- An option overrides a title. One that contradicts the headings or the shape is refused, and so is
  a title's year, as when it's after the last calendar heading.

### Headings
- Years and ages can't skip. The first age is the accident year itself, and output counts ages from 1.
- A corner such as `Quarterly report`, `third quarter` or `as of month-end` names no side, so it isn't
  refused. `Accident month` is, even beside ages of 12, 24 and 36.
- After age 5, both `5+` and `6+` mean all later ages, and `>` is read as `+` is. A lump ends at the
  latest calendar year. A span of ages, even `1-12`, is in years unless the ages start at 12. The only
  lump of accident years that's read is a Prior row, so `2017-2019` is refused.
- Names settle the orientation if they're on every heading (`AY1`, `Dev 1`), or if the corner names
  both sides (`Origin\Age`). One name in the corner doesn't.
- Calendar headings need accident years that are written as years. A table of calendar years against
  ages is refused.
- With no corner cell, plain numbers are headings if they count years, or count from 0, 1 or 12, so
  `1200`, `1201` are years and `21`, `22` are payments. One number alone doesn't count, so `2021,5,7` is
  three payments. Nor does a first line that's wider than the rest, if no number in the table has more
  than two digits, as in `1 2 3`, `4 5`, `6`.
- A side with no headings runs from oldest accident year, or first age, onward. With none down the
  side, a row of blanks above a figure is refused, and so is a first column of dashes. With none across
  the top, right-aligned rows are refused if more than one is full.

### Cells
- Empty lines, rules such as `-----` and empty cells above or left of the table are skipped.
- A blank or a dash in a past year may mean "unknown", so the table is refused until it says 0.
- Up to two decimal places are kept exactly. Three are refused, since `1.234` may mean 1234.
- A comma marks thousands in quotes, or where something else separates the cells. A single column of
  `1,100` and `1,200` is two columns.
- Among spaces, an empty cell is known by its place. So a table with both empty cells and written
  blanks has to line up, though `#N/A` is wider than `n/a`.
- Spaced headings with no corner and no indent are refused if the first is squarely over the side's
  headings, unless the rows have single spaces or the table has two throughout. To read them in order
  would break rule 13.
- Under an empty corner, or a name that's one space from the first heading, first cells are the side's
  headings if the figures after them stand under the headings. So `2021` alone can be an accident year.

### Old calendar years and the Prior row
- If the calendar columns start after the oldest accident year, running totals are read as if the first
  were a lump. Yearly payments are refused unless it takes in all the years before, as `2020 & prior`
  does. For a Prior row, `2018-2020` doesn't, and a restart lifts this for that row alone.
- A Prior row has to end before the latest calendar year. So one column of figures under
  `2021 & prior`, beside 2020 and 2021, is a lump of calendar years.
- `Prior` alone needs a year beside it, and is never a calendar heading. At the start of a line of
  headings, it's the corner unless the rows below need it as a heading.
- `2019 & prior` may be the only row. `--first-year` is the row's own year, here 2019.
- A restart isn't a figure, so a negative total just after it doesn't count as a fall.

### Converting and comparing
- `convert` and `compare` draw accident years down and ages across, and keep lumps. Calendar years
  that can't be redrawn as ages stay as they are.
- `compare` marks the kind of figures that the later edition holds, unless `--show` says otherwise.
- Editions of the same calendar year can be compared. Editions in the wrong order are refused as such,
  whatever their Prior rows.
- `compare` exits with 0 whether or not anything changed. It won't save records over a file that
  holds either edition's text, even one that was piped in, or a copy.
- In a comparison's records, a Prior row's `earlier_total` is the sum of the earlier rows' own running
  totals, even after the later row's restart.
- A later Prior row's figures that end before any of its earlier rows starts are `added`, and marked
  `?`. So is all of its history, if the earlier edition has none of its accident years.
- `--rounding` needs a digit on each side of its point, so `.5` and `5.` are refused. It may have
  leading zeros and be of any size, and `0.00` is 0. Above 0, the key and the sentence for an empty list
  give the amount, even if nothing was passed over.
