# Reviews

Bugs 8 and 11 below are still open. So are 5 and 10, where the table is typed with no care for columns.

## 2027-01-08, at d3099c8

I read the code, and ran 5,000 random tables against a model of my own: all four layouts, either
order, five separators, lumps, Prior rows and restarts. Of those, 4,975 were read, all rightly, and
came back whole through `convert` piped into itself. The other 25 got a refusal or a question, which
led to bugs 1 and 5. In 2,094 comparisons, with and without `--rounding`, the totals and the statuses
`unchanged`, `rewritten` and `rounding` were right.

By hand I tried misleading titles and footnotes, the same table twice, files cut short, the edges of
`--rounding`, `--records` onto an edition through links and standard input, answers at a terminal, an
amount of 10,000 digits, and 400 accident years (0.2 s). All the bugs are in reading the text.

### Bugs, worst first

**1. In a spaced table with no corner, an empty column moves figures into other years, silently.**

    Cumulative paid
          2020  2021  2022  2023
    12           100   110   120
    24           150   160
    36           175

- Right: refuse it, since 2020's past cells are blank. That's what happens with `Age` in the corner,
  or with commas. NOTES.md says that an empty cell is known by its place, and see its rule 4.
- Seen: `convert --to running` exits with 0 and no note. It gives 100, 150 and 175 to accident year
  2020, moves the others back a year too, and says "as of 2022". `compare` with examples/2023.txt,
  which has the very same figures, reports -20 rewritten, +195 new and -175 dropped.
- An empty column of ages does the same, whether it's the first or in the middle.
- A sound table is refused as well. This one gets "line 3, column 5 is blank", though that cell holds
  100. With `AY` in the corner it's read rightly, as of 2023.

      Cumulative paid
            2024  2023  2022  2021
      2021         175   150   100
      2022         160   110
      2023         120

**2. A title's "as of 2023" is ignored if any number comes next, so future zeros become figures.**

    Cumulative paid as of 2023 (000 omitted)
    AY,2021,2022,2023,2024
    2021,100,150,175,0
    2022,,110,160,0
    2023,,,120,0

- Right: refuse it, as happens without `(000 omitted)`. README.md says that a 0 is refused where a
  title puts it in the future.
- Seen: it's read as of 2024, with exit 0 and no note. `compare` with examples/2024.csv shows earlier
  payments of -175, -160 and -120 for 2024, and then +565 rewritten and no new payments.
- The year is also lost with `# Cumulative paid as of 2023` above `# 3 accident years`, and where a
  footnote repeats the same year, as in `# Unaudited as of 2023`.
- Under that title, `AY,1,2,3`, `2021,100,160,-`, `2022,110,-` and `2023,-` should be refused for their
  past blanks. They're read as of 2022, and `compare` calls the payments of 2023 `new`.

**3. Some titles are taken to say the opposite of what they do.**

    # Cumulative: no, Currency: USD
    AY,1,2,3
    2021,100,50,25
    2022,110,50
    2023,120

- Right: read yearly payments, or ask, as it does for `# Cumulative: no` alone. README.md and NOTES.md
  promise a question where titles are unclear.
- Seen: they're read as running totals, with exit 0 and no note. `convert --to yearly` gives 100, -50
  and -25 for 2021.
- `Change in cumulative paid claims` and `# Cumulative: N` do the same. The other way round, running
  totals under `Accumulated yearly payments` are read as yearly payments.

**4. Quarters that the corner names are read as years.**

    Cumulative
    Accident year\Development quarter,1,2,3,4
    2023,10,20,30,40

- Right: refuse it. NOTES.md says "Quarters and other parts of a year are refused."
- Seen: `records` writes payments for 2023, 2024, 2025 and 2026, with exit 0 and no note. A numbered
  triangle under `Accident quarter\Development quarter` is read as years too, given `--layout left
  --first-year 2023`.

**5. A lone accident year under an empty corner becomes a payment, if there's a future heading.**

    Incremental paid
            1    2    3    4
    2021  100   50   25

- Right: accident year 2021 paid 100, 50 and 25. That's how it's read without the heading 4, or with a
  dash under it.
- Seen: it asks for a layout, and both of those offered count 2021 as a figure. With `--layout left
  --first-year 2021`, the payments are 2021, 100, 50 and 25. The question and a note do show this.

### For the owner to decide

These follow README.md or NOTES.md, or neither rules them out, but they could hurt. Each exits with 0,
and with no note unless one is mentioned.

- **Any mention of a kind of figure settles it.** Running totals titled `Paid to date`, with the
  footnote `# Incremental payments in 2022 were slowed by a strike`, are read as yearly payments.
  `Cumulative trauma claims: paid in each year` is read as running totals, though its rows fall.
- **A full date gives no year.** Under `as of December 31, 2023`, bug 2's zeros are figures for 2024.
- **Part of a year passes for the whole.** An edition `as of 2023 Q2`, compared with the year's end,
  shows all of the second half's payments as rewritten.
- **A row that starts with `#` is a title.** `#REF!,100,150,175` as the oldest row just vanishes.
  Headings written as `# AY 1 2 3+` lose their lump, with only the note on missing headings.
- **Accident years that the earlier edition left out show as rewritten** once a later Prior row holds
  them. README.md warns of it, but the report doesn't.
- **A file that's cut short can still be read.** Without its last two bytes, examples/2023.txt gives 12
  for 120. Without its last line, it just has no 2023.
- **Thousands can be split into cells** where there's a spare heading, and each row has just one such
  amount. Under `AY, 1, 2, 3, 4`, the row `2021, 1,100, 500, 250` is 1, 100, 500 and 250. So is `1 100`
  among spaces.
- **A total at the end of each row** is one more year's payment if there are no headings across the
  top, with only the note on missing headings.

## 2027-01-08, second review, at 3616f0e

I looked where the review above didn't. Its bugs are still there, and the numbers here go on from its.

- **The printed report:** 20,000 pairs of editions of one book, cut with different lumps, last ages,
  Prior rows and restarts. 4,018 were refused for taking a Prior row apart. In the rest, the figures,
  the marks other than `?`, the list and the `All` line were right. Moving years into Prior never
  showed as rewritten.
- **Ragged spacing:** 20,000 sound tables, with headings and figures set left, right or centred. Of
  the 18,299 that were read, 4 were wrong (bug 10). Another 394 were refused (see bugs 7 and 11).
- **Damage:** 40,000 small tables with odd cells and options, and 10,000 comparisons among those that
  were read. Nothing panicked, and all that was read came back whole through `convert`.
- **By hand:** R's and Markdown's tables, punctuation in titles, records and reports fed back in,
  `--records` onto devices, pipes and a full disk, a million empty rows, 16,384 empty columns and 1,500
  accident years (each under a second).

Again, all the bugs are in reading the text.

### Bugs, worst first

**6. "Not cumulative" is read as cumulative if a dash or a star touches `not`.**

    Paid claims—not cumulative
    AY,1,2,3
    2021,100,50,25
    2022,110,50
    2023,120

- Right: yearly payments, as with spaces around the dash. NOTES.md says "`Not` or `non` just before a
  kind of figure means the other kind."
- Seen: running totals, with exit 0 and no note. `convert --to yearly` gives 100, -50 and -25 for 2021.
  `compare` with examples/2023.txt, which has the same payments, reports -260 rewritten.
- So it is with `Paid claims--not cumulative`, `# *Not cumulative`, a no-break space before `not`, and
  a title that wraps, as `# Figures are non-` above `# cumulative`.
- The other way round, `All claims, closed or not - cumulative` is read as yearly payments.

**7. Bug 1 happens with a corner too, if the headings are set left and the figures right.**

    Cumulative paid
    Age  2020     2021     2022     2023
    12                100      110      120
    24                150      160
    36                175

- Right: refuse it, since nothing is under or near 2020. That's what happens once the figures overlap
  their headings by one character.
- Seen: 100, 150 and 175 go to accident year 2020, as of 2022, with exit 0 and no note.
- It also happens where everything lines up but the corner is one space from the first heading:
  `Age 2020 2021 2022 2023` above `12        100  110  120`, and so on.
- Sound tables of these forms are refused if their first column is a future one, for a "blank" cell
  that holds a figure.

**8. A table of calendar years against ages can be read as accident years.** This book is closed to
new claims. Accident year 2021 paid 100, 60 and 35, down the diagonal.

    Incremental paid
    Calendar year,1,2,3
    2021,100,50,25
    2022,,60,30
    2023,,,35

- Right: refuse it, as with the corner `Calendar year\Age`, or at least ask. NOTES.md says "A table of
  calendar years against ages is refused." It also says that one name in the corner doesn't settle the
  orientation, but here the only reading that's taken is one that the name contradicts.
- Seen: accident year 2021 gets 100, 50 and 25, and there are accident years 2022 and 2023, with exit 0
  and no note. `Payment year\Age` does the same.
- With the one row `2023,120,50,25`, what was paid in 2023 is put in 2023, 2024 and 2025.

**9. A first row or a line of headings is skipped as a title, if it has currency signs or another
separator.** Each case exits with 0. The note on missing headings does give the first figures.

    Cumulative paid
    $1,100 $1,150 $1,175
     1,110  1,160
     1,120

- Right: refuse it, as happens with two spaces between the cells. NOTES.md says that a currency sign is
  "refused, not skipped".
- Seen: with `--layout left --first-year 2021`, the first row is lost and the others are a year early.
  The column `$100`, `110`, `120` does the same.
- `2021 100 150 175` above `2022,110,160` and `2023,120` loses accident year 2021.
- The spaced headings `Accident year  2023  2022  2021` above `2021,25,50,100`, `2022,50,110` and
  `2023,120` are lost, so each year's payments are read backward. Rows with tabs do the same.

**10. Bug 5 happens with a corner too, and then nothing is asked.**

    Incremental paid
    Accident year 2021 2022 2023 2024
    2021           100   50   25

- Right: accident year 2021 paid 100, 50 and 25, as it's read with two spaces after the corner.
- Seen: `records` writes four accident years, which paid 2021, 100, 50 and 25. It exits with 0, and only
  the note on missing headings shows it. A dash under 2024 doesn't help.

**11. Some sound spaced tables are refused for their corner,** with exit 1 and a reason that misleads.

    Cumulative as of 2023    1    2    3
    2021                   100  150  175
    2022                   110  160
    2023                   120

- Right: read it, as it is with commas. NOTES.md says "The corner cell counts as a title."
- Seen: "ages have to be in years from 0 or 1", and "accident year 2 can't follow 3".
- `Accident year 1` above one column of figures gets "the headings aren't named as ages", even with
  `--layout left`. With two spaces before the 1, it's read.

### For the owner to decide

As above, these could hurt, though nothing rules them out. Each exits with 0 and no note.

- **"As of 2023" is lost to small changes,** and bug 2's future zeros are then figures for 2024. I saw it
  with `as of 2023*`, `as of 2023—unaudited`, a no-break space before the year, `as-of 2023`, `as at
  2023` and `as of year-end 2023`.
- **Any "as of" is the edition's year** if no blank contradicts it. `In prices as of 2026`, above full
  rows with a `3+` column, stretches that lump to 2026.
- **A last calendar year of dashes is the future,** as NOTES.md says. If the dashes meant "nothing paid",
  `compare` calls a later edition's payments for that year `new`, and says that nothing earlier changed.
- **Numbered calendar periods are read as ages,** which goes wrong with a lump. `AY,1-2,3,4` above
  `1,150,175,180`, `2,110,160,190`, `3,,120,170` and `4,,,130`, with `--first-year 2021`, is read as of
  2025, not 2024. The figures of accident years 2022 to 2024 end a year late.
- **Three decimal places are refused only after a point.** Among semicolons, `100,500` is 100500.
- **Units and the kind of claims aren't kept.** `convert` drops a title such as `incurred, in
  thousands`. `compare` sets paid against incurred, or thousands against dollars, and calls it rewritten.
- **Payments that count can be accident years with no note at all.** `12,24` above `1200,1500` and `1201`
  is read as of the year 1200.
