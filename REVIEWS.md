# Reviews

## 2027-01-08, at d3099c8

I read the code, and ran 5,000 random tables against a model of my own: all four layouts, either
order, five separators, lumps, Prior rows and restarts. Of those, 4,975 were read, all rightly, and
came back whole through `convert` piped into itself. The other 25 got a refusal or a question, which
led to bugs 1 and 5. In 2,094 comparisons, with and without `--rounding`, the totals and the statuses
`unchanged`, `rewritten` and `rounding` were right.

By hand I tried misleading titles and footnotes, the same table twice, files cut short, the edges of
`--rounding`, `--records` onto an edition through links and standard input, answers at a terminal, an
amount of 10,000 digits, and 400 accident years (0.2 s). All the bugs are in reading the text.

### Bugs, worst first

**1. In a spaced table with no corner, an empty column moves figures into other years, silently.**

    Cumulative paid
          2020  2021  2022  2023
    12           100   110   120
    24           150   160
    36           175

- Right: refuse it, since 2020's past cells are blank. That's what happens with `Age` in the corner,
  or with commas. NOTES.md says that an empty cell is known by its place, and see its rule 4.
- Seen: `convert --to running` exits with 0 and no note. It gives 100, 150 and 175 to accident year
  2020, moves the others back a year too, and says "as of 2022". `compare` with examples/2023.txt,
  which has the very same figures, reports -20 rewritten, +195 new and -175 dropped.
- An empty column of ages does the same, whether it's the first or in the middle.
- A sound table is refused as well. This one gets "line 3, column 5 is blank", though that cell holds
  100. With `AY` in the corner it's read rightly, as of 2023.

      Cumulative paid
            2024  2023  2022  2021
      2021         175   150   100
      2022         160   110
      2023         120

**2. A title's "as of 2023" is ignored if any number comes next, so future zeros become figures.**

    Cumulative paid as of 2023 (000 omitted)
    AY,2021,2022,2023,2024
    2021,100,150,175,0
    2022,,110,160,0
    2023,,,120,0

- Right: refuse it, as happens without `(000 omitted)`. README.md says that a 0 is refused where a
  title puts it in the future.
- Seen: it's read as of 2024, with exit 0 and no note. `compare` with examples/2024.csv shows earlier
  payments of -175, -160 and -120 for 2024, and then +565 rewritten and no new payments.
- The year is also lost with `# Cumulative paid as of 2023` above `# 3 accident years`, and where a
  footnote repeats the same year, as in `# Unaudited as of 2023`.
- Under that title, `AY,1,2,3`, `2021,100,160,-`, `2022,110,-` and `2023,-` should be refused for their
  past blanks. They're read as of 2022, and `compare` calls the payments of 2023 `new`.

**3. Some titles are taken to say the opposite of what they do.**

    # Cumulative: no, Currency: USD
    AY,1,2,3
    2021,100,50,25
    2022,110,50
    2023,120

- Right: read yearly payments, or ask, as it does for `# Cumulative: no` alone. README.md and NOTES.md
  promise a question where titles are unclear.
- Seen: they're read as running totals, with exit 0 and no note. `convert --to yearly` gives 100, -50
  and -25 for 2021.
- `Change in cumulative paid claims` and `# Cumulative: N` do the same. The other way round, running
  totals under `Accumulated yearly payments` are read as yearly payments.

**4. Quarters that the corner names are read as years.**

    Cumulative
    Accident year\Development quarter,1,2,3,4
    2023,10,20,30,40

- Right: refuse it. NOTES.md says "Quarters and other parts of a year are refused."
- Seen: `records` writes payments for 2023, 2024, 2025 and 2026, with exit 0 and no note. A numbered
  triangle under `Accident quarter\Development quarter` is read as years too, given `--layout left
  --first-year 2023`.

**5. A lone accident year under an empty corner becomes a payment, if there's a future heading.**

    Incremental paid
            1    2    3    4
    2021  100   50   25

- Right: accident year 2021 paid 100, 50 and 25. That's how it's read without the heading 4, or with a
  dash under it.
- Seen: it asks for a layout, and both of those offered count 2021 as a figure. With `--layout left
  --first-year 2021`, the payments are 2021, 100, 50 and 25. The question and a note do show this.

### For the owner to decide

These follow README.md or NOTES.md, or neither rules them out, but they could hurt. Each exits with 0,
and with no note unless one is mentioned.

- **Any mention of a kind of figure settles it.** Running totals titled `Paid to date`, with the
  footnote `# Incremental payments in 2022 were slowed by a strike`, are read as yearly payments.
  `Cumulative trauma claims: paid in each year` is read as running totals, though its rows fall.
- **A full date gives no year.** Under `as of December 31, 2023`, bug 2's zeros are figures for 2024.
- **Part of a year passes for the whole.** An edition `as of 2023 Q2`, compared with the year's end,
  shows all of the second half's payments as rewritten.
- **A row that starts with `#` is a title.** `#REF!,100,150,175` as the oldest row just vanishes.
  Headings written as `# AY 1 2 3+` lose their lump, with only the note on missing headings.
- **Accident years that the earlier edition left out show as rewritten** once a later Prior row holds
  them. README.md warns of it, but the report doesn't.
- **A file that's cut short can still be read.** Without its last two bytes, examples/2023.txt gives 12
  for 120. Without its last line, it just has no 2023.
- **Thousands can be split into cells** where there's a spare heading, and each row has just one such
  amount. Under `AY, 1, 2, 3, 4`, the row `2021, 1,100, 500, 250` is 1, 100, 500 and 250. So is `1 100`
  among spaces.
- **A total at the end of each row** is one more year's payment if there are no headings across the
  top, with only the note on missing headings.
