# triangle

Actuaries track insurance claims in triangles, which have a row for each accident year and a column for
each year of age. A new edition comes out every year, often arranged in another way, and its old figures
may have been changed. `triangle` reads such tables from text and compares two editions, so that you can
tell new payments from rewritten history. It also converts between running totals and yearly payments.

## Comparing two editions

The file examples/2023.txt holds running totals. The next edition, examples/2024.csv, is transposed and
holds yearly payments.

    Cumulative paid claims              Incremental,2021,2022,2023,2024
    Accident year    1    2    3        12,100,110,125,130
    2021           100  150  175        24,60,50,70,
    2022           110  160             36,15,30,,
    2023           120                  48,5,,,

Run these two commands in the project's folder, to build the program and compare them:

    stet build
    tmp/main compare examples/2023.txt examples/2024.csv --show running

The second command prints this report:

    Running totals as of 2024, against the edition of 2023
    Accident year\Age    1     2     3     4
    2021               100   160*  175   180+
    2022               110   160   190+
    2023               125*  195+
    2024               130+
    * changed   + new   ? no earlier figure for the same years

    Earlier payments that differ
    Accident year  Paid in  Earlier  Later  Change     Status
    2021              2022       50     60     +10  rewritten
    2021              2023       25     15     -10  rewritten
    2023              2023      120    125      +5  rewritten

    Total paid
    Accident year  Earlier  Rewritten  New payments  Later
    2021               175          0            +5    180
    2022               160          0           +30    190
    2023               120         +5           +70    195
    2024                            0          +130    130
    All                455         +5          +235    695

The triangle is the later edition, with its changed and new figures marked. The list below it shows
that 10 of accident year 2021's payments moved from 2023 to 2022, and that accident year 2023's first
payment grew by 5. In all, the total paid rose by 240, of which 235 is new.

The other commands take one table. You can give `-` in place of a file, to read standard input, and you
can put tmp/main on your PATH as `triangle`.

    tmp/main inspect examples/2024.csv               # says how the table is read
    tmp/main records examples/2023.txt               # writes a CSV record for each figure
    tmp/main convert examples/2023.txt --to yearly   # or --to running; add --csv for commas

If a table leaves something open, such as which way round it is, the command asks you at a terminal.
Elsewhere it prints the question, writes no records, and exits with 3. It exits with 1 if a table can't
be read or compared, and with 2 for a wrong option or a file that can't be read or written.

## What's proved, and what's only tested

The proofs start once the text has been cut into cells and headings, and they end before anything is
printed. Between those points, these rules are proved:

- A blank cell is never read as a figure, and a table with a blank in its past is refused.
- Each figure gets the calendar years that its headings name.
- Converting to yearly payments and back restores every amount exactly.
- If two layouts are found to fit and you chose neither, you're asked before any result is written.
- New payments are exactly the figures that start after the earlier edition, and the parts of each
  accident year's change add up.
- A figure is marked as changed exactly if the earlier edition gives another amount for the same years,
  and lacks no part of it.
- No change that's larger than `--rounding` is passed over as rounding.

These jobs are only tested:

- **Reading the text** means telling titles, headings and figures apart, finding which heading a cell
  stands under, reading amounts and words, and putting headings in rising order. A mistake here can put
  a figure in the wrong year, as the known limits show.
- **Working out what you didn't say** means finding which layouts fit, the latest calendar year, and
  which kind of figures a table holds. It isn't proved that every sound table is accepted.
- **Passing on your options and answers, and writing the result,** covers the records, the triangles
  and their marks, and the report's list, columns and `All` line.

[The last section](#the-proofs-and-tests-in-full) gives the exact rules and their exceptions.

## Known limits

**These give a wrong figure or year, with exit code 0 and no note.** Check a new kind of table with
`inspect` or `convert`.

- Calendar years against ages can be read as accident years, even under the corner `Calendar year` or
  `Payment year\Age`. The corner `Calendar year\Age` gets such a table refused.
- Any mention of a kind of figure, even in a footnote or in `Change in cumulative paid claims`, is
  believed unless the figures go against it. A plain title that's wrong is never questioned. Give
  `--amounts`.
- Under a date that gives no year, such as `as of 2023-12-31`, zeros in the future pass for figures.
  Give `--as-of`.
- Any "as of" year is taken for the edition's, unless its shape or headings rule that out. So `In prices
  as of 2026` can stretch a `3+` column to 2026. `As of 2023 Q2` passes for all of 2023, and the rest of
  that year's payments later show as rewritten.
- Thousands can be split into two cells, as in `1,100` among commas or `1 100` among spaces, if there's
  a spare heading and each row has one such amount. Among semicolons, `100,500` is 100500.
- A row that starts with `#`, such as `#REF!,100,150`, is a title, so the oldest row can vanish. So can
  a spaced row such as `#N/A  1,000  to come`, where commas seem to separate the cells.
- A file that's cut short may still be read, without its last digits or its last row.
- Numbered calendar periods are read as ages, so under a lump such as `1-2` figures end a year late.
- A last calendar year of dashes is the future. If they meant "nothing paid", a later edition's payments
  for that year are called new.
- Payments that count up, such as 1200 above 1201 in the first column, can be taken for accident years.
- Spaced figures that stand wholly left of their headings can go to the headings before, if the first
  column is empty and the table looks just like one whose last column is.
- Units and the kind of claims aren't kept. `convert` drops such titles, and `compare` calls the
  difference between paid and incurred, or thousands and dollars, rewritten.
- Old accident years that an edition only left out can show as rewritten once a later Prior row holds
  them.

**These are misread too, but the note on missing headings shows it.**

- A lone accident year can become a payment if there's a future heading and the table isn't set in
  columns, as with `2021 100 50 25` below `1 2 3 4` or `Accident year 2021 2022 2023 2024`.
- With no headings across the top, a total at the end of each row is one more year's payment. Headings
  that are written as `# AY 1 2 3+` are a title, so their lump is lost.

**These sound tables are refused, and commas between the cells settle it.**

- A table that's typed with a fixed gap of three or more spaces is often refused, sometimes for a blank
  that isn't there. So are a few with two spaces, if their corner is empty or a dash.
- A spaced table is refused, with a reason that misleads, if its corner ends in a year, as `Cumulative
  as of 2023` does. So is one column of figures under `Accident year 1`.

## What it reads

A table is a UTF-8 text whose cells are separated by spaces, commas, semicolons, tabs or bars.
Titles may stand above it, and a line that starts with `#` is a title anywhere, unless its first
cell is `#N/A`. A title that could pass for part of the table needs its `#`. Just above a table with
no headings across the top, so does any line that ends in two or more numbers, or is one number alone,
whatever its separators or currency signs.

| Layout | Down | Across |
|-|-|-|
| `left` | accident years | ages |
| `right` | accident years | calendar years, or rows of ages pushed to the right |
| `transposed-left` | ages | accident years |
| `transposed-right` | calendar years, or columns of ages pushed down | accident years |

- **Headings** run in either direction, and may be missing. Ages count from 0, 1 or 12 months.
  Old columns can be lumped, as in `4-6`, `7+` or `2019 & prior`. Only whole years are read, so a table
  is refused if its corner names a side as quarters, half-years or months, other than those ages.
- **Amounts** look like `1234`, `1,234.50`, `-12` or `(12)`, and can be of any size.
- **Blanks** are empty, a dash, `.`, `NA`, `n/a`, `#N/A` or `XXX`, in capitals or not. A future cell
  has to be blank, and gets no record.
- **A written 0** is a figure, unless it restarts a Prior row, or a title or `--as-of` puts it in the
  future, where it's refused.
- **The titles' year** is given by `as of` or `as at`, and then `2023`, `year-end 2023`, `December 31,
  2023` or `31 December 2023`. Anything may follow it, and it may be repeated. Other dates, even
  `2023-12-31` or `Dec 31, 2023`, give none, and nor do spans such as `2023/24` or two different years.

Without a corner and headings, a heading can pass for a figure and a figure for a heading. So for a
table that's read with no headings down the side, or none across the top, every command writes a note
on standard error. It gives the oldest accident year's first figures, for you to check.

### Spaced tables

A figure belongs to the heading that it stands under, so an empty column stays empty. Headings may be
set left and figures right, and the corner may be missing, or one space from the first heading. Where
the spacing leaves it unclear which heading a figure is under, the table is refused. Spacing can't show
everything:

- **Rows with single spaces are read in order,** so they can't show an empty cell. Write a dash.
- **So are figures that have only drifted from their headings,** though they may touch other headings.
  That covers rows with no gap wider than two spaces, rows with a figure for every heading, and rows
  with no wide gap below headings that have none either. Figures that line up with other headings
  haven't just drifted, unless all lines start at the same place and have two spaces throughout. An
  empty corner or a dash there moves the first line's start, so such a table may be refused.
- **A figure between two headings** goes to the one that leaves a heading for every figure. If either
  does, it goes to the one before it, provided that the headings look set left. Otherwise it's refused.
- **Without headings across the top,** a column that's empty all the way down can't be seen.

## When it asks

These options answer the command's questions in advance. For `compare`, they start with `--earlier-` or
`--later-`.

| Option | Needed when |
|-|-|
| `--layout LAYOUT` | shape and headings allow two orientations |
| `--first-year YEAR` | the accident years are only numbered, or have no headings |
| `--as-of YEAR` | in a table of several ages and accident years, no blank shows where the future starts, and no title says "as of 2024" |
| `--amounts running\|yearly` | the titles are unclear, the figures go against them, or some figures fall and no title says "cumulative" or "incremental" |

    tmp/main records examples/bare.txt --layout left --first-year 2021 --amounts running

Along the accident years, figures go against running totals if more steps fall than rise. They go
against yearly payments if some rise and none falls. Even so, `--amounts` is believed, and so is a title
that gives the kind and adds nothing but `paid`, `claims` or an "as of" year.

## Marks and records of a comparison

A lumped yearly payment is marked by the sum of the earlier payments in it. It gets `?` if it reaches
past the earlier edition. So does any yearly payment that starts or ends inside an earlier lump.

`compare --records FILE` also saves the comparison as CSV, and `--records -` prints only that. Each
record has one of these statuses:

| Status | Meaning |
|-|-|
| `unchanged`, `rewritten` | Both editions cover these years. A lump is compared with the sum of the years in it. |
| `rounding` | It would be `rewritten`, but the change is within `--rounding`. |
| `new` | Paid after the earlier edition's latest calendar year. |
| `unseparated` | A lump such as `5+` holds both history and other payments, so the change can't be split. A Prior row has two more cases, given below. |
| `added`, `dropped` | History that only the later edition shows, or only the earlier one. |

### Differences of rounding

Tables that are rounded to thousands seldom add up exactly. `compare --rounding AMOUNT` passes over a
rewritten payment whose change is at most that amount, up or down. The amount is in the tables' own
units, and is digits with up to two decimal places, such as `2` or `0.50`. With 0, nothing is passed
over, as without the option.

    tmp/main compare examples/2023.txt examples/2024.csv --rounding 5

- **The payment's record** has the status `rounding`, and it's left out of "Earlier payments that
  differ". Each record is judged by itself, so a lump is judged whole. Other statuses stay, however
  small the change.
- **"Total paid"** doesn't count it under Rewritten. If some accident year's differences of rounding
  don't cancel, there's a column Rounding, so that each row still adds up.
- **A figure** gets `~` in place of `*` if it's within the amount of what it's compared with. Small
  changes can pile up in a running total, which then gets `*` though no payment is listed.

## The Prior row

The oldest accident year may be headed `Prior` or `2019 & prior`, and then stands for all the years
before the next heading. It needs calendar headings. Its first figure is all that was paid up to the
end of the first column, so yearly payments need that column headed as a lump, such as `2020 & prior`.

A zero in that first cell, such as a statutory table's `000`, is a restart: the row counts only what's
paid after that column. A restart has no record and no mark, is drawn as `000`, and needs no lump.

The row is always written as `2019 & prior`, with calendar years across. Its records have no ages, and
no first calendar year where that isn't known.

`compare` adds up, by calendar year, all the earlier rows that the later Prior row holds, and compares
that one row with it. Years that any of those rows lumps stay together.

- **After a restart,** the earlier figures that end by then are one `dropped` record, and a lump that
  crosses it is `unseparated`. A running total is marked against the earlier payments since then.
- **An edition with no Prior row is taken to have no older accident years.** If it only left them out,
  their payments show as rewritten once the later Prior row holds any year that it does show.
- **If the earlier edition lacks part of a year's sum,** as when its ages stop short, a sum that differs
  is `unseparated` and gets `?`.
- **A Prior row can't be taken apart.** `compare` exits with 1 if the later edition shows one of its
  accident years alone, or if it restarts and the later Prior row restarts sooner or not at all. If the
  later edition has no Prior row and none of its years, it's `dropped` whole.

## The proofs and tests in full

These rules are proved from the cells and headings on, for every input on which the command doesn't
crash or run out of memory:

- **Blanks.** A table is accepted only if every past cell has a figure and every other cell is blank.
  Its triangle holds just the amounts in its cells. The one exception is a zero in a Prior row's first
  cell, which is always a restart.
- **Years.** Each figure has the calendar years that its headings name, under a lump too. The first
  calendar heading also takes any years before it. A Prior row counts every year, or just those after
  its restart. Transposed and right-aligned tables keep each accident year's figures in order. No year
  is skipped or counted twice, and calendar headings reach the edition's latest year. Giving `Prior` its
  year, and refusing yearly payments whose first years are missing, are only tested.
- **The titles' year.** If the titles are found to give a year, and `--as-of` doesn't move it, it's the
  edition's latest, so no figure is for a later year. Finding it in their words is only tested.
- **Conversion.** Each payment is its running total less the one before. So converting a row to the
  other kind of figure and back restores every amount.
- **Asking.** If two layouts fit and you chose none, you're asked. A table is read only in your layout,
  or in the only one that fits. No result is printed or saved before every table has been read.
- **Comparing.** Every accident year that has figures is compared once, alone or in the later Prior row.
  Its records are in order and cover every figure, each with the right years, payments, running totals
  and status. Years that both editions tell apart are never merged. It's only tested that all that's
  dropped before a restart goes in one record.
- **Prior row.** The earlier rows that it holds are added up with no payment lost or put in another
  year. Their sum lumps years only where one of them does. Editions in the right order are refused
  exactly if a Prior row would be taken apart. It's only tested that moving years into the row never by
  itself shows as rewritten or changed.
- **New and rewritten.** An accident year's new payments are exactly its figures that start after the
  earlier edition, and the parts of its change add up. A payment that differs for the same years is
  `rewritten` or `rounding`, and only a lump is `unseparated`. The exception is a Prior row's sum that
  differs where the earlier edition lacks part of it, which is `unseparated` too.
- **Rounding.** A record that would be `rewritten` is `rounding` exactly if its change is within the
  amount, and a changed figure gets `~` exactly if its own change is. So no larger change is called
  rounding, and with 0 or no option, none is. A lump or a Prior row is judged by its sum, so larger
  changes inside it can cancel. Rounding is added up apart from what's rewritten.
- **Marks.** A figure gets `*` or `~` exactly if the earlier edition gives another amount for the same
  years, in one figure or in several, and lacks no part of it. It's unmarked exactly if that edition
  gives the same amount, and gets `+` exactly if it starts after that edition.

The proofs rely on five things that are checked as the command runs: a period or a heading doesn't
end before it starts, columns rise, each row has a cell for each column, a marked figure doesn't start
before its row, and no year overflows.

The tests write generated books in every arrangement and notation, and check the records, conversions,
marks, comparisons and reports against a plain model. They try every pattern of blanks up to three rows
by four columns against a model of the layouts, and compare tables that are spaced in many ways with the
same cells between commas. They also vary titles, corners and blanks, damage tables, run each command,
and try 400 accident years in the built program.

Each rule's tests are together in a .tests file in src, named for its module or its subject. The models
are in src/models and call none of the program's code, and shared helpers are in src/helpers. To check a
change, run `stet prove --thorough` and then `stet test --thorough --scripts`.
