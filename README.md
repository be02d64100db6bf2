# triangle

Reads staircase-shaped tables of insurance claim payments, however they're arranged. It converts
between running totals and yearly payments, and compares two editions by calendar period, to
separate new payments from rewritten history.

Build it with `stet build`, which writes tmp/main, and put that on your PATH as `triangle`.

    triangle inspect examples/2024.csv               # how the table is read
    triangle records examples/2023.txt               # a CSV record for each figure
    triangle convert examples/2023.txt --to yearly   # or --to running; add --csv for commas
    triangle compare examples/2023.txt examples/2024.csv --show running

The 2024 edition is transposed and holds yearly payments, and the last command prints:

    Running totals as of 2024, against the edition of 2023
    Accident year\Age    1     2     3     4
    2021               100   160*  175   180+
    2022               110   160   190+
    2023               125*  195+
    2024               130+
    * changed   + new   ? no earlier figure for the same years

    Earlier payments that differ
    Accident year  Paid in  Earlier  Later  Change     Status
    2021              2022       50     60     +10  rewritten
    2021              2023       25     15     -10  rewritten
    2023              2023      120    125      +5  rewritten

    Total paid
    Accident year  Earlier  Rewritten  New payments  Later
    2021               175          0            +5    180
    2022               160          0           +30    190
    2023               120         +5           +70    195
    2024                            0          +130    130
    All                455         +5          +235    695

A lumped yearly payment is marked by the sum of the earlier payments in it. It gets `?` if it reaches
past the earlier edition. So does any yearly payment that starts or ends inside an earlier lump.

`compare --records FILE` also saves the comparison as CSV, and `--records -` prints only that. Each
record has one of these statuses:

| Status | Meaning |
|-|-|
| `unchanged`, `rewritten` | Both editions cover these years. A lump is compared with the sum of the years in it. |
| `rounding` | It would be `rewritten`, but the change is within `--rounding`. |
| `new` | Paid after the earlier edition's latest calendar year. |
| `unseparated` | A lump such as `5+` holds both history and other payments, so the change can't be split. A Prior row has two more cases, given below. |
| `added`, `dropped` | History that only the later edition shows, or only the earlier one. |

## Differences of rounding

Tables that are rounded to thousands seldom add up exactly. `compare --rounding AMOUNT` passes over a
rewritten payment whose change is at most that amount, up or down. The amount is in the tables' own
units, and is digits with up to two decimal places, such as `2` or `0.50`. With 0, nothing is passed
over, as without the option.

    triangle compare examples/2023.txt examples/2024.csv --rounding 5

- **The payment's record** has the status `rounding`, and it's left out of "Earlier payments that
  differ". Each record is judged by itself, so a lump is judged whole. Other statuses stay, however
  small the change.
- **"Total paid"** doesn't count it under Rewritten. If some accident year's differences of rounding
  don't cancel, there's a column Rounding, so that each row still adds up.
- **A figure** gets `~` in place of `*` if it's within the amount of what it's compared with. Small
  changes can pile up in a running total, which then gets `*` though no payment is listed.

## What it reads

A UTF-8 file, or `-` for standard input, with cells separated by spaces, commas, semicolons, tabs or
bars. Titles may stand above the table, and a line that starts with `#` is a title anywhere, unless
its first cell is `#N/A`. A title that could pass for part of the table needs its `#`. Just above
a table with no headings across the top, so does any line that ends in two or more numbers, or is one
number alone, whatever its separators or currency signs.

| Layout | Down | Across |
|-|-|-|
| `left` | accident years | ages |
| `right` | accident years | calendar years, or rows of ages pushed to the right |
| `transposed-left` | ages | accident years |
| `transposed-right` | calendar years, or columns of ages pushed down | accident years |

- **Headings** run in either direction, and may be missing. Ages count from 0, 1 or 12 months.
  Old columns can be lumped, as in `4-6`, `7+` or `2019 & prior`. Only whole years are read, so a table
  is refused if its corner names a side as quarters, half-years or months, other than those ages.
- **Amounts** look like `1234`, `1,234.50`, `-12` or `(12)`, and can be of any size.
- **Blanks** are empty, a dash, `.`, `NA`, `n/a`, `#N/A` or `XXX`, in capitals or not. A future cell
  has to be blank, and gets no record.
- **A written 0** is a figure, unless it restarts a Prior row, or a title or `--as-of` puts it in the
  future, where it's refused.
- **The titles' year** is given by `as of` or `as at`, and then `2023`, `year-end 2023`, `December 31,
  2023` or `31 December 2023`. Anything may follow it, and it may be repeated. Other dates, even
  `2023-12-31` or `Dec 31, 2023`, give none, and nor do spans such as `2023/24` or two different years.
  Zeros in the future can then pass for figures, so give `--as-of`.

Without a corner and headings, a heading can pass for a figure and a figure for a heading. So for a
table that's read with no headings down the side, or none across the top, every command writes a note
on standard error. It gives the oldest accident year's first figures, for you to check.

### Spaced tables

A figure belongs to the heading that it stands under, so an empty column stays empty. Headings may be
set left and figures right, and the corner may be missing, or one space from the first heading. Where
the spacing leaves it unclear which heading a figure is under, the table is refused, and commas will
settle it. Spacing can't show everything:

- **Rows typed with single spaces are read in order,** so they can't show an empty cell. Write a dash.
- **So are figures that have only drifted from their headings:** rows with no gap wider than two spaces,
  rows with a figure for every heading, and rows with no wide gap below headings that were just typed.
  Such a figure can happen to touch another heading. Figures that line up with other headings haven't
  just drifted, unless the whole table has two spaces between its cells.
- **A figure between two headings** goes to the one that leaves a heading for every figure. If either
  does, it goes to the one before it, provided that the headings look set left. Otherwise it's refused.
  So figures that stand wholly left of their own headings can be misread, if the first column is empty
  and the table looks just like one whose last column is.
- **Without headings across the top,** a column that's empty all the way down can't be seen.

## The Prior row

The oldest accident year may be headed `Prior` or `2019 & prior`, and then stands for all the years
before the next heading. It needs calendar headings. Its first figure is all that was paid up to the
end of the first column, so yearly payments need that column headed as a lump, such as `2020 & prior`.

A zero in that first cell, such as a statutory table's `000`, is a restart: the row counts only what's
paid after that column. A restart has no record and no mark, is drawn as `000`, and needs no lump.

The row is always written as `2019 & prior`, with calendar years across. Its records have no ages, and
no first calendar year where that isn't known.

`compare` adds up, by calendar year, all the earlier rows that the later Prior row holds, and compares
that one row with it. Years that any of those rows lumps stay together.

- **After a restart,** the earlier figures that end by then are one `dropped` record, and a lump that
  crosses it is `unseparated`. A running total is marked against the earlier payments since then.
- **An edition with no Prior row is taken to have no older accident years.** If it only left them out,
  their payments show as rewritten once the later Prior row holds any year that it does show.
- **If the earlier edition lacks part of a year's sum,** as when its ages stop short, a sum that differs
  is `unseparated` and gets `?`.
- **A Prior row can't be taken apart.** `compare` exits with 1 if the later edition shows one of its
  accident years alone, or if it restarts and the later Prior row restarts sooner or not at all. If the
  later edition has no Prior row and none of its years, it's `dropped` whole.

## When it asks

If a table leaves something open, the command asks at a terminal. Elsewhere it prints the question,
writes no records, and exits with 3. These options answer in advance. For `compare`, they start with
`--earlier-` or `--later-`.

| Option | Needed when |
|-|-|
| `--layout LAYOUT` | shape and headings allow two orientations |
| `--first-year YEAR` | the accident years are only numbered, or have no headings |
| `--as-of YEAR` | in a table of several ages and accident years, no blank shows where the future starts, and no title says "as of 2024" |
| `--amounts running\|yearly` | the titles are unclear, the figures go against them, or some figures fall and no title says "cumulative" or "incremental" |

    triangle records examples/bare.txt --layout left --first-year 2021 --amounts running

Along the accident years, figures go against running totals if more steps fall than rise. They go
against yearly payments if some rise and none falls. Even so, `--amounts` is believed, and so is a title
that gives the kind and adds nothing but `paid`, `claims` or an "as of" year.

**This doesn't catch every misleading title.** Yearly payments under `Change in cumulative paid claims`
are still read as running totals unless more of their steps fall than rise. Running totals under
`Accumulated yearly payments` are still read as payments if one recovery lowers them. A plain title
that's wrong is never questioned. `inspect` shows which kind was read.

A table that can't be read or compared exits with 1, and a wrong option or a file that can't be read
or written with 2.

## What's proved, and what's tested

The proofs start once the text has been cut into cells and headings, and end before anything is
printed. So for every rule below, these jobs are only tested:

- **Reading the text:** telling titles, headings and figures apart, finding which heading a cell stands
  under, reading amounts and the words of titles and headings, and putting headings in rising order.
  A mistake here can put a figure in the wrong year, and REVIEWS.md has such cases.
- **Working out what you didn't say:** which layouts fit, the latest calendar year, and which kind of
  figures a table holds. It isn't proved that every sound table is accepted.
- **Passing on your options and answers, and writing the result:** the records, the triangles and their
  marks, and the report, with its list of payments, its columns and its `All` line.

The rules are proved for every input on which the command doesn't crash or run out of memory:

- **Blanks.** A table is accepted only if every past cell has a figure and every other cell is blank.
  Its triangle holds just the amounts in its cells. The one exception is a zero in a Prior row's first
  cell, which is always a restart.
- **Years.** Each figure has the calendar years that its headings name, under a lump too. The first
  calendar heading also takes any years before it. A Prior row counts every year, or just those after
  its restart. Transposed and right-aligned tables keep each accident year's figures in order. No year
  is skipped or counted twice, and calendar headings reach the edition's latest year. Giving `Prior` its
  year, and refusing yearly payments whose first years are missing, are only tested.
- **The titles' year.** If the titles are found to give a year, and `--as-of` doesn't move it, it's the
  edition's latest, so no figure is for a later year. Finding it in their words is only tested.
- **Conversion.** Each payment is its running total less the one before. So converting a row to the
  other kind of figure and back restores every amount.
- **Asking.** If two layouts fit and you chose none, you're asked. A table is read only in your layout,
  or in the only one that fits. No result is printed or saved before every table has been read.
- **Comparing.** Every accident year that has figures is compared once, alone or in the later Prior row.
  Its records are in order and cover every figure, each with the right years, payments, running totals
  and status. Years that both editions tell apart are never merged. It's only tested that all that's
  dropped before a restart goes in one record.
- **Prior row.** The earlier rows that it holds are added up with no payment lost or put in another
  year. Their sum lumps years only where one of them does. Editions in the right order are refused
  exactly if a Prior row would be taken apart. It's only tested that moving years into the row never by
  itself shows as rewritten or changed.
- **New and rewritten.** An accident year's new payments are exactly its figures that start after the
  earlier edition, and the parts of its change add up. A payment that differs for the same years is
  `rewritten` or `rounding`, and only a lump is `unseparated`. The exception is a Prior row's sum that
  differs where the earlier edition lacks part of it, which is `unseparated` too.
- **Rounding.** A record that would be `rewritten` is `rounding` exactly if its change is within the
  amount, and a changed figure gets `~` exactly if its own change is. So no larger change is called
  rounding, and with 0 or no option, none is. A lump or a Prior row is judged by its sum, so larger
  changes inside it can cancel. Rounding is added up apart from what's rewritten.
- **Marks.** A figure gets `*` or `~` exactly if the earlier edition gives another amount for the same
  years, in one figure or in several, and lacks no part of it. It's unmarked exactly if that edition
  gives the same amount, and gets `+` exactly if it starts after that edition.

The proofs rely on five things that are checked as the command runs: a period or a heading doesn't
end before it starts, columns rise, each row has a cell for each column, a marked figure doesn't start
before its row, and no year overflows.

The tests write generated books in every arrangement and notation, with and without titles,
headings, a Prior row and a restart. They check the records, conversions, marks, comparisons and
reports against a plain model, with and without rounding. They also try every pattern of blanks up
to three rows by four columns against a model of the layouts, add titles, stars and future headings,
blank out rows and headings, write `#N/A` or `XXX` for `n/a`, damage tables, run each command and
check its notes, and try 400 accident years in the built program. They set titles against drawn
figures, put punctuation around `not` and the titles' year, compare tables that are spaced in many ways
with the same cells between commas, rewrite first lines, and name parts of a year in the corner.
