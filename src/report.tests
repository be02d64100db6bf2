// What compare prints and saves, against the model's books and in the command's own words.
import server/scenarios { CommandResult, read_file, run_command }
import ./helpers/command { expect_comparison, expect_output, with_tool }
import ./helpers/editions { published }
import ./helpers/pairs { Pair, Plan }
import ./helpers/samples { lumped_2024 }
import ./models/books { Book }
import ./models/printings { Printing }

// What an edition says was paid from `first` to `last`, and in all by then.
data Payment { paid: Int, total: Int }

data Entry { year: Int, first: Int, last: Int, status: Text, was: Payment?, now: Payment }

fn Entry.change(self) -> Int { @now.paid - (@was?.paid else 0) }

fn last_years(printing: Printing, year: Int) -> List<Int> {
  if year > printing.book.last_accident_year() { return [] }

  books.spans(printing.book, printing.style, year).filter_map(span => span?.1)
}

fn payment(book: Book, year: Int, first: Int, last: Int) -> Payment {
  Payment { paid: book.paid(year, first, last), total: book.paid(year, year, last) }
}

// Walks through the calendar years, and stops wherever neither edition is inside a lump.
fn Pair.entries(self, year: Int) -> List<Entry> {
  cutoff = @was.book.as_of()
  old_ends = last_years(@was, year)
  var entries = List<Entry>(), first = year
  for last in last_years(@now, year) {
    if last <= cutoff and not old_ends.has(last) and (last < cutoff or not old_ends.is_empty()) {
      continue
    }

    now = payment(@now.book, year, first, last)
    is_history = first <= cutoff
    was = if is_history and not old_ends.is_empty() {
      some(payment(@was.book, year, first, min(last, cutoff)))
    } else {
      none
    }

    status = match was {
      _ if not is_history => "new"
      _ if last > cutoff => "unseparated"
      none => "added"
      some(known) if known.paid == now.paid => "unchanged"
      some(known) if @rounding.passes_over(now.paid - known.paid) => "rounding"
      some(_) => "rewritten"
    }

    entries.push(Entry { year, first, last, status, was, now })
    first = last + 1
  }

  entries
}

fn Pair.years(self) -> List<Int> {
  List.filled_by(@now.book.extra_accident_years + 1, i => books.first_year + i)
}

fn Pair.all_entries(self) -> List<Entry> { @years().flat_map(year => @entries(year)) }

test "a comparison's records are the books' own" (plan: Plan) {
  pair = plan.plain()
  expected = pair.all_entries().map(each => {
    place = "{each.year},{each.first - each.year + 1},{each.last - each.year + 1},{each.first},{each.last}"
    was = each.was.map(known => "{known.paid},{known.total}") else ","
    "{place},{each.status},{was},{each.now.paid},{each.now.total},{each.change()}"
  })

  expect pair.records() == expected
}

fn with_sign(n: Int) -> Text {
  if n > 0 { "+{n}" } else { "{n}" }
}

test "the report lists each earlier payment that differs" (plan: Plan) {
  pair = plan.plain()
  differing = pair.all_entries().filter(each => each.status is not "unchanged" | "rounding" | "new")
  expected = differing.map(each => {
    years = if each.first == each.last { "{each.first}" } else { "{each.first}-{each.last}" }
    was = each.was.map(known => " {known.paid}") else ""
    "{each.year} {years}{was} {each.now.paid} {with_sign(each.change())} {each.status}"
  })

  listed = pair.report(:running)[1]
  if not expected.is_empty() {
    expect listed[2..] == expected
  } else if pair.rounding.units() == 0 {
    expect listed == ["No earlier payment changed."]
  } else {
    expect listed == ["No earlier payment changed by more than {pair.rounding.units()}."]
  }
}

fn net_change(entries: [Entry], status: Str) -> Int {
  entries.filter(each => each.status == status).sum(each => each.change())
}

fn total_line(label: Str, entries: [Entry], statuses: [Text]) -> Text {
  was = entries.filter_map(each => each.was?.paid)
  parts = statuses.map(status => with_sign(net_change(entries, status)))
  earlier = if was.is_empty() { "" } else { " {was.sum()}" }
  "{label}{earlier} {parts.join(" ")} {entries.sum(each => each.now.paid)}"
}

test "the report's totals are the books' own" (plan: Plan) {
  pair = plan.plain()
  all = pair.all_entries()
  var statuses: List<Text> = ["rewritten", "new"]
  for rare in ["unseparated", "added"] {
    if all.any(each => each.status == rare) { statuses.push(rare) }
  }

  if pair.years().any(year => net_change(pair.entries(year), "rounding") != 0) {
    statuses.push("rounding")
  }

  expected = pair.years().map(year => total_line("{year}", pair.entries(year), statuses))
  expect pair.report(:running)[2][2..] == expected + [total_line("All", all, statuses)]
}

test "every row of the totals adds up, whatever is passed over" (plan: Plan) {
  pair = plan.plain()
  for line in pair.report(:running)[2][2..] {
    parts = line.words().list()[1..].map(word => word.to_int() else panic("it's a whole amount"))
    expect parts[..parts.size - 1].sum() == parts[parts.size - 1]
  }
}

test "the marked triangle has the later figures, each with its own mark" (plan: Plan, kind: Basis) {
  pair = plan.plain()
  (earlier, later, tolerance) =
    (published(pair.was), published(pair.now), pair.rounding.tolerance())
  expected = later.rows.map(row => {
    year = row.accident_year
    cells = row.figures.map(figure => {
      amounts = payment(pair.now.book, year, figure.period.first, figure.period.last)
      mark = comparison.mark(figure, year, earlier.figures_of(year), earlier.as_of, kind, tolerance)
      sign = match mark {
        :same => ""
        :changed => "*"
        :rounding => "~"
        :new => "+"
        :unmatched => "?"
      }

      "{if kind == :running { amounts.total } else { amounts.paid }}{sign}"
    })

    "{year} {cells.join(" ")}"
  })

  drawn = pair.report(kind)[0]
  expect drawn[2..drawn.size - 1] == expected
}

test "a payment is marked as changed exactly when it's rewritten, and ~ when it's rounding" (
  plan: Plan,
) {
  pair = plan.plain()
  (earlier, later, tolerance) =
    (published(pair.was), published(pair.now), pair.rounding.tolerance())
  for row in later.rows {
    year = row.accident_year
    entries = pair.entries(year)
    for figure in row.figures {
      mark =
        comparison.mark(figure, year, earlier.figures_of(year), earlier.as_of, :yearly, tolerance)
      years = (figure.period.first, figure.period.last)
      status = entries.first_where(each => (each.first, each.last) == years)?.status else ""
      expect (mark == :changed, mark == :rounding) == (status == "rewritten", status == "rounding")
    }
  }
}

test "compare writes records" with scenarios {
  expected = """
    accident_year,first_age,last_age,first_calendar_year,last_calendar_year,status,earlier_paid,earlier_total,later_paid,later_total,change
    2021,1,1,2021,2021,unchanged,100,100,100,100,0
    2021,2,2,2022,2022,rewritten,50,150,60,160,10
    2021,3,3,2023,2023,rewritten,25,175,15,175,-10
    2021,4,4,2024,2024,new,,,5,180,5
    2022,1,1,2022,2022,unchanged,110,110,110,110,0
    2022,2,2,2023,2023,unchanged,50,160,50,160,0
    2022,3,3,2024,2024,new,,,30,190,30
    2023,1,1,2023,2023,rewritten,120,120,125,125,5
    2023,2,2,2024,2024,new,,,70,195,70
    2024,1,1,2024,2024,new,,,130,130,130

    """
  with_tool(() => {
    expect run_command("compare 2023 2024 --records -") == CommandResult { stdout: expected }
    expect run_command("compare 2023 2024 --records out") == run_command("compare 2023 2024")
    expect read_file("out") == expected
  })
}

test "compare marks what changed, and separates it from new payments" with scenarios {
  expected = """
    Running totals as of 2024, against the edition of 2023
    Accident year\\Age    1     2     3     4
    2021               100   160*  175   180+
    2022               110   160   190+
    2023               125*  195+
    2024               130+
    * changed   + new   ? no earlier figure for the same years

    Earlier payments that differ
    Accident year  Paid in  Earlier  Later  Change     Status
    2021              2022       50     60     +10  rewritten
    2021              2023       25     15     -10  rewritten
    2023              2023      120    125      +5  rewritten

    Total paid
    Accident year  Earlier  Rewritten  New payments  Later
    2021               175          0            +5    180
    2022               160          0           +30    190
    2023               120         +5           +70    195
    2024                            0          +130    130
    All                455         +5          +235    695

    """
  with_tool(() => {
    expect run_command("compare 2023 2024 --show running") == CommandResult { stdout: expected }
    expect run_command("compare 2023 2024").stdout.contains("100   60*  15*  5+\n")
    expect run_command("compare 2023 2023").stdout.contains("\nNo earlier payment changed.\n")
  })
}

test "compare shows what a lump or a dropped year hides" with scenarios {
  expected = """
    Running totals as of 2024, against the edition of 2023
    Accident year\\Age    1    2+
    2022               110   190?
    2023               120   200+
    2024               130+
    * changed   + new   ? no earlier figure for the same years

    Earlier payments that differ
    Accident year    Paid in  Earlier  Later  Change       Status
    2021           2021-2023      175           -175      dropped
    2022           2023-2024       50     80     +30  unseparated

    Total paid
    Accident year  Earlier  Rewritten  New payments  Unseparated  Added or dropped  Later
    2021               175          0             0            0              -175
    2022               160          0             0          +30                 0    190
    2023               120          0           +80            0                 0    200
    2024                            0          +130            0                 0    130
    All                455          0          +210          +30              -175    520

    """
  expect_output(lumped_2024, "compare 2023 -", expected)
}

test "a lump is marked by the sum of the earlier payments in it" with scenarios {
  earlier = """
    Incremental paid as of 2023
    AY,1,2,3,4
    2020,100,50,25,5
    2021,110,60,30
    2022,120,70
    2023,130
    """
  later = """
    Incremental paid as of 2024
    AY,1,2-3,4,5
    2020,100,80,5,2
    2021,110,90,6
    2022,120,100
    2023,130,75
    2024,140
    """
  expected = """
    Yearly payments as of 2024, against the edition of 2023
    Accident year\\Age    1   2-3   4   5
    2020               100    80*  5   2+
    2021               110    90   6+
    2022               120   100?
    2023               130    75+
    2024               140+
    * changed   + new   ? no earlier figure for the same years

    Earlier payments that differ
    Accident year    Paid in  Earlier  Later  Change       Status
    2020           2021-2022       75     80      +5    rewritten
    2022           2023-2024       70    100     +30  unseparated

    Total paid
    Accident year  Earlier  Rewritten  New payments  Unseparated  Later
    2020               180         +5            +2            0    187
    2021               200          0            +6            0    206
    2022               190          0             0          +30    220
    2023               130          0           +75            0    205
    2024                            0          +140            0    140
    All                700         +5          +223          +30    958

    """
  expect_comparison(earlier, later, "", expected)
}

test "a figure that starts or ends inside an earlier lump is marked ?" with scenarios {
  earlier = """
    Incremental paid as of 2023
    AY,1-2,3,4,5
    2019,150,25,5,3
    2020,170,30,6
    2021,190,35
    2022,200
    2023,130
    """
  later = """
    Incremental paid as of 2024
    AY,1,2,3-4,5,6
    2019,100,50,30,3,1
    2020,110,60,38,4
    2021,120,70,42
    2022,125,75,40
    2023,130,80
    2024,140
    """
  expected = """
    Yearly payments as of 2024, against the edition of 2023
    Accident year\\Age    1    2   3-4   5   6
    2019               100?  50?   30   3   1+
    2020               110?  60?   38*  4+
    2021               120?  70?   42?
    2022               125?  75?   40+
    2023               130   80+
    2024               140+
    * changed   + new   ? no earlier figure for the same years

    Earlier payments that differ
    Accident year    Paid in  Earlier  Later  Change       Status
    2020           2022-2023       36     38      +2    rewritten
    2021           2023-2024       35     42      +7  unseparated

    Total paid
    Accident year  Earlier  Rewritten  New payments  Unseparated  Later
    2019               183          0            +1            0    184
    2020               206         +2            +4            0    212
    2021               225          0             0           +7    232
    2022               200          0           +40            0    240
    2023               130          0           +80            0    210
    2024                            0          +140            0    140
    All                944         +2          +265           +7   1218

    """
  expect_comparison(earlier, later, "", expected)
}
