// Comparisons with a Prior row, against the model's books and in the command's own words.
import server/scenarios { CommandResult, read_file, run_command, write_file }
import ./basis { Basis }
import ./comparison
import ./edition { Choices }
import ./helpers/command { expect_comparison, with_tool }
import ./helpers/pairs { Pair, Plan, Rounding }
import ./helpers/samples { prior_2023, statutory_2023 }
import ./models/printings { Line, Printing }
import ./report
import ./tolerance { exact }

const prior_2024 = """
  Cumulative paid
  AY,2021,2022,2023,2024
  Prior,5500,5950,6170,6290
  2021,550,1000,1230,1330
  2022,,600,1080,1300
  2023,,,640,1150
  2024,,,,700
  """

fn Pair.is_refused(self) -> Bool {
  year = @was.prior_year() else return false
  @now.lines().any(line => not line.is_prior and line.newest <= year)
    or @now.restart_year() < @was.restart_year()
}

fn Pair.has_prior_to_compare(self) -> Bool { @now.prior_year() is not none and not @is_refused() }

// The earlier edition's rows that moved into the later Prior row.
fn Pair.moved(self) -> List<Line> {
  newest = @now.lines()[0].newest
  @was.lines().filter(line => line.newest <= newest)
}

fn Pair.moved_spans(self) -> List<(Int, Int)> { @moved().flat_map(line => copy line.spans) }

fn Pair.moved_paid(self, from: Int, to: Int) -> Int {
  @moved().sum(line => line.spans.sum(span => if from <= span.0 and span.1 <= to {
    line.paid(@was.book, span.0, span.1)
  } else {
    0
  }))
}

// Whether none of the moved rows lumps this year with the next.
fn Pair.is_cut(self, year: Int) -> Bool { not @moved_spans().any(span => span.0 <= year < span.1) }

// Whether all of the moved rows reach this year.
fn Pair.is_complete(self, year: Int) -> Bool {
  @moved().all(line => (line.spans.last()?.1 else year) >= year)
}

// Walks through the calendar years, and stops wherever neither edition is inside a lump.
fn Pair.expected_prior_records(self) -> List<Text> {
  (now, restart) = (@now, @now.restart_year())
  line = copy now.lines()[0]
  end = @moved_spans().map(span => span.1).max() else 0
  var expected = List<Text>(), first = 0
  if now.restarts() {
    first = @moved_spans().map(span => span.0).min() else restart + 1
    if @moved_spans().map(span => span.1).filter(last => last <= restart and @is_cut(last)).max()
        is some(last) {
      paid = @moved_paid(0, last)
      expected.push("{line.place(first, last)},dropped,{paid},{paid},,,{-paid}")
      first = if last == end { restart + 1 } else { last + 1 }
    }
  }

  for (_, last) in line.spans {
    is_history = last < @was.book.as_of()
    if not @is_cut(last) or (last > end and is_history) { continue }

    (was, paid) = (@moved_paid(first, last), line.paid(now.book, max(first, line.spans[0].0), last))
    status = if first > @was.book.as_of() {
      "new"
    } else if first > end and last == @was.book.as_of() {
      "added"
    } else if last > end or first < line.spans[0].0 {
      "unseparated"
    } else if was == paid {
      "unchanged"
    } else if @is_complete(last) {
      if @rounding.passes_over(paid - was) { "rounding" } else { "rewritten" }
    } else {
      "unseparated"
    }

    earlier = if first > end { "," } else { "{was},{@moved_paid(0, last)}" }
    expected.push(
      "{line.place(first, last)},{status},{earlier},{paid},{line.total(now.book, last)},{paid - was}"
    )
    first = last + 1
  }

  expected
}

test "a comparison is refused just when it would take a Prior row apart" (plan: Plan) {
  pair = plan.with_prior()
  if pair.is_refused() {
    expect pair.records() fails TakenApart { .. }
  } else {
    expect not pair.records().is_empty()
  }
}

test "a Prior row's records are the books' own, and the years in it have none" (plan: Plan) {
  pair = plan.with_prior()
  if not pair.has_prior_to_compare() { return }

  singles = pair.now.lines()[1..].map(line => "{line.newest},")
  expect pair.records().filter(record => not singles.any(year => record.starts_with(year)))
    == pair.expected_prior_records()
}

test "a Prior row's marks are the books' own" (plan: Plan, kind: Basis) {
  pair = plan.with_prior()
  if not pair.has_prior_to_compare() { return }

  now = pair.now
  line = copy now.lines()[0]
  cells = line.spans.map(((first, last)) => {
    from = if kind == :running { line.spans[0].0 } else { first }
    amount = line.paid(now.book, from, last)
    is_given =
      pair.is_cut(from - 1) and pair.is_cut(last) and pair.moved_spans().any(span => span.1 == last)
    sign = if first > pair.was.book.as_of() {
      "+"
    } else if not is_given {
      "?"
    } else if amount == pair.moved_paid(from, last) {
      ""
    } else if pair.is_complete(last) {
      if pair.rounding.passes_over(amount - pair.moved_paid(from, last)) { "~" } else { "*" }
    } else {
      "?"
    }

    " {amount}{sign}"
  })

  expect pair.report(kind)[0][2]
    == "{line.name()}{if now.restarts() { " 000" } else { "" }}{cells.join("")}"
}

fn all_paid(printing: Printing) -> Int {
  printing.lines().sum(line => line.spans.sum(span => line.paid(printing.book, span.0, span.1)))
}

test "the parts of a comparison lead from one edition's total to the other's" (plan: Plan) {
  pair = plan.with_prior()
  if pair.is_refused() { return }

  totals = copy pair.report(:running)[2]
  parts = totals[totals.size - 1].words().filter_map(word => word.to_int())
  expect (parts[0], parts[parts.size - 1]) == (all_paid(pair.was), all_paid(pair.now))
  expect parts[..parts.size - 1].sum() == all_paid(pair.now)
}

test "moving accident years into the Prior row rewrites nothing" (plan: Plan, kind: Basis) {
  pair = Plan { ..plan, restatements: [] }.with_prior()
  if pair.is_refused() { return }

  expect not pair.records()
    .any(record => record.contains("rewritten") or record.contains("rounding"))
  drawn = copy pair.report(kind)[0]
  expect not drawn[..drawn.size - 1].any(line => line.has('*') or line.has('~'))
}

fn yearly(text: Str) -> Triangle {
  edition.parse(text, Choices { amounts: :yearly, as_of: 2023 }).triangle
}

fn statuses(earlier: Str, later: Str) -> List<Text> {
  comparison.compare(yearly(earlier), yearly(later), exact())[0].stretches
    .map(each => "{each.period} {each.status.name}")
}

test "a sum that the earlier edition lacks part of isn't rounding, however small the change" {
  earlier = yearly("AY,1,2,3,4\n2020,11,7,2,1")
  later = yearly("AY,<=2020,2021,2022,2023\nPrior,10,8,3,1\n2022,,,30,9")
  tolerance = Rounding.small(5).tolerance()
  years = comparison.compare(earlier, later, tolerance)
  expect years[0].stretches.map(each => each.status)
    == [:rounding, :unseparated, :unseparated, :unchanged]

  drawn =
    report.write(earlier, later, years, :yearly, tolerance).lines()[2].words().list().join(" ")
  expect drawn == "2021 & prior 10~ 8? 3? 1"
}

test "payments that the earlier edition never showed aren't rewritten by moving their year" {
  later = "AY,<=2020,2021,2022,2023\nPrior,10,27,8,1\n2022,,,30,9"
  expect statuses("AY,1,2\n2020,10,7\n2021,20,6\n2022,30,9", later)
    == ["2020 & prior unchanged", "2021 unchanged", "2022 unseparated", "2023 added"]
  expect statuses("AY,1,2,3,4\n2020,11,7,2,1", later)
    == ["2020 & prior rewritten", "2021 unseparated", "2022 unseparated", "2023 unchanged"]
}

test "compare follows an old accident year into the Prior row" with scenarios {
  expected = """
    Running totals as of 2024, against the edition of 2023
    Accident year\\Calendar year  2021 & prior   2022   2023   2024
    2020 & prior                         5500   5950   6170*  6290+
    2021                                  550   1000   1230   1330+
    2022                                         600   1080   1300+
    2023                                                640   1150+
    2024                                                       700+
    * changed   + new   ? no earlier figure for the same years

    Earlier payments that differ
    Accident year  Paid in  Earlier  Later  Change     Status
    2020 & prior      2023      200    220     +20  rewritten

    Total paid
    Accident year  Earlier  Rewritten  New payments  Later
    2020 & prior      6150        +20          +120   6290
    2021              1230          0          +100   1330
    2022              1080          0          +220   1300
    2023               640          0          +510   1150
    2024                            0          +700    700
    All               9100        +20         +1650  10770

    """
  expect_comparison(prior_2023, prior_2024, "", expected)
}

test "compare drops what was paid before a restart" with scenarios {
  later = """
    Cumulative paid
    Year,2021,2022,2023,2024
    PRIOR,0,450,670,790
    2021,550,1000,1230,1330
    2022,XXX,600,1080,1300
    2023,XXX,XXX,640,1150
    2024,XXX,XXX,XXX,700
    """
  expected = """
    Running totals as of 2024, against the edition of 2023
    Accident year\\Calendar year  2021   2022   2023   2024
    2020 & prior                  000    450    670*   790+
    2021                          550   1000   1230   1330+
    2022                                 600   1080   1300+
    2023                                        640   1150+
    2024                                               700+
    * changed   + new   ? no earlier figure for the same years

    Earlier payments that differ
    Accident year    Paid in  Earlier  Later  Change     Status
    2020 & prior   2020-2021     1400          -1400    dropped
    2020 & prior        2023      200    220     +20  rewritten

    Total paid
    Accident year  Earlier  Rewritten  New payments  Added or dropped  Later
    2020 & prior      2050        +20          +120             -1400    790
    2021              1230          0          +100                 0   1330
    2022              1080          0          +220                 0   1300
    2023               640          0          +510                 0   1150
    2024                            0          +700                 0    700
    All               5000        +20         +1650             -1400   5270

    """
  expect_comparison(statutory_2023, later, "", expected)
}

test "years that a row lumps stay together in the Prior row" with scenarios {
  earlier = """
    Incremental paid as of 2023
    AY,1,2-3,4,5
    2019,100,80,10,5
    2020,110,90,12
    2021,120,95
    2022,130,70
    2023,140
    """
  later = """
    Cumulative paid
    AY,2021,2022,2023,2024
    2020 & prior,350,390,410,418
    2021,120,185,215,226
    2022,,130,200,235
    2023,,,140,215
    2024,,,,150
    """
  expected = """
    accident_year,first_age,last_age,first_calendar_year,last_calendar_year,status,earlier_paid,earlier_total,later_paid,later_total,change
    2020 & prior,,,,2022,unchanged,390,390,390,390,0
    2020 & prior,,,2023,2023,rewritten,17,407,20,410,3
    2020 & prior,,,2024,2024,new,,,8,418,8
    2021,1,1,2021,2021,unchanged,120,120,120,120,0
    2021,2,3,2022,2023,unchanged,95,215,95,215,0
    2021,4,4,2024,2024,new,,,11,226,11
    2022,1,1,2022,2022,unchanged,130,130,130,130,0
    2022,2,2,2023,2023,unchanged,70,200,70,200,0
    2022,3,3,2024,2024,new,,,35,235,35
    2023,1,1,2023,2023,unchanged,140,140,140,140,0
    2023,2,2,2024,2024,new,,,75,215,75
    2024,1,1,2024,2024,new,,,150,150,150

    """
  expect_comparison(earlier, later, "--records -", expected)
}

test "a Prior row isn't taken apart" with scenarios {
  detail = """
    Cumulative paid
    AY,1,2,3,4,5
    2020,500,900,1100,1200,1250
    2021,550,1000,1230,1330
    2022,600,1080,1300
    2023,640,1150
    2024,700
    """
  with_tool(() => {
    write_file("earlier", prior_2024)
    expect run_command("compare earlier - --records out", input: detail) == CommandResult {
      exit_code: 1,
      stderr: "triangle: the earlier edition's row 2020 & prior can't be taken apart to match the later edition, which starts with 2020\n",
    }

    expect read_file("out") is none
    write_file("earlier", statutory_2023)
    expect run_command("compare earlier -", input: prior_2024) == CommandResult {
      exit_code: 1,
      stderr: "triangle: the earlier edition's row 2019 & prior restarts at the end of 2020, so it lacks payments that the later edition's 2020 & prior counts\n",
    }
  })
}

test "a Prior row that only one edition has is dropped or added whole" with scenarios {
  without_prior = statutory_2023.replace("Prior,000,500,750,850\n", "")
  with_tool(() => {
    write_file("with", statutory_2023)
    expect run_command("compare with - --records -", input: without_prior).stdout.lines()[1..3] == [
      "2019 & prior,,,2021,2023,dropped,850,850,,,-850",
      "2020,1,1,2020,2020,unchanged,500,500,500,500,0",
    ]
    write_file("with", prior_2023)
    expect run_command("compare - with", input: without_prior).stdout
      .contains("\n2019 & prior   2023 & prior            4950   +4950   added\n")
  })
}
