// Comparisons with a Prior row, against the model's books.
import ./basis { Basis }
import ./comparison
import ./edition { Choices }
import ./helpers/pairs { Pair, Plan, Rounding }
import ./models/printings { Line, Printing }
import ./report
import ./tolerance { exact }

fn Pair.is_refused(self) -> Bool {
  year = @was.prior_year() else return false
  @now.lines().any(line => not line.is_prior and line.newest <= year)
    or @now.restart_year() < @was.restart_year()
}

fn Pair.has_prior_to_compare(self) -> Bool { @now.prior_year() is not none and not @is_refused() }

// The earlier edition's rows that moved into the later Prior row.
fn Pair.moved(self) -> List<Line> {
  newest = @now.lines()[0].newest
  @was.lines().filter(line => line.newest <= newest)
}

fn Pair.moved_spans(self) -> List<(Int, Int)> { @moved().flat_map(line => copy line.spans) }

fn Pair.moved_paid(self, from: Int, to: Int) -> Int {
  @moved().sum(line => line.spans.sum(span => if from <= span.0 and span.1 <= to {
    line.paid(@was.book, span.0, span.1)
  } else {
    0
  }))
}

// Whether none of the moved rows lumps this year with the next.
fn Pair.is_cut(self, year: Int) -> Bool { not @moved_spans().any(span => span.0 <= year < span.1) }

// Whether all of the moved rows reach this year.
fn Pair.is_complete(self, year: Int) -> Bool {
  @moved().all(line => (line.spans.last()?.1 else year) >= year)
}

// Walks through the calendar years, and stops wherever neither edition is inside a lump.
fn Pair.expected_prior_records(self) -> List<Text> {
  (now, restart) = (@now, @now.restart_year())
  line = copy now.lines()[0]
  end = @moved_spans().map(span => span.1).max() else 0
  var expected = List<Text>(), first = 0
  if now.restarts() {
    first = @moved_spans().map(span => span.0).min() else restart + 1
    if @moved_spans().map(span => span.1).filter(last => last <= restart and @is_cut(last)).max()
        is some(last) {
      paid = @moved_paid(0, last)
      expected.push("{line.place(first, last)},dropped,{paid},{paid},,,{-paid}")
      first = if last == end { restart + 1 } else { last + 1 }
    }
  }

  for (_, last) in line.spans {
    is_history = last < @was.book.as_of()
    if not @is_cut(last) or (last > end and is_history) { continue }

    (was, paid) = (@moved_paid(first, last), line.paid(now.book, max(first, line.spans[0].0), last))
    status = if first > @was.book.as_of() {
      "new"
    } else if first > end and last == @was.book.as_of() {
      "added"
    } else if last > end or first < line.spans[0].0 {
      "unseparated"
    } else if was == paid {
      "unchanged"
    } else if @is_complete(last) {
      if @rounding.passes_over(paid - was) { "rounding" } else { "rewritten" }
    } else {
      "unseparated"
    }

    earlier = if first > end { "," } else { "{was},{@moved_paid(0, last)}" }
    expected.push(
      "{line.place(first, last)},{status},{earlier},{paid},{line.total(now.book, last)},{paid - was}"
    )
    first = last + 1
  }

  expected
}

test "a comparison is refused just when it would take a Prior row apart" (plan: Plan) {
  pair = plan.with_prior()
  if pair.is_refused() {
    expect pair.records() fails TakenApart { .. }
  } else {
    expect not pair.records().is_empty()
  }
}

test "a Prior row's records are the books' own, and the years in it have none" (plan: Plan) {
  pair = plan.with_prior()
  if not pair.has_prior_to_compare() { return }

  singles = pair.now.lines()[1..].map(line => "{line.newest},")
  expect pair.records().filter(record => not singles.any(year => record.starts_with(year)))
    == pair.expected_prior_records()
}

test "a Prior row's marks are the books' own" (plan: Plan, kind: Basis) {
  pair = plan.with_prior()
  if not pair.has_prior_to_compare() { return }

  now = pair.now
  line = copy now.lines()[0]
  cells = line.spans.map(((first, last)) => {
    from = if kind == :running { line.spans[0].0 } else { first }
    amount = line.paid(now.book, from, last)
    is_given =
      pair.is_cut(from - 1) and pair.is_cut(last) and pair.moved_spans().any(span => span.1 == last)
    sign = if first > pair.was.book.as_of() {
      "+"
    } else if not is_given {
      "?"
    } else if amount == pair.moved_paid(from, last) {
      ""
    } else if pair.is_complete(last) {
      if pair.rounding.passes_over(amount - pair.moved_paid(from, last)) { "~" } else { "*" }
    } else {
      "?"
    }

    " {amount}{sign}"
  })

  expect pair.report(kind)[0][2]
    == "{line.name()}{if now.restarts() { " 000" } else { "" }}{cells.join("")}"
}

fn all_paid(printing: Printing) -> Int {
  printing.lines().sum(line => line.spans.sum(span => line.paid(printing.book, span.0, span.1)))
}

test "the parts of a comparison lead from one edition's total to the other's" (plan: Plan) {
  pair = plan.with_prior()
  if pair.is_refused() { return }

  totals = copy pair.report(:running)[2]
  parts = totals[totals.size - 1].words().filter_map(word => word.to_int())
  expect (parts[0], parts[parts.size - 1]) == (all_paid(pair.was), all_paid(pair.now))
  expect parts[..parts.size - 1].sum() == all_paid(pair.now)
}

test "moving accident years into the Prior row rewrites nothing" (plan: Plan, kind: Basis) {
  pair = Plan { ..plan, restatements: [] }.with_prior()
  if pair.is_refused() { return }

  expect not pair.records()
    .any(record => record.contains("rewritten") or record.contains("rounding"))
  drawn = copy pair.report(kind)[0]
  expect not drawn[..drawn.size - 1].any(line => line.has('*') or line.has('~'))
}

fn yearly(text: Str) -> Triangle {
  edition.parse(text, Choices { amounts: :yearly, as_of: 2023 }).triangle
}

fn statuses(earlier: Str, later: Str) -> List<Text> {
  comparison.compare(yearly(earlier), yearly(later), exact())[0].stretches
    .map(each => "{each.period} {each.status.name}")
}

test "a sum that the earlier edition lacks part of isn't rounding, however small the change" {
  earlier = yearly("AY,1,2,3,4\n2020,11,7,2,1")
  later = yearly("AY,<=2020,2021,2022,2023\nPrior,10,8,3,1\n2022,,,30,9")
  tolerance = Rounding.small(5).tolerance()
  years = comparison.compare(earlier, later, tolerance)
  expect years[0].stretches.map(each => each.status)
    == [:rounding, :unseparated, :unseparated, :unchanged]

  drawn =
    report.write(earlier, later, years, :yearly, tolerance).lines()[2].words().list().join(" ")
  expect drawn == "2021 & prior 10~ 8? 3? 1"
}

test "payments that the earlier edition never showed aren't rewritten by moving their year" {
  later = "AY,<=2020,2021,2022,2023\nPrior,10,27,8,1\n2022,,,30,9"
  expect statuses("AY,1,2\n2020,10,7\n2021,20,6\n2022,30,9", later)
    == ["2020 & prior unchanged", "2021 unchanged", "2022 unseparated", "2023 added"]
  expect statuses("AY,1,2,3,4\n2020,11,7,2,1", later)
    == ["2020 & prior rewritten", "2021 unseparated", "2022 unseparated", "2023 unchanged"]
}
