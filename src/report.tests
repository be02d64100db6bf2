// What compare prints and saves, against the model's books.
import ./helpers/editions { published }
import ./helpers/pairs { Pair, Plan }
import ./models/books { Book }
import ./models/printings { Printing }

// What an edition says was paid from `first` to `last`, and in all by then.
data Payment { paid: Int, total: Int }

data Entry { year: Int, first: Int, last: Int, status: Text, was: Payment?, now: Payment }

fn Entry.change(self) -> Int { @now.paid - (@was?.paid else 0) }

fn last_years(printing: Printing, year: Int) -> List<Int> {
  if year > printing.book.last_accident_year() { return [] }

  books.spans(printing.book, printing.style, year).filter_map(span => span?.1)
}

fn payment(book: Book, year: Int, first: Int, last: Int) -> Payment {
  Payment { paid: book.paid(year, first, last), total: book.paid(year, year, last) }
}

// Walks through the calendar years, and stops wherever neither edition is inside a lump.
fn Pair.entries(self, year: Int) -> List<Entry> {
  cutoff = @was.book.as_of()
  old_ends = last_years(@was, year)
  var entries = List<Entry>(), first = year
  for last in last_years(@now, year) {
    if last <= cutoff and not old_ends.has(last) and (last < cutoff or not old_ends.is_empty()) {
      continue
    }

    now = payment(@now.book, year, first, last)
    is_history = first <= cutoff
    was = if is_history and not old_ends.is_empty() {
      some(payment(@was.book, year, first, min(last, cutoff)))
    } else {
      none
    }

    status = match was {
      _ if not is_history => "new"
      _ if last > cutoff => "unseparated"
      none => "added"
      some(known) if known.paid == now.paid => "unchanged"
      some(known) if @rounding.passes_over(now.paid - known.paid) => "rounding"
      some(_) => "rewritten"
    }

    entries.push(Entry { year, first, last, status, was, now })
    first = last + 1
  }

  entries
}

fn Pair.years(self) -> List<Int> {
  List.filled_by(@now.book.extra_accident_years + 1, i => books.first_year + i)
}

fn Pair.all_entries(self) -> List<Entry> { @years().flat_map(year => @entries(year)) }

test "a comparison's records are the books' own" (plan: Plan) {
  pair = plan.plain()
  expected = pair.all_entries().map(each => {
    place = "{each.year},{each.first - each.year + 1},{each.last - each.year + 1},{each.first},{each.last}"
    was = each.was.map(known => "{known.paid},{known.total}") else ","
    "{place},{each.status},{was},{each.now.paid},{each.now.total},{each.change()}"
  })

  expect pair.records() == expected
}

fn with_sign(n: Int) -> Text {
  if n > 0 { "+{n}" } else { "{n}" }
}

test "the report lists each earlier payment that differs" (plan: Plan) {
  pair = plan.plain()
  differing = pair.all_entries().filter(each => each.status is not "unchanged" | "rounding" | "new")
  expected = differing.map(each => {
    years = if each.first == each.last { "{each.first}" } else { "{each.first}-{each.last}" }
    was = each.was.map(known => " {known.paid}") else ""
    "{each.year} {years}{was} {each.now.paid} {with_sign(each.change())} {each.status}"
  })

  listed = pair.report(:running)[1]
  if not expected.is_empty() {
    expect listed[2..] == expected
  } else if pair.rounding.units() == 0 {
    expect listed == ["No earlier payment changed."]
  } else {
    expect listed == ["No earlier payment changed by more than {pair.rounding.units()}."]
  }
}

fn net_change(entries: [Entry], status: Str) -> Int {
  entries.filter(each => each.status == status).sum(each => each.change())
}

fn total_line(label: Str, entries: [Entry], statuses: [Text]) -> Text {
  was = entries.filter_map(each => each.was?.paid)
  parts = statuses.map(status => with_sign(net_change(entries, status)))
  earlier = if was.is_empty() { "" } else { " {was.sum()}" }
  "{label}{earlier} {parts.join(" ")} {entries.sum(each => each.now.paid)}"
}

test "the report's totals are the books' own" (plan: Plan) {
  pair = plan.plain()
  all = pair.all_entries()
  var statuses: List<Text> = ["rewritten", "new"]
  for rare in ["unseparated", "added"] {
    if all.any(each => each.status == rare) { statuses.push(rare) }
  }

  if pair.years().any(year => net_change(pair.entries(year), "rounding") != 0) {
    statuses.push("rounding")
  }

  expected = pair.years().map(year => total_line("{year}", pair.entries(year), statuses))
  expect pair.report(:running)[2][2..] == expected + [total_line("All", all, statuses)]
}

test "every row of the totals adds up, whatever is passed over" (plan: Plan) {
  pair = plan.plain()
  for line in pair.report(:running)[2][2..] {
    parts = line.words().list()[1..].map(word => word.to_int() else panic("it's a whole amount"))
    expect parts[..parts.size - 1].sum() == parts[parts.size - 1]
  }
}

test "the marked triangle has the later figures, each with its own mark" (plan: Plan, kind: Basis) {
  pair = plan.plain()
  (earlier, later, tolerance) =
    (published(pair.was), published(pair.now), pair.rounding.tolerance())
  expected = later.rows.map(row => {
    year = row.accident_year
    cells = row.figures.map(figure => {
      amounts = payment(pair.now.book, year, figure.period.first, figure.period.last)
      mark = comparison.mark(figure, year, earlier.figures_of(year), earlier.as_of, kind, tolerance)
      sign = match mark {
        :same => ""
        :changed => "*"
        :rounding => "~"
        :new => "+"
        :unmatched => "?"
      }

      "{if kind == :running { amounts.total } else { amounts.paid }}{sign}"
    })

    "{year} {cells.join(" ")}"
  })

  drawn = pair.report(kind)[0]
  expect drawn[2..drawn.size - 1] == expected
}

test "a payment is marked as changed exactly when it's rewritten, and ~ when it's rounding" (
  plan: Plan,
) {
  pair = plan.plain()
  (earlier, later, tolerance) =
    (published(pair.was), published(pair.now), pair.rounding.tolerance())
  for row in later.rows {
    year = row.accident_year
    entries = pair.entries(year)
    for figure in row.figures {
      mark =
        comparison.mark(figure, year, earlier.figures_of(year), earlier.as_of, :yearly, tolerance)
      years = (figure.period.first, figure.period.last)
      status = entries.first_where(each => (each.first, each.last) == years)?.status else ""
      expect (mark == :changed, mark == :rounding) == (status == "rewritten", status == "rounding")
    }
  }
}
