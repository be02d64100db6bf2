// Follows an earlier edition's old accident years into a later edition's Prior row.
import ./alignment { lump_with_next, paid_by, paid_in }
import ./amounts { Amount }
import ./columns { Period }
import ./triangle { Figure, Row, Triangle, end_by, follow_one_another, totals_match_payments }

// To compare the editions, the earlier one's Prior row would have to be taken apart.
pub data TakenApart { reason: Text }

// The later edition has one of the earlier Prior row's accident years outside a Prior row, or its
// own counts payments from before the earlier one's restart.
pub spec fn is_taken_apart(earlier: Triangle, later: Triangle) -> Bool {
  was = earlier.rows.first() else return false
  now = later.rows.first() else return false
  was.is_prior()
    and if now.is_prior() {
      now.accident_year < was.accident_year or (was.restarts() and now.start() < was.start())
    } else {
      now.accident_year <= was.accident_year
    }
}

pub fn require_whole(earlier: Triangle, later: Triangle) {
  claim fails == is_taken_apart(earlier, later)

  was = earlier.prior_row() else return
  now = later.rows.first() else return
  first_outside = now.accident_year + if now.is_prior() { 1 } else { 0 }
  if first_outside <= was.accident_year {
    fail TakenApart {
      reason: "the earlier edition's row {was.name()} can't be taken apart to match the later edition, which starts with {now.name()}",
    }
  }

  if now.is_prior() and was.restarts() and now.start() < was.start() {
    fail TakenApart {
      reason: "the earlier edition's row {was.name()} restarts at the end of {was.start() - 1}, so it lacks payments that the later edition's {now.name()} counts",
    }
  }
}

// The earlier rows that the later Prior row holds, as one row. With no such row it's empty.
pub fn gather(earlier: Triangle, later: Triangle) -> List<Figure> {
  claim follow_one_another(result)
    and totals_match_payments(result)
    and end_by(result, earlier.as_of)
  claim if later.prior_year() is some(year) {
    add_up(result, earlier.rows.filter(row => row.accident_year <= year), year)
  }

  year = later.prior_year() else return []
  add_rows(earlier.rows.filter(row => row.accident_year <= year), year)
}

// The figures have all that the rows paid, in just the rows' years.
spec fn add_up(figures: [Figure], rows: [Row], prior_year: Int) -> Bool {
  spans_rows = match (figures.first(), figures.last()) {
    (some(first), some(last)) =>
      starts_with(rows, first.period.first) and ends_with(rows, last.period.last)
    else => every row in rows { row.figures.size == 0 }
  }

  spans_rows
    and paid_in(figures) == rows.sum(row => paid_in(row.figures))
    and every figure in figures { adds_up(figure, rows, prior_year) }
}

spec fn starts_with(rows: [Row], year: Int) -> Bool {
  (any row in rows { row.figures.first()?.period.first == year })
    and every row in rows { (row.figures.first()?.period.first else year) >= year }
}

spec fn ends_with(rows: [Row], year: Int) -> Bool {
  (any row in rows { row.figures.last()?.period.last == year })
    and every row in rows { (row.figures.last()?.period.last else year) <= year }
}

// The figure lumps just the years that some row does, and has the sum of the rows' running totals.
spec fn adds_up(figure: Figure, rows: [Row], prior_year: Int) -> Bool {
  last = figure.period.last
  figure.total.value() == rows.sum(row => paid_by(row.figures, last))
    and figure.is_partial == not show_every_payment(rows, prior_year, last)
    and not any_lumps_with_next(rows, last)
    and every year in figure.period.first..last { any_lumps_with_next(rows, year) }
}

spec fn any_lumps_with_next(rows: [Row], year: Int) -> Bool {
  any row in rows { lump_with_next(row.figures, year) }
}

// The rows go up to the newest accident year that could have been paid for, and none stops too
// soon.
spec fn show_every_payment(rows: [Row], prior_year: Int, year: Int) -> Bool {
  (any row in rows { row.accident_year >= prior_year or row.accident_year >= year })
    and every row in rows {
      if row.figures.last() is some(last) { last.period.last >= year }
    }
}

spec fn are_sound(rows: [Row]) -> Bool {
  every row in rows {
    follow_one_another(row.figures) and totals_match_payments(row.figures)
  }
}

fn add_rows(rows: [Row], prior_year: Int) -> List<Figure> {
  proved require are_sound(rows)
  claim follow_one_another(result) and totals_match_payments(result)
  claim add_up(result, rows, prior_year)

  start = rows.filter_map(row => row.figures.first()?.period.first).min() else return []
  end = rows.filter_map(row => row.figures.last()?.period.last).max() else return []

  prove starts_with(rows, start) and ends_with(rows, end) and start <= end by {
    every_row_is_in_order(rows)
  }

  proof nothing_is_paid_after_the_end(rows, end)
  prove not any_lumps_with_next(rows, end)

  var figures = List<Figure>(), first = start
  for last in start..end + 1 {
    invariant every figure in figures { adds_up(figure, rows, prior_year) }
    invariant every year in first..last { any_lumps_with_next(rows, year) }
    invariant first <= last
    invariant if figures.last() is some(previous) {
      first == previous.period.last + 1 and figures[0].period.first == start
    } else {
      first == start
    }

    total = total_by(rows, last) else continue
    figures.push(Figure {
      period: Period { first, last },
      paid: total.sub(alignment.total_of(figures, figures.size)),
      total,
      is_partial: lacks_a_row(rows, prior_year, last),
    })

    first = last + 1
  }

  proof alignment.totals_are_sums(figures, figures.size)
  figures
}

// Whether one of the Prior row's accident years may have payments in this year that the rows don't
// show. Its ages may stop short, or it may be newer than all of them.
fn lacks_a_row(rows: [Row], prior_year: Int, year: Int) -> Bool {
  rows.any(row => (row.figures.last()?.period.last else year) < year)
    or rows.all(row => row.accident_year < min(prior_year, year))
}

// All that the rows paid up to the end of a year. Returns none if one lumps that year with the
// next.
fn total_by(rows: [Row], year: Int) -> Amount? {
  proved require are_sound(rows)
  claim (result is none) == any_lumps_with_next(rows, year)
  claim if result is some(sum) { sum.value() == rows.sum(row => paid_by(row.figures, year)) }

  var total = amounts.zero()
  for row in rows { total = total.add(try alignment.total_by(row.figures, year)) }

  total
}

proof fn every_row_is_in_order(rows: [Row]) {
  require are_sound(rows)

  claim every row in rows {
    every figure in row.figures { row.figures[0].period.first <= figure.period.first }
  }
}

proof fn nothing_is_paid_after_the_end(rows: [Row], end: Int) {
  require are_sound(rows), ends_with(rows, end)

  claim every row in rows { end_by(row.figures, end) }
  claim rows.sum(row => paid_by(row.figures, end)) == rows.sum(row => paid_in(row.figures))
}
