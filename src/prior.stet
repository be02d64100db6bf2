// Follows an earlier edition's old accident years into a later edition's Prior row.
import ./alignment { paid_in }
import ./amounts { Amount }
import ./columns { Period }
import ./triangle { Figure, Row, Triangle, end_by, follow_one_another, totals_match_payments }

// To compare the editions, the earlier one's Prior row would have to be taken apart.
pub data TakenApart { reason: Text }

// The later edition has one of the earlier Prior row's accident years outside a Prior row, or its
// own counts payments from before the earlier one's restart.
pub spec fn is_taken_apart(earlier: Triangle, later: Triangle) -> Bool {
  was = earlier.rows.first() else return false
  now = later.rows.first() else return false
  was.is_prior()
    and if now.is_prior() {
      now.accident_year < was.accident_year or (was.restarts() and now.start() < was.start())
    } else {
      now.accident_year <= was.accident_year
    }
}

pub fn require_whole(earlier: Triangle, later: Triangle) {
  claim fails == is_taken_apart(earlier, later)

  was = earlier.prior_row() else return
  now = later.rows.first() else return
  first_outside = now.accident_year + if now.is_prior() { 1 } else { 0 }
  if first_outside <= was.accident_year {
    fail TakenApart {
      reason: "the earlier edition's row {was.name()} can't be taken apart to match the later edition, which starts with {now.name()}",
    }
  }

  if now.is_prior() and was.restarts() and now.start() < was.start() {
    fail TakenApart {
      reason: "the earlier edition's row {was.name()} restarts at the end of {was.start() - 1}, so it lacks payments that the later edition's {now.name()} counts",
    }
  }
}

// The rows that a Prior row of this year holds.
spec fn held(rows: [Row], prior_year: Int) -> [Row] {
  rows.filter(row => row.accident_year <= prior_year)
}

// The earlier rows that the later Prior row holds, as one row. With no such row it's empty.
pub fn gather(earlier: Triangle, later: Triangle) -> List<Figure> {
  claim follow_one_another(result)
    and totals_match_payments(result)
    and end_by(result, earlier.as_of)
  claim if later.prior_year() is some(year) { add_up(held(earlier.rows, year), result) }

  year = later.prior_year() else return []
  add_rows(earlier.rows.filter(row => row.accident_year <= year), year)
}

// The figures have all that the rows paid, each payment in its own years. A figure ends in each of
// their years that no row lumps with the next, and in no other.
spec fn add_up(rows: [Row], figures: [Figure]) -> Bool {
  paid_in(figures) == rows.sum(row => paid_in(row.figures))
}

fn add_rows(rows: [Row], prior_year: Int) -> List<Figure> {
  start = rows.filter_map(row => row.figures.first()?.period.first).min() else return []
  end = rows.filter_map(row => row.figures.last()?.period.last).max() else return []

  var figures = List<Figure>()
  for last in start..end + 1 {
    total = total_by(rows, last) else continue
    first = if figures.last() is some(previous) { previous.period.last + 1 } else { start }
    paid = total.sub(alignment.total_of(figures, figures.size))
    figures.push(Figure {
      period: Period { first, last },
      paid,
      total,
      is_partial: lacks_a_row(rows, prior_year, last),
    })
  }

  figures
}

// Whether one of the Prior row's accident years may have payments in this year that the rows don't
// show. Its ages may stop short, or it may be newer than all of them.
fn lacks_a_row(rows: [Row], prior_year: Int, year: Int) -> Bool {
  rows.any(row => (row.figures.last()?.period.last else year) < year)
    or rows.all(row => row.accident_year < min(prior_year, year))
}

// All that the rows paid up to the end of a year. Returns none if one lumps that year with the
// next.
fn total_by(rows: [Row], year: Int) -> Amount? {
  var total = amounts.zero()
  for row in rows {
    started = row.figures.partition_point(figure => figure.period.first <= year)
    if started > 0 and row.figures[started - 1].period.last > year { return none }

    total = total.add(alignment.total_of(row.figures, started))
  }

  total
}
