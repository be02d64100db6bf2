// The comparison of two editions, for a person to read.
import ./alignment { Status, Stretch, Sum }
import ./amounts { Amount, format }
import ./basis { Basis }
import ./comparison { AccidentYear, Movement, counterparts }
import ./drawing
import ./prior
import ./tolerance { Tolerance }
import ./triangle { Triangle }

pub fn write(
  earlier: Triangle,
  later: Triangle,
  years: [AccidentYear],
  shown: Basis,
  tolerance: Tolerance,
) -> Text {
  // Each mark is for one of the later figures, against the earlier edition's same accident years.
  claim before comparison.mark(figure, start, against, cutoff, kind, used) {
    cutoff == earlier.as_of and kind == shown and used == tolerance and any row in later.rows {
      row.figures.has(figure)
        and start == row.start()
        and against == counterparts(earlier, later, prior.gather(earlier, later), row.accident_year)
    }
  }

  [
    marked_triangle(earlier, later, shown, tolerance),
    history(years, tolerance),
    summary(years),
  ].join("\n")
}

fn marked_triangle(earlier: Triangle, later: Triangle, shown: Basis, tolerance: Tolerance) -> Text {
  gathered = prior.gather(earlier, later)
  var rows = drawing.cells(later, (row, figure) => {
    was = counterparts(earlier, later, gathered, row.accident_year)
    mark = comparison.mark(figure, row.start(), was, earlier.as_of, shown, tolerance)
    "{format(figure.amount(shown))}{mark.sign}"
  })

  // Each figure ends in its mark. The headings have none, and nor has a restart's 000, which is the
  // oldest row's first cell. A space in the mark's place keeps them in line with the digits.
  for edit heading in rows[0][1..] { heading.add(" ") }
  if later.rows[0].restarts() { rows[1][1].add(" ") }

  title = "{shown.title} as of {later.as_of}, against the edition of {earlier.as_of}"
  "{title}\n{drawing.aligned(rows)}{key(tolerance)}\n"
}

fn key(tolerance: Tolerance) -> Text {
  rounding = if tolerance.is_exact() { "" } else { "   ~ changed by {tolerance} or less" }
  "* changed{rounding}   + new   ? no earlier figure for the same years"
}

// Lists every stretch of the past that the editions don't simply agree on, rounding aside.
fn history(years: [AccidentYear], tolerance: Tolerance) -> Text {
  var rows: List<List<Text>> = [
    ["Accident year", "Paid in", "Earlier", "Later", "Change", "Status"],
  ]
  for year in years {
    for stretch in year.stretches {
      if stretch.status is :unchanged | :rounding | :new { continue }

      rows.push([
        year.name(),
        "{stretch.period}",
        paid(stretch.earlier),
        paid(stretch.later),
        signed(comparison.change(stretch)),
        stretch.status.name,
      ])
    }
  }

  if rows.size == 1 {
    margin = if tolerance.is_exact() { "" } else { " by more than {tolerance}" }
    return "No earlier payment changed{margin}.\n"
  }

  "Earlier payments that differ\n{drawing.aligned(rows)}"
}

fn paid(sum: Sum?) -> Text { sum.map(known => format(known.paid)) else "" }

fn signed(amount: Amount) -> Text {
  if amount.sign() > 0 { "+{format(amount)}" } else { format(amount) }
}

// The columns of "Total paid" that lead from the earlier total to the later, in their order.
table Part         | heading: Str {
  rewritten        | "Rewritten"
  new_payments     | "New payments"
  unseparated      | "Unseparated"
  added_or_dropped | "Added or dropped"
  rounding         | "Rounding"
}

fn Part.amount(self, moved: Movement) -> Amount {
  match self {
    :rewritten => moved.rewritten
    :new_payments => moved.new_payments
    :unseparated => moved.unseparated
    :added_or_dropped => moved.added_or_dropped
    :rounding => moved.rounding
  }
}

// The rarer parts get a column only if they occur, and rounding only if a row wouldn't add up
// without it.
fn Part.is_shown(self, years: [AccidentYear]) -> Bool {
  match self {
    :rewritten | :new_payments => true
    :unseparated => occurs(:unseparated, years)
    :added_or_dropped => occurs(:added, years) or occurs(:dropped, years)
    :rounding => occurs(:rounding, years)
      and years.any(each => not comparison.movement(each.stretches).rounding.is_zero())
  }
}

fn occurs(status: Status, years: [AccidentYear]) -> Bool {
  years.any(year => year.stretches.any(stretch => stretch.status == status))
}

fn summary(years: [AccidentYear]) -> Text {
  parts = Part.all.filter(each => each.is_shown(years))
  headings: List<Text> =
    ["Accident year", "Earlier"] + parts.map(each => copy each.heading) + ["Later"]
  rows = [headings]
    + years.map(each => summary_row(each.name(), each.stretches, parts))
    + [summary_row("All", years.flat_map(each => copy each.stretches), parts)]
  "Total paid\n{drawing.aligned(rows)}"
}

// An edition that has no figures for the year gets a blank, and not a zero.
fn summary_row(label: Str, stretches: [Stretch], parts: [Part]) -> List<Text> {
  moved = comparison.movement(stretches)
  earlier = if stretches.any(each => each.earlier is not none) { format(moved.earlier) } else { "" }
  later = if stretches.any(each => each.later is not none) { format(moved.later) } else { "" }
  [Text(label), earlier] + parts.map(each => signed(each.amount(moved))) + [later]
}
