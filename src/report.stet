// The comparison of two editions, for a person to read.
import ./alignment { Stretch, Sum }
import ./amounts { Amount, format }
import ./basis { Basis }
import ./comparison { AccidentYear, counterparts }
import ./drawing
import ./prior
import ./tolerance { Tolerance }
import ./triangle { Triangle }

pub fn write(
  earlier: Triangle,
  later: Triangle,
  years: [AccidentYear],
  shown: Basis,
  tolerance: Tolerance,
) -> Text {
  // Each mark is for one of the later figures, against the earlier edition's same accident years.
  claim before comparison.mark(figure, start, against, cutoff, kind, used) {
    cutoff == earlier.as_of and kind == shown and used == tolerance and any row in later.rows {
      row.figures.has(figure)
        and start == row.start()
        and against == counterparts(earlier, later, prior.gather(earlier, later), row.accident_year)
    }
  }

  [
    marked_triangle(earlier, later, shown, tolerance),
    history(years, tolerance),
    summary(years),
  ].join("\n")
}

fn marked_triangle(earlier: Triangle, later: Triangle, shown: Basis, tolerance: Tolerance) -> Text {
  gathered = prior.gather(earlier, later)
  var rows = drawing.cells(later, (row, figure) => {
    was = counterparts(earlier, later, gathered, row.accident_year)
    mark = comparison.mark(figure, row.start(), was, earlier.as_of, shown, tolerance)
    "{format(figure.amount(shown))}{mark.sign}"
  })

  for edit heading in rows[0][1..] { heading.add(" ") }  // to stand over the digits, not the marks
  if later.rows[0].restarts() { rows[1][1].add(" ") }

  title = "{shown.title} as of {later.as_of}, against the edition of {earlier.as_of}"
  "{title}\n{drawing.aligned(rows)}{key(tolerance)}\n"
}

fn key(tolerance: Tolerance) -> Text {
  rounding = if tolerance.is_exact() { "" } else { "   ~ changed by {tolerance} or less" }
  "* changed{rounding}   + new   ? no earlier figure for the same years"
}

// Lists every stretch of the past that the editions don't simply agree on, rounding aside.
fn history(years: [AccidentYear], tolerance: Tolerance) -> Text {
  var rows: List<List<Text>> = [
    ["Accident year", "Paid in", "Earlier", "Later", "Change", "Status"],
  ]
  for year in years {
    for stretch in year.stretches {
      if stretch.status is :unchanged | :rounding | :new { continue }

      rows.push([
        year.name(),
        "{stretch.period}",
        paid(stretch.earlier),
        paid(stretch.later),
        signed(comparison.change(stretch)),
        stretch.status.name,
      ])
    }
  }

  if rows.size == 1 {
    margin = if tolerance.is_exact() { "" } else { " by more than {tolerance}" }
    return "No earlier payment changed{margin}.\n"
  }

  "Earlier payments that differ\n{drawing.aligned(rows)}"
}

fn paid(sum: Sum?) -> Text { sum.map(known => format(known.paid)) else "" }

fn signed(amount: Amount) -> Text {
  if amount.sign() > 0 { "+{format(amount)}" } else { format(amount) }
}

// The rarer kinds of movement get a column only if they occur, and rounding only if a row wouldn't
// add up without it.
data RareColumns { unseparated: Bool, added_or_dropped: Bool, rounding: Bool }

fn summary(years: [AccidentYear]) -> Text {
  all = years.flat_map(each => copy each.stretches)
  rare = RareColumns {
    unseparated: all.any(stretch => stretch.status == :unseparated),
    added_or_dropped: all.any(stretch => stretch.status is :added | :dropped),
    rounding: all.any(stretch => stretch.status == :rounding)
      and years.any(each => not comparison.movement(each.stretches).rounding.is_zero()),
  }

  var headings: List<Text> = ["Accident year", "Earlier", "Rewritten", "New payments"]
  if rare.unseparated { headings.push("Unseparated") }
  if rare.added_or_dropped { headings.push("Added or dropped") }
  if rare.rounding { headings.push("Rounding") }
  headings.push("Later")

  rows = [headings]
    + years.map(each => summary_row(each.name(), each.stretches, rare))
    + [summary_row("All", all, rare)]
  "Total paid\n{drawing.aligned(rows)}"
}

// An edition that has no figures for the year gets a blank, and not a zero.
fn summary_row(label: Str, stretches: [Stretch], rare: RareColumns) -> List<Text> {
  moved = comparison.movement(stretches)
  earlier = if stretches.any(each => each.earlier is not none) { format(moved.earlier) } else { "" }
  later = if stretches.any(each => each.later is not none) { format(moved.later) } else { "" }

  var row: List<Text> = [label, earlier, signed(moved.rewritten), signed(moved.new_payments)]
  if rare.unseparated { row.push(signed(moved.unseparated)) }
  if rare.added_or_dropped { row.push(signed(moved.added_or_dropped)) }
  if rare.rounding { row.push(signed(moved.rounding)) }
  row.push(later)
  row
}
