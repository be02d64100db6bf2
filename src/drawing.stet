// Writes a triangle as a table, with the accident years down its side.
import unicode
import ./amounts
import ./basis { Basis }
import ./columns { Columns, and_prior }
import ./triangle { Figure, Row, Triangle }

// The title is a comment, and tells a later reading all that the cells don't.
pub fn table(source: Triangle, shown: Basis, is_csv: Bool) -> Text {
  rows = cells(source, (_, figure) => amounts.format(figure.amount(shown)))
  body = if is_csv { rows.map(row => row.join(",") + "\n").join("") } else { aligned(rows) }
  "# {shown.title} as of {source.as_of}\n{body}"
}

// Returns the headings and then each row. `show` is only asked about figures: the rest stay blank,
// but for a restart.
pub fn cells(source: Triangle, show: fn(Row, Figure) -> Text) -> List<List<Text>> {
  across = columns_to_draw(source)
  var rows: List<List<Text>> = [heading_row(across, source.start())]
  for row in source.rows {
    var line: List<Text> = [row.name()], next = 0
    for column in 0..across.count() {
      if across.period(column, row.start(), source.as_of) is none {
        line.push(if column == 0 and row.restarts() { "000" } else { "" })
      } else {
        line.push(show(row, row.figures[next]))
        next += 1
      }
    }

    rows.push(line)
  }

  rows
}

// Lines up the first column on the left, and the others on the right.
pub fn aligned(rows: [List<Text>]) -> Text {
  alignments = List.filled_by(rows[0].size, i => if i == 0 { unicode.Align.left } else { :right })
  unicode.format_table(rows, alignments).lines().map(line => "{line.trim_end()}\n").join("")
}

// Calendar years are redrawn as ages, unless a Prior row, a lump or a missing year prevents it.
fn columns_to_draw(source: Triangle) -> Columns {
  if source.prior_row() is not none { return source.columns }

  has_every_year =
    source.rows.all(row => row.figures.size == max(source.as_of - row.accident_year + 1, 0))
  if source.columns.axis == :calendar and has_every_year {
    return columns.single_ages(source.rows[0].figures.size)
  }

  source.columns
}

fn heading_row(across: Columns, oldest_year: Int) -> List<Text> {
  corner = match across.axis {
    :age => "Accident year\\Age"
    :calendar => "Accident year\\Calendar year"
  }

  [corner] + List.filled_by(across.count(), column => heading(across, column, oldest_year))
}

pub fn heading(across: Columns, column: Int, oldest_year: Int) -> Text {
  if across.axis == :calendar and column == 0 {
    end = across.ends[0]
    return if end > oldest_year { and_prior(end) } else { "{end}" }
  }

  first = if column == 0 { 1 } else { across.ends[column - 1] + 1 }
  last = across.ends.get(column) else return "{first}+"
  if first == last { "{first}" } else { "{first}-{last}" }
}
