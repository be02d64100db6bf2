// Says how a table was read, so that the user can check it.
import ./columns { Period }
import ./drawing
import ./edition { Edition }
import ./triangle { Row, Triangle }

pub fn describe(source: Edition) -> Text {
  rows = source.triangle.rows
  """
    Layout:          {source.layout.word} ({source.layout.meaning})
    Amounts:         {source.basis.title.lower_ascii()}
    Accident years:  {accident_years(rows)}{restart(rows[0])}
    As of:           {source.triangle.as_of}
    Lumped:          {lumps(source.triangle)}
    Figures:         {rows.sum(row => row.figures.size)}

    """
}

fn accident_years(rows: [Row]) -> Text {
  match rows {
    [only] => only.name()
    [oldest, ..] if oldest.is_prior() => "{oldest.name()}, {accident_years(rows[1..])}"
    else => "{Period { first: rows[0].accident_year, last: rows[rows.size - 1].accident_year }}"
  }
}

fn restart(oldest: Row) -> Text {
  if not oldest.restarts() { return "" }

  "\nRestart:         {oldest.name()} restarts from 000 at the end of {oldest.start() - 1}"
}

fn lumps(source: Triangle) -> Text {
  across = source.columns
  oldest = source.start()
  var names = List<Text>()
  for column in 0..across.count() {
    if across.last_year(column, oldest) is some(last)
        and last <= across.first_year(column, oldest) {
      continue
    }

    names.push(drawing.heading(across, column, oldest))
  }

  if names.is_empty() { return "nothing" }

  noun = if across.axis == :age { "ages" } else { "calendar years" }
  "{noun} {names.join(", ")}"
}
