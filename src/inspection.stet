// Says how a table was read, so that the user can check it.
import ./columns { Period }
import ./drawing
import ./edition { Edition }
import ./triangle { Triangle }

pub fn describe(source: Edition) -> Text {
  rows = source.triangle.rows
  years = Period { first: rows[0].accident_year, last: rows[rows.size - 1].accident_year }
  """
    Layout:          {source.layout.word} ({source.layout.meaning})
    Amounts:         {source.basis.title.lower_ascii()}
    Accident years:  {years}
    As of:           {source.triangle.as_of}
    Lumped:          {lumps(source.triangle)}
    Figures:         {rows.sum(row => row.figures.size)}

    """
}

fn lumps(source: Triangle) -> Text {
  across = source.columns
  oldest = source.rows[0].accident_year
  var names = List<Text>()
  for column in 0..across.count() {
    if across.last_year(column, oldest) is some(last)
        and last <= across.first_year(column, oldest) {
      continue
    }

    names.push(drawing.heading(across, column, oldest))
  }

  if names.is_empty() { return "nothing" }

  noun = if across.axis == :age { "ages" } else { "calendar years" }
  "{noun} {names.join(", ")}"
}
