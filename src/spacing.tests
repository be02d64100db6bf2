// Spaced tables, set in every way, against the same cells between commas.
import ./books { Book, Few, Omissions, Style }
import ./edition { Choices, Question, Year }
import ./grid { BadTable }
import ./records

type Edge = left | middle | right
type Corner = apart | empty | one_space_off

data Setting {
  corner: Corner,
  side: Edge,
  top: Edge,
  figures: Edge,
  padding: Few,  // how much wider a column is than any cell needs
  side_padding: Few,
  gutter: Few,  // how many more spaces than one are between columns
}

fn set(cell: Str, width: Int, edge: Edge) -> Text {
  match edge {
    :left => cell.pad_end(width)
    :middle => cell.pad_start((width + cell.size) / 2).pad_end(width)
    :right => cell.pad_start(width)
  }
}

fn spaced(rows: [List<Text>], setting: Setting) -> Text {
  width = (rows.flat_map(row => row[1..].map(cell => cell.size)).max() else 0) + 2 * setting.padding
  side = (rows.map(row => row[0].size).max() else 0) + 2 * setting.side_padding
  var lines = List<Text>()
  for i, row in rows {
    label = if i == 0 and setting.corner != :apart { "" } else { row[0][..] }
    cells =
      row[1..].map(cell => set(cell, width, if i == 0 { setting.top } else { setting.figures }))
    lines.push(([set(label, side, setting.side)] + cells).join(" ".repeat(1 + setting.gutter)))
  }

  if setting.corner == :one_space_off {
    lines[0] = "{rows[0][0]} {lines[0].trim_start()}".pad_start(lines[0].size)
  }

  lines.join("\n")
}

// The records, or the start of the question or refusal.
fn outcome(text: Str, book: Book) -> Text {
  choices = Choices { amounts: :yearly, as_of: Year(book.as_of()) }
  records.of_triangle(edition.parse(text, choices).triangle) catch e {
    match e {
      BadTable(bad) => if bad.reason.contains("commas") { "unclear" } else { "refused" }
      Question(question) => question.text
    }
  }
}

// Adds a heading for the next age or year, with nothing under it.
fn add_future_column(edit rows: List<List<Text>>, style: Style) {
  is_backward = if style.is_transposed { style.is_newest_first } else { style.is_mirrored }
  last = rows[0][if is_backward { 1 } else { rows[0].size - 1 }].to_int() else return
  step = if style.across == :months and not style.is_transposed { 12 } else { 1 }
  for i, edit row in rows {
    row.insert(if is_backward { 1 } else { row.size }, if i == 0 { "{last + step}" } else { "" })
  }
}

test "however a table is spaced, and whichever column is empty, it's read as with commas" (
  any_book: Book,
  any_style: Style,
  setting: Setting,
  has_future: Bool,
  emptied: Few?,
  has_even_figures: Bool,
) {
  // Figures of one width don't show which edge they're set to.
  var book = any_book
  for edit row in book.payments {
    for edit paid in row {
      paid = if has_even_figures { 100 + paid.floor_mod(900) } else { paid }
    }
  }

  style = Style { ..any_style, is_running: false, separator: :comma }
  var rows = books.table_of(book, style, Omissions {})
  rows[0][0] = "AY"
  if has_future { add_future_column(edit rows, style) }
  if emptied is some(column) and column + 1 < rows[0].size {
    for edit row in rows[1..] { row[column + 1] = "" }
  }

  // With no corner, one plain number can't be told from a figure.
  if rows[0].size == 2 and setting.corner != :apart { return }

  // Other settings may leave a figure between two headings, with room for it to belong to either.
  is_clear = setting.top == setting.figures
    or (setting.top == :left and setting.figures == :right and setting.side_padding == 0)
  text = spaced(rows, setting)
  read = outcome(text, book)
  if is_clear or read != "unclear" {
    expect (text, read) == (text, outcome(books.laid_out(rows, style), book))
  }
}
