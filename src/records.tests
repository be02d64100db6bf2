import ./basis { Basis }
import ./books { Book, Style }
import ./drawing
import ./edition { Choices, Question }

fn expected_records(book: Book, style: Style) -> List<Text> {
  var lines = List<Text>()
  for year in books.first_year..=book.last_accident_year() {
    for (from, to) in books.spans(book, style, year).filter_map(span => span) {
      figures = "{book.paid(year, from, to)},{book.paid(year, year, to)}"
      lines.push("{year},{from - year + 1},{to - year + 1},{from},{to},{figures}")
    }
  }

  lines
}

fn read(text: Str) -> Triangle { edition.parse(text, Choices {}).triangle }

test "every arrangement gives the book's own figures" (book: Book, style: Style) {
  text = books.written(book, style)
  if books.is_ambiguous(book, style) {
    expect read(text) fails Question { topic: :layout, .. }
    return
  }

  expect of_triangle(read(text)).lines()[1..].map(line => copy line)
    == expected_records(book, style)
}

test "a table survives being written one way and then the other" (
  book: Book,
  style: Style,
  via: Basis,
  is_csv: Bool,
) {
  if books.is_ambiguous(book, style) { return }

  original = read(books.written(book, style))
  converted = read(drawing.table(original, via, is_csv))
  restored = read(drawing.table(converted, if via == :yearly { :running } else { :yearly }, is_csv))
  expect restored.rows == original.rows
  expect restored.as_of == original.as_of
}

// Changes, adds or removes one byte.
test "a damaged table is read or refused, and never crashes" (
  book: Book,
  style: Style,
  position: u16,
  pick: u8,
  is_added: Bool,
) {
  var text = books.written(book, style)
  at = Int(position) % text.size
  new = [
    "",
    " ",
    ",",
    "\t",
    "\n",
    "\r",
    "\"",
    "|",
    "#",
    "-",
    "+",
    "0",
    "2",
    "x",
    "é",
    "\u{301}",
  ][pick % 16]
  damaged = "{text[..at]}{new}{text[if is_added { at } else { at + 1 }..]}"
  source = read(damaged) catch _ { return }
  expect read(drawing.table(source, :yearly, is_csv: false)).rows == source.rows
}
