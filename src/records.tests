import ./basis { Basis }
import ./drawing
import ./edition { Question }
import ./helpers/editions { expect_records }
import ./helpers/reading { read }
import ./models/books { Book, Style }

test "every arrangement gives the book's own figures" (book: Book, style: Style) {
  text = books.written(book, style)
  if books.is_ambiguous(book, style) {
    expect read(text) fails Question { topic: :layout, .. }
    return
  }

  expect_records(read(text).triangle, book, style)
}

test "a table survives being written one way and then the other" (
  book: Book,
  style: Style,
  via: Basis,
  is_csv: Bool,
) {
  if books.is_ambiguous(book, style) { return }

  original = read(books.written(book, style)).triangle
  converted = read(drawing.table(original, via, is_csv)).triangle
  restored =
    read(drawing.table(converted, if via == :yearly { :running } else { :yearly }, is_csv)).triangle
  expect restored.rows == original.rows
  expect restored.as_of == original.as_of
}

// Changes, adds or removes one byte.
test "a damaged table is read or refused, and never crashes" (
  book: Book,
  style: Style,
  position: u16,
  pick: u8,
  is_added: Bool,
) {
  var text = books.written(book, style)
  at = Int(position) % text.size
  new = [
    "",
    " ",
    ",",
    "\t",
    "\n",
    "\r",
    "\"",
    "|",
    "#",
    "-",
    "+",
    "0",
    "2",
    "x",
    "é",
    "\u{301}",
  ][pick % 16]
  damaged = "{text[..at]}{new}{text[if is_added { at } else { at + 1 }..]}"
  source = read(damaged).triangle catch _ { return }
  expect read(drawing.table(source, :yearly, is_csv: false)).triangle.rows == source.rows
}
