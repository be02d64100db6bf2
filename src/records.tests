import ./bad_table { BadTable }
import ./basis { Basis }
import ./drawing
import ./edition { Question }
import ./helpers/editions { expect_records, outcome, read_answering, records_of }
import ./helpers/reading { read }
import ./models/books {
  Book, Omissions, Style, has_lone_heading, has_side_headings, has_top_headings, writable,
}
import ./models/printings { Printing, Prior }

test "every arrangement gives the book's own figures" (book: Book, style: Style) {
  text = books.written(book, style)
  if books.is_ambiguous(book, style) {
    expect read(text) fails Question { topic: :layout, .. }
    return
  }

  expect_records(read(text).triangle, book, style)
}

test "whatever a table leaves out is worked out rightly or asked for" (
  book: Book,
  any_style: Style,
  omitted: Omissions,
) {
  style = writable(any_style, omitted)
  text = books.written(book, style, omitted)
  if has_lone_heading(book, style, omitted) {
    expect read(text) fails
    return
  }

  source = read_answering(text, book, style, omitted)
  expect source.as_of == book.as_of()
  expect_records(source, book, style)
}

test "a heading for the future, with or without a corner, changes no record" (
  book: Book,
  any_style: Style,
  any_omitted: Omissions,
  has_corner: Bool,
) {
  // The headings count upward in ones, so that there's a next one.
  omitted = Omissions { ..any_omitted, ages: false }
  style = Style {
    ..writable(any_style, omitted),
    lumped_columns: 0,
    paired_column: none,
    is_mirrored: false,
    is_newest_first: false,
    notation: :accounting,
  }

  if book.extra_accident_years == 0 or not has_top_headings(style, omitted) { return }
  if style.is_transposed and book.runs_off { return }  // The next accident year isn't the future.

  var rows = books.table_of(book, style, omitted)
  step = if style.across == :months and not style.is_transposed { 12 } else { 1 }
  last = rows[0][rows[0].size - 1].to_int() else panic("it's a plain number")
  rows[0].push("{last + step}")
  if has_side_headings(style, omitted) and not has_corner {
    rows[0].remove(0)

    // Among spaces, that puts every figure under the next heading, until the line is indented.
    if style.separator == :padding {
      expect outcome(books.laid_out(rows, style), book, style, omitted).contains("commas")
      rows[0].insert(0, "")
    }
  }

  source = read_answering(books.laid_out(rows, style), book, style, omitted)
  expect_records(source, book, style)
}

test "a row that lacks its heading is refused" (book: Book, style: Style, pick: u8) {
  var rows = books.table_of(book, style, Omissions {})
  at = 1 + Int(pick) % (rows.size - 1)
  rows[at][0] = style.blank.text
  expect read(books.laid_out(rows, style)) fails BadTable { .. }
}

test "a table survives being written one way and then the other" (
  book: Book,
  style: Style,
  via: Basis,
  is_csv: Bool,
) {
  if books.is_ambiguous(book, style) { return }

  original = read(books.written(book, style)).triangle
  converted = read(drawing.table(original, via, is_csv)).triangle
  restored =
    read(drawing.table(converted, if via == :yearly { :running } else { :yearly }, is_csv)).triangle
  expect restored.rows == original.rows
  expect restored.as_of == original.as_of
}

// Changes, adds or removes one byte.
test "a damaged table is read or refused, and never crashes" (
  book: Book,
  style: Style,
  position: u16,
  pick: u8,
  is_added: Bool,
) {
  var text = books.written(book, style)
  at = Int(position) % text.size
  new = [
    "",
    " ",
    ",",
    "\t",
    "\n",
    "\r",
    "\"",
    "|",
    "#",
    "-",
    "+",
    "0",
    "2",
    "x",
    "é",
    "\u{301}",
  ][pick % 16]
  damaged = "{text[..at]}{new}{text[if is_added { at } else { at + 1 }..]}"
  source = read(damaged).triangle catch _ { return }
  expect read(drawing.table(source, :yearly, is_csv: false)).triangle.rows == source.rows
}

test "every arrangement with a Prior row gives the book's own figures" (
  book: Book,
  style: Style,
  prior: Prior,
) {
  printing = Printing { book, style, prior }
  if printing.prior_year() is none { return }

  expected = printing.lines().flat_map(line => line.spans.map(((from, to)) => {
    "{line.place(from, to)},{line.paid(book, from, to)},{line.total(book, to)}"
  }))

  expect records_of(read(printing.text()).triangle) == expected
}

test "a Prior row survives being written one way and then the other" (
  book: Book,
  style: Style,
  prior: Prior,
  via: Basis,
  is_csv: Bool,
) {
  printing = Printing { book, style, prior }
  if printing.prior_year() is none { return }

  original = read(printing.text()).triangle
  converted = read(drawing.table(original, via, is_csv)).triangle
  restored =
    read(drawing.table(converted, if via == :yearly { :running } else { :yearly }, is_csv)).triangle
  expect restored.rows == original.rows
  expect restored.as_of == original.as_of
}
