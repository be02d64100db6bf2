import ./drawing
import ./helpers/reading { read, totals }
import ./models/books { Book, Style }

test "future rows and columns may be listed" {
  expect totals(
    read(each(",1,2,3\n2021,5,7\n2022,6\n2023", ",2021,2022,2023\n2021,5,7\n2022,,6\n2023"))
  ) == "2021:5 2022:7/2022:6/"
}

test "a first edition has one figure" { expect totals(read("AY,1\n2021,5")) == "2021:5" }

test "calendar years that start late give totals, but not all payments" {
  late = ",2021,2022\n2020,4,9\n2021,5,7\n2022,,6"
  expect totals(read(late)) == "2020-2021:4 2022:9/2021:5 2022:7/2022:6"
  expect read(late, Choices { amounts: :yearly }) fails BadTable { .. }
  expect totals(read(",2021 & prior,2022\n2020,4,9\n2021,5,7\n2022,,6", Choices {
    amounts: :yearly,
  })) == "2020-2021:4 2022:13/2021:5 2022:12/2022:6"
}

// Changes, adds or removes one byte.
test "a damaged table is read or refused, and never crashes" (
  book: Book,
  style: Style,
  position: u16,
  pick: u8,
  is_added: Bool,
) {
  var text = books.written(book, style)
  at = Int(position) % text.size
  new = [
    "",
    " ",
    ",",
    "\t",
    "\n",
    "\r",
    "\"",
    "|",
    "#",
    "-",
    "+",
    "0",
    "2",
    "x",
    "é",
    "\u{301}",
  ][pick % 16]
  damaged = "{text[..at]}{new}{text[if is_added { at } else { at + 1 }..]}"
  source = read(damaged).triangle catch _ { return }
  expect read(drawing.table(source, :yearly, is_csv: false)).triangle.rows == source.rows
}
