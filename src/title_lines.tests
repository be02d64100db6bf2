// Which lines above a table are titles, and which have to start with # to be one.
import server/scenarios { run_command }
import ./grid
import ./helpers/command { expect_output, expect_refusal, expect_stop, with_tool }
import ./helpers/editions { expect_records, outcome, read_answering }
import ./helpers/reading { cells_of, figures, read, sheet_of, totals, why_refused }
import ./helpers/samples { bare_options, paid_2023, records_2023, rising }
import ./models/books {
  Book, Omissions, Separator, Style, has_lone_heading, has_side_headings, has_top_headings,
  writable,
}

const other_titles: List<Text> = [
  "Motor",
  "Motor, gross",
  "Motor 2016",
  "Motor, 2015",
  "Motor 2015 to 2016",
  "Motor 2016 gross",
  "Paid as at YEAR",
  "Paid ever since 2015",
  "Paid after 12 months",
  "Table 1",
  "2015 year-end review",
  "12 months of claims",
  "Paid claims, class 7",
  "Printed on 31 March 2025",
  "Printed March 31, 2025",
]

type Stars = one | two | spaced | leading

// The star stands for the amount.
table Currency | pattern: Str {
  left_out     | "*"
  dollars      | "$*"
  set_apart    | "$ *"
  pounds       | "£*"
  euros        | "* €"
  with_country | "US$*"
}

fn is_told_to_start_with_hash(said: Str, line_number: Int) -> Bool {
  said.starts_with("line {line_number}") and said.ends_with("start it with #)")
}

test "a title in a few cells may stand above a wider table with no headings" {
  title = each("Motor,Cumulative", "Motor, gross, cumulative")
  expect grid.parse("{title}\n2021,5,6,7\n2022,5,6\n2023,5").titles == [title]
}

test "a title above spaced figures may hold a date" {
  found =
    grid.parse("Paid claims, as of 31 December 2023\nAY  1  2  3\n21  5  6  7\n22  5  6\n23  5")
  expect found.titles == ["Paid claims, as of 31 December 2023"]
}

test "a dated title may stand above a blank corner" {
  title = "Paid claims, as of 31 December 2023"
  table = each(",1,2,3\n2021,5,6,7", "      1  2  3\n2021  5  6  7")
  expect grid.parse("{title}\n{table}").titles == [title]
}

test "a dated title above two columns isn't taken for their headings" {
  found = grid.parse("Paid claims as of 2016\n1  37\n2  74")
  expect found.titles == ["Paid claims as of 2016"]
  expect found.lines.size == 2
}

test "a line that may be a title or one heading is refused" {
  text = each(
    "Motor 2016\n2015  37\n2016  74",
    "Paid as at 2016\n2015 37\n2016 74",
    "Motor, 2016\n2015,37\n2016,74",
    "Table 1\n5  7\n6",
  )
  expect grid.parse(text) fails BadTable {
    reason: "line 1 may be a title or part of the table (if it's a title, start it with #)",
  }
}

test "a corner that's named or set apart may have one heading" {
  expect grid.parse(
    each(
      "Origin 1\n2015 37",
      "AY, 1\n2015, 37",
      "Origin\\Age 1\n2015 37",
      "Motor  2015\n2015  37",
      "Motor,2015\n2015,37",
    )
  ).titles.is_empty()
}

test "a title that starts with a year is told to start with #" with scenarios {
  table = paid_2023.replace("Cumulative paid claims", "2023 year-end review: cumulative paid")
  expect_stop(
    table,
    1,
    "line 1 may be a title or part of the table (if it's a title, start it with #)",
  )
  expect_output("# {table}", "records -", records_2023)
}

test "a title that starts with a year is refused above single spaces too" with scenarios {
  table = "2023 year-end review: cumulative paid\n{rising.replace(",", " ")}"
  expect_stop(table, 1, "line 1 may be a title")
}

test "a title changes no record, though it may have to start with #" (
  book: Book,
  any_style: Style,
  any_omitted: Omissions,
  pick: u8,
) {
  omitted = Omissions { ..any_omitted, title: true }
  style = writable(any_style, omitted)
  if has_lone_heading(book, style, omitted) { return }

  title = other_titles[Int(pick) % other_titles.size].replace("YEAR", "{book.as_of()}")
  text = "{title}\n{books.written(book, style, omitted)}"
  source = read_answering(text, book, style, omitted) catch BadTable(bad) {
    expect is_told_to_start_with_hash(bad.reason, 1)
    read_answering("# {text}", book, style, omitted)
  }

  expect_records(source, book, style)
}

test "headings that can't be read aren't taken for a title" {
  expect cells_of("AY,Q1,Q2\n2021,5,7\n2022,6") == "AY,Q1,Q2/2021,5,7/2022,6"
}

test "headings in words, or a row with a footnote's mark, aren't taken for a title" {
  text = each(
    "AY,First,Later\n2020,4,9\n2021,5,7\n2022,6",
    ",First,Later\n2020,4,9\n2021,5,7\n2022,6",
    "AY    Latest\n2021     175\n2022     160",
    "2023*,120\n2022,110,160\n2021,100,150,175",
    "2023* 120\n2022 110 160\n2021 100 150 175",
  )
  expect grid.parse(text) fails BadTable {
    reason: "line 1 may be a title or part of the table (if it's a title, start it with #)",
  }
}

test "a first line that can't be read is refused, and never skipped" (
  book: Book,
  any_style: Style,
  omitted: Omissions,
) {
  style = writable(any_style, omitted)
  var rows = books.table_of(book, style, omitted)
  if has_top_headings(style, omitted) {
    for edit cell in rows[0][if has_side_headings(style, omitted) { 1 } else { 0 }..] {
      cell = "Later"
    }
  } else {
    rows[0][0].add("*")
  }

  // One word alone, or a starred heading, is just what a title looks like.
  is_figure = not has_top_headings(style, omitted) and not has_side_headings(style, omitted)
  if not is_figure and rows[0].count(cell => cell is not "" | "-" | "." | "n/a" | "#N/A") < 2 {
    return
  }

  expect read_answering(books.laid_out(rows, style), book, style, omitted) fails BadTable { .. }
}

test "a starred amount is refused just above the table, and is a title higher up" {
  (starred, table) = (
    each("100*", "100 *", "(100*)", "(1,000)*", "*1,000"),
    each("110\n120", "AY,1,2,3\n2021,5,6,7"),
  )
  expect grid.parse("{starred}\n# Motor\n\n{table}") fails BadTable {
    reason: "line 1 may be a title or part of the table (if it's a title, start it with #)",
  }

  expect grid.parse("100*\nMotor*\n{table}").titles == ["100*", "Motor*"]
  expect cells_of("*,1\n2021,5") == "*,1/2021,5"
}

test "a first figure with a footnote's star is refused, unless # makes it a title" with scenarios {
  expect_refusal(
    "100*\n110\n120\n",
    "line 1 may be a title or part of the table (if it's a title, start it with #)",
    bare_options,
  )
  with_tool(() => {
    expect run_command("records - {bare_options}", input: "#100*\n110\n120\n").stdout.lines()[1..]
      == ["2021,1,1,2021,2021,110,110", "2022,1,1,2022,2022,120,120"]
  })
}

test "an amount with stars just above any table is refused, and with # changes no record" (
  book: Book,
  any_style: Style,
  any_omitted: Omissions,
  amount: i32,
  stars: Stars,
  has_blank: Bool,
) {
  omitted = Omissions { ..any_omitted, title: true }
  style = writable(any_style, omitted)
  if has_lone_heading(book, style, omitted) { return }

  figure = books.noted(amount, style.notation)
  starred = match stars {
    :one => "{figure}*"
    :two => "{figure}**"
    :spaced => "{figure} *"
    :leading => "*{figure}"
  }

  rows = books.table_of(book, style, omitted)
  var first = List.filled(if has_blank { rows[0].size } else { 1 }, Text(style.blank.text))
  first[0] = starred
  text = books.laid_out([first] + rows, style)
  expect outcome("Motor\n{text}", book, style, omitted).starts_with("line 2")
  expect_records(read_answering("#{text}", book, style, omitted), book, style)
}

test "a first row or a line of headings isn't skipped as a title" with scenarios {
  table = each(
    "$1,100 $1,150 $1,175\n 1,110  1,160\n 1,120",
    "$100\n110\n120",
    "2021 100 150 175\n2022,110,160\n2023,120",
    "Accident year  2023  2022  2021\n2021,25,50,100\n2022,50,110\n2023,120",
  )
  expect_stop(
    "Cumulative paid\n{table}",
    1,
    "line 2 may be a title or part of the table (if it's a title, start it with #)",
    "--layout left --first-year 2021",
  )
}

test "a first row with currency signs is named, even where it passes for headings or hides the separator" {
  text = each(
    "$100  150  175\n110  160",
    "$1,100  $1,150\n1,110",
    "100 €  150 €\n110",
    "$1,750\n0.00  0.00\n#N/A  1,000.00",
    "1,750 €\n0.00  0.00\n      2,000,000,000.00",
    "Motor gross;1,750;1,750\n0.00  0.00\n(1,000,000,000.00)  .",
  )
  _ = sheet_of(text) catch BadTable(bad) {
    expect bad.reason.starts_with("line 1") and bad.reason.ends_with("start it with #)")
    return
  }

  panic("it was read")
}

test "of several rows that would be skipped, the first and the last are named" {
  expect sheet_of("Paid\n$5 $7 $8\n$6 $7\n9") fails BadTable {
    reason: "line 2 may be a title or part of the table, and so may line 3 (if it's a title, start it with #)",
  }
}

test "a title may end in numbers above headings, or above another title" {
  text =
    each("Motor 2021 2022\nAY,1,2", "Motor 2021 2022\n1,2", "Motor 2021 2022\nPaid", "$000,1,2")
  expect figures(sheet_of("{text}\n2021,5,7\n2022,6")) == "5,7/6,-"
}

test "one number alone above a table is told to start with #, unless it can be the first row" {
  expect sheet_of("2023\n{each("2021,5,7,8\n2022,6,7\n2023,9", "5 7 8\n6 7\n9")}") fails BadTable {
    reason: "line 1 may be a title or part of the table (if it's a title, start it with #)",
  }

  expect figures(sheet_of("2023\n2022,6\n2021,5,7")) == "5,7/6,-/-,-"
  expect figures(sheet_of("5\n7 6\n8 7 9")) == "5,-,-/7,6,-/8,7,9"
}

test "a first line is never lost for its separators or its currency signs" (
  book: Book,
  any_style: Style,
  any_omitted: Omissions,
  separator: Separator,
  is_typed: Bool,
  currency: Currency,
) {
  omitted = Omissions { ..any_omitted, title: true }

  // Plain figures that happen to count would be headings in place of the first line.
  style = Style { ..writable(any_style, omitted), notation: :accounting }
  var rows = books.table_of(book, style, omitted)
  if rows.size < 3 or rows[0].size < 3 { return }

  var first = rows.remove(0)
  if not has_top_headings(style, omitted) {
    for edit cell in first[if has_side_headings(style, omitted) { 1 } else { 0 }..] {
      if cell != style.blank.text { cell = currency.pattern.replace("*", cell) }
    }
  }

  line = if is_typed {
    "{first.join(" ")}\n"
  } else {
    books.laid_out([first], Style { ..style, separator })
  }

  text = "Motor\n{line}{books.laid_out(rows, style)}"
  source = read_answering(text, book, style, omitted) catch _ { return }
  expect_records(source, book, style)
}

test "a line that ends in numbers needs its # above a table with no headings across the top" (
  book: Book,
  any_style: Style,
  any_omitted: Omissions,
  pick: u8,
  currency: Currency,
) {
  omitted = Omissions { ..any_omitted, title: true }
  style = writable(any_style, omitted)
  if has_top_headings(style, omitted) or has_lone_heading(book, style, omitted) { return }

  (gap, amount) = ([" ", "   ", ";", "\t", " | "][pick % 5], currency.pattern.replace("*", "1,750"))
  line = if pick < 128 or currency == :left_out {
    "Motor gross{gap}{amount}{gap}{amount}"
  } else {
    amount
  }

  text = "{line}\n{books.written(book, style, omitted)}"
  said = outcome("Paid\n{text}", book, style, omitted)
  expect is_told_to_start_with_hash(said, 2)
  expect_records(read_answering("#{text}", book, style, omitted), book, style)
}

test "a title or a corner may still say Prior" {
  title = each("Prior", "Prior year's claims", "Prior 2023", "Paid prior to 2023", "Motor, prior")
  top = each("AY 1 2 3", "Prior 1 2 3", "Paid prior 1 2 3", "     1 2 3")
  expect totals(read("{title}\n{top}\n2021 5 7 8\n2022 6 9\n2023 4"))
    == "2021:5 2022:7 2023:8/2022:6 2023:9/2023:4"
  expect totals(
    read("{title}\n{each("Prior", "AY", "    ")}  2021  2022\n2021     5     7\n2022           6")
  ) == "2021:5 2022:7/2022:6"
}

test "Prior in a title or a corner of a narrow table isn't taken for a heading" {
  expect totals(
    read(each("Prior 2023\nAY 2021 2022\n1 5 6\n2 7 -", "Prior 2023\n2021 5 7\n2022 6 -"))
  ) == "2021:5 2022:7/2022:6"
  expect totals(read("Motor 2016\nPrior  <=2022\n2021        5\n2022        6"))
    == "2021-2022:5/2022:6"
  expect why_refused("Paid prior 2021\n2021 5\n2022 7").starts_with("line 1 may be a title")
}
