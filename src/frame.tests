// Which cells are headings where a table leaves some out, and the note that it then gets.
import server/scenarios { CommandResult, run_command, write_file }
import ./helpers/command { with_tool }
import ./helpers/editions { expect_records, outcome, read_answering }
import ./helpers/reading { figures, read, sheet_of }
import ./helpers/samples { bare_options }
import ./models/books { Book, Omissions, Style, has_side_headings, has_top_headings, writable }
import ./sheet

fn numbers(side: sheet.Side) -> List<Int> { side.headings.map(heading => heading.low()) }

// The note that a table called `name` should get. It's empty if both sides have headings.
fn headings_note(name: Str, book: Book, style: Style, omitted: Omissions) -> Text {
  var sides = List<Text>()
  if not books.has_side_headings(style, omitted) { sides.push("down the side") }
  if not books.has_top_headings(style, omitted) { sides.push("across the top") }
  if sides.is_empty() { return "" }

  oldest = books.first_year
  var figures = books.spans(book, style, oldest).filter_map(span => span).map(((from, to)) => {
    "{book.paid(oldest, if style.is_running { oldest } else { from }, to)}"
  })

  if figures.size > 4 { figures = figures[..4] + ["..."] }
  "triangle: {name}: read with no headings {sides.join(" or ")}; the oldest accident year has {figures.join(", ")}\n"
}

test "finds headings with or without a corner, in either order" {
  found = sheet_of(
    each(
      "AY,1,2\n2021,5,7\n2022,6",
      ",1,2\n2021,5,7\n2022,6",
      "1,2\n2021,5,7\n2022,6",
      "AY 1 2\n2021 5 7\n2022 6",
      ",2,1\n2022,,6\n2021,7,5",
    )
  )
  expect numbers(found.down) == [2021, 2022]
  expect numbers(found.across) == [1, 2]
  expect figures(found) == "5,7/6,-"
}

test "either side may have no headings" {
  expect figures(sheet_of(each("2021,5,7\n2022,6", "1,2\n5,7\n6", "5,7\n6"))) == "5,7/6,-"
}

test "figures that happen to count aren't taken for headings" {
  expect figures(sheet_of("2021,1,2,3\n2022,4,5\n2023,6")) == "1,2,3/4,5,-/6,-,-"
  expect figures(sheet_of("1,2,3\n4,5\n6")) == "1,2,3/4,5,-/6,-,-"
  expect figures(sheet_of("0,1,500\n0,400\n0")) == "0,1,500/0,400,-/0,-,-"
  expect figures(sheet_of("100,101\n101")) == "100,101/101,-"
}

test "headings with no corner may list a future column" {
  text = each("2021,2022,2023\n500,700\n600", "12,24,36\n500,700\n600", "1,2,3\n500,700\n600")
  expect figures(sheet_of(text)) == "500,700,-/600,-,-"
}

test "a first row of blanks isn't taken for a lone heading" {
  expect figures(sheet_of(each("12-24,-\n36,500", "Age 1,-\nAge 2,500"))) == "-/500"
}

test "a mistyped year is still a heading" {
  expect numbers(sheet_of("2021,5,7,8\n2023,6,7\n2024,9").down) == [2021, 2023, 2024]
}

test "a row that lacks its heading doesn't replace the headings above it" {
  expect sheet_of("AY,1\n,2074\n2022,1501") fails BadTable {
    reason: "line 2: \"\" isn't a year or an age",
  }
}

test "a row that lacks its heading is refused" (book: Book, style: Style, pick: u8) {
  var rows = books.table_of(book, style, Omissions {})
  at = 1 + Int(pick) % (rows.size - 1)
  rows[at][0] = style.blank.text
  expect read(books.laid_out(rows, style)) fails BadTable { .. }
}

test "a heading for the future, with or without a corner, changes no record" (
  book: Book,
  any_style: Style,
  any_omitted: Omissions,
  has_corner: Bool,
) {
  // The headings count upward in ones, so that there's a next one.
  omitted = Omissions { ..any_omitted, ages: false }
  style = Style {
    ..writable(any_style, omitted),
    lumped_columns: 0,
    paired_column: none,
    is_mirrored: false,
    is_newest_first: false,
    notation: :accounting,
  }

  if book.extra_accident_years == 0 or not has_top_headings(style, omitted) { return }
  if style.is_transposed and book.runs_off { return }  // The next accident year isn't the future.

  var rows = books.table_of(book, style, omitted)
  step = if style.across == :months and not style.is_transposed { 12 } else { 1 }
  last = rows[0][rows[0].size - 1].to_int() else panic("it's a plain number")
  rows[0].push("{last + step}")
  if has_side_headings(style, omitted) and not has_corner {
    rows[0].remove(0)

    // Among spaces, that puts every figure under the next heading, until the line is indented.
    if style.separator == :padding {
      expect outcome(books.laid_out(rows, style), book, style, omitted).contains("commas")
      rows[0].insert(0, "")
    }
  }

  source = read_answering(books.laid_out(rows, style), book, style, omitted)
  expect_records(source, book, style)
}

test "a wrong guess about headings gets a note, though options skip the questions" with scenarios {
  yearly = "# Yearly payments as of 2024\nAccident year\\Age,1,2,3,4\n2021,21,79,50,25\n2022,22,88,50,\n2023,23,97,,\n"
  records = """
    accident_year,first_age,last_age,first_calendar_year,last_calendar_year,paid,running_total
    2021,1,1,2021,2021,150,150
    2021,2,2,2022,2022,25,175
    2022,1,1,2022,2022,160,160

    """
  with_tool(() => {
    expect run_command(
      "convert - --to yearly --csv {bare_options}",
      input: "21,100,150,175\n22,110,160\n23,120\n",
    )
      == CommandResult {
        stdout: yearly,
        stderr: "triangle: standard input: read with no headings down the side or across the top; the oldest accident year has 21, 100, 150, 175\n",
      }

    expect run_command("records - {bare_options}", input: "1 150 175\n2 160\n3\n")
      == CommandResult {
        stdout: records,
        stderr: "triangle: standard input: read with no headings across the top; the oldest accident year has 150, 175\n",
      }

    expect run_command(
      "records - {bare_options}",
      input: "AY Second First\n2021 150 175\n2022 160\n",
    )
      == CommandResult {
        stdout: records,
        stderr: "triangle: standard input: read with no headings across the top; the oldest accident year has 150, 175\n",
      }
  })
}

test "every command writes one note for each table that lacks headings, and no other" (
  book: Book,
  any_style: Style,
  any_omitted: Omissions,
  pick: u8,
) with scenarios {
  omitted = Omissions { ..any_omitted, title: false }
  style = books.writable(any_style, omitted)
  if books.has_lone_heading(book, style, omitted) { return }

  layout = editions.true_layout(book, style, omitted)
  options = "--layout {layout.word} --first-year {books.first_year}"
  both = "{options.replace("--", "--earlier-")} {options.replace("--", "--later-")}"
  commands: [Text; 5] = [
    "inspect one {options}",
    "records one {options}",
    "convert one --to yearly {options}",
    "compare one two {both}",
    "compare one two --records - {both}",
  ]
  command = commands[Int(pick) % commands.size]
  with_tool(() => {
    var notes = ""
    for name in ["one", "two"] {
      write_file(name, books.written(book, style, omitted))
      if command.contains(name) { notes.add(headings_note(name, book, style, omitted)) }
    }

    ran = run_command(command)
    expect (ran.exit_code, ran.stderr) == (0, notes)
  })
}
