// How blanks are written, and where they are refused.
import server/scenarios { run_command }
import ./bad_table { BadTable }
import ./edition { Choices }
import ./grid
import ./helpers/command { expect_refusal, with_tool }
import ./helpers/editions { outcome, read_answering }
import ./helpers/reading { cells_of, read }
import ./helpers/samples { records_2023 }
import ./models/books {
  Book, Omissions, Style, has_lone_heading, has_side_headings, has_top_headings, writable,
}

// Any cell may be overwritten, even a heading or the corner.
data Overwrite { row: u8, column: u8, with_text: Filler }

table Filler | text: Str {
  blank      | "n/a"
  empty      | ""
  words      | "to come"
}

test "dashes and the like are blank" {
  blank = each("-", "–", ".", "NA", "n/a", "#N/A", "XXX", "xxx")
  expect cells_of("2021,5,7,8\n2022,{blank},6,{blank}") == "2021,5,7,8/2022,,6"
}

test "a line that starts with # is a title, unless its first cell is #N/A" {
  title = each("# N/A means not yet known", "#N/A: unknown; 0: nil", "#N/Atlantic", "#N/A, or -")
  table = each("5 7 9", "5;7;9", "5\t7\t9")
  expect cells_of(each("{title}\n{table}", "{table}\n{title}")) == "5,7,9"
  expect cells_of("5,7\n#N/A means not yet known\n6") == "5,7/6"
}

test "a row that starts with #N/A is kept, however it's set out" {
  row = each("#N/A,6", " #N/A , 6", "#N/A,to come", "#N/A;6", "#N/A 6")
  expect grid.parse("5,7,8\n4,7,8\n{row}").lines.size == 3
}

test "a row that starts with #N/A is read" with scenarios {
  table = each(
    "Cumulative paid\nAY2023,AY2022,AY2021\n120,110,100\n#N/A,160,150\n#N/A,#N/A,175\n",
    """
      Cumulative paid
      # N/A means not yet known
      AY      1     2     3
      2021  100   150   175
      2022  110   160  #N/A
      2023  120  #n/a  #N/A
      """,
  )
  with_tool(() => {
    ran = run_command("records -", input: table)
    expect (ran.exit_code, ran.stdout) == (0, records_2023)
  })
}

test "#N/A in a past year is refused" with scenarios {
  table = "Cumulative paid as of 2023\nAY,1,2,3\n2021,100,#N/A,175\n2022,110,160,#N/A\n2023,120,#N/A,#N/A\n"
  hole = """
    it isn't a claim triangle
      as left: line 3, column 3 is blank, but isn't in the future (write 0 for a zero)
    """
  expect_refusal(table, hole)
}

test "#N/A and an amount with a comma isn't skipped where commas seem to separate the cells" {
  text = "      _  (1,000.00)\n      0.00        0.00\n(1,000.00)        _"
  choices = Choices { layout: :transposed_left, amounts: :yearly, first_year: 2015 }
  expect read(text.replace("_", each("#N/A", " n/a")), choices) fails BadTable { .. }
}

// The two refusals differ, which is the open question in NOTES.md.
test "a lone spaced row with a blank, thousands and words is refused" {
  expect read("{each("#N/A", "n/a")}  (1,000.00)  to come") fails BadTable { .. }
  expect read("{each("#N/A", "n/a")}  (1,000.00)\n#N/A     to come") fails BadTable { .. }
}

test "#N/A and XXX are read just as n/a is, in a sound table or a broken one" (
  book: Book,
  any_style: Style,
  omitted: Omissions,
  overwrites: [Overwrite?; 3],
) {
  style = Style { ..writable(any_style, omitted), blank: :not_available }
  var rows = books.table_of(book, style, omitted)
  for change in overwrites.filter_map(each => each) {
    edit row = rows[Int(change.row) % rows.size]
    row[Int(change.column) % row.size] = change.with_text.text
  }

  spelling = each("#N/A", "#n/a", "XXX", "xxx")
  respelled = rows.map(row => row.map(cell => cell.replace("n/a", spelling)))

  // A refusal may quote a cell that has a blank and its padding in it, just as they were written.
  said = outcome(books.laid_out(respelled, style), book, style, omitted).replace(spelling, "n/a")
  expected = outcome(books.laid_out(rows, style), book, style, omitted)
  expect said.replace(" ", "") == expected.replace(" ", "")
}

test "with no headings, a row or column of blanks isn't skipped" {
  text = each("100,150\nn/a,n/a\n120,170\n130", "100,150\n,\n120,170\n130", "-  50  70\n-  60\n-")
  expect read(text, Choices { layout: :left, amounts: :running, first_year: 2021 }) fails BadTable {
    ..,
  }
}

// The latest row or column is left alone, since blanks there may be the future.
test "blanks in place of a row or a column are refused" (
  book: Book,
  any_style: Style,
  omitted: Omissions,
  is_row: Bool,
  pick: u8,
) {
  var style = writable(any_style, omitted)
  if has_lone_heading(book, style, omitted) { return }

  // Empty cells at a table's edge, or among spaces, can't be told from a margin.
  if style.blank == :empty { style.blank = :dash }

  var rows = books.table_of(book, style, omitted)
  top = if has_top_headings(style, omitted) { 1 } else { 0 }
  side = if has_side_headings(style, omitted) { 1 } else { 0 }
  count = if is_row { rows.size - top } else { rows[0].size - side }
  if count == 1 { return }

  is_backward = if is_row == style.is_transposed {
    style.is_mirrored
  } else {
    style.is_newest_first
  }

  at = Int(pick) % (count - 1) + if is_backward { 1 } else { 0 }
  for i, edit row in rows[top..] {
    for j, edit cell in row[side..] {
      if at == if is_row { i } else { j } { cell = style.blank.text }
    }
  }

  expect read_answering(books.laid_out(rows, style), book, style, omitted) fails BadTable { .. }
}
