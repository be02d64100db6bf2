// Which heading each figure of a spaced table stands under.
import server/scenarios { run_command }
import ./bad_table { BadTable }
import ./edition { Choices, Question, Year }
import ./grid
import ./helpers/command { expect_output, expect_stop, with_tool }
import ./helpers/reading { cells_of, figures, sheet_of }
import ./helpers/samples { records_2023 }
import ./models/books { Book, Few, Omissions, Style }
import ./records

type Edge = left | middle | right
type Corner = apart | empty | one_space_off

data Setting {
  corner: Corner,
  side: Edge,
  top: Edge,
  figures: Edge,
  padding: Few,  // how much wider a column is than any cell needs
  side_padding: Few,
  gutter: Few,  // how many more spaces than one are between columns
}

fn set(cell: Str, width: Int, edge: Edge) -> Text {
  match edge {
    :left => cell.pad_end(width)
    :middle => cell.pad_start((width + cell.size) / 2).pad_end(width)
    :right => cell.pad_start(width)
  }
}

fn spaced(rows: [List<Text>], setting: Setting) -> Text {
  width = (rows.flat_map(row => row[1..].map(cell => cell.size)).max() else 0) + 2 * setting.padding
  side = (rows.map(row => row[0].size).max() else 0) + 2 * setting.side_padding
  var lines = List<Text>()
  for i, row in rows {
    label = if i == 0 and setting.corner != :apart { "" } else { row[0][..] }
    cells =
      row[1..].map(cell => set(cell, width, if i == 0 { setting.top } else { setting.figures }))
    lines.push(([set(label, side, setting.side)] + cells).join(" ".repeat(1 + setting.gutter)))
  }

  if setting.corner == :one_space_off {
    lines[0] = "{rows[0][0]} {lines[0].trim_start()}".pad_start(lines[0].size)
  }

  lines.join("\n")
}

// If a label and the first two headings happen to start at even steps, figures that are set left of
// their headings are just where those of the heading before would be, if they were set right.
fn passes_for_set_left(text: Str, top: [Text]) -> Bool {
  [_, first, second, ..] = top else return false
  lines = text.lines()
  (before, some(rest)) = lines[0].cut_text(first) else panic("the line has its headings")
  step = first.size + rest.cut_text(second).0.size
  lines[1..].any(line => line.size - line.trim_start().size + step == before.size)
}

// The records, the question, or the kind of refusal.
fn outcome(text: Str, book: Book) -> Text {
  choices = Choices { amounts: :yearly, as_of: Year(book.as_of()) }
  records.of_triangle(edition.parse(text, choices).triangle) catch e {
    match e {
      BadTable(bad) => if bad.reason.contains("commas") { "unclear" } else { "refused" }
      Question(question) => question.text
    }
  }
}

// Adds a heading for the next age or year, with nothing under it.
fn add_future_column(edit rows: List<List<Text>>, style: Style) {
  is_backward = if style.is_transposed { style.is_newest_first } else { style.is_mirrored }
  last = rows[0][if is_backward { 1 } else { rows[0].size - 1 }].to_int() else return
  step = if style.across == :months and not style.is_transposed { 12 } else { 1 }
  for i, edit row in rows {
    row.insert(if is_backward { 1 } else { row.size }, if i == 0 { "{last + step}" } else { "" })
  }
}

// Spaced tables, set in every way, against the same cells between commas.
test "however a table is spaced, and whichever column is empty, it's read as with commas" (
  any_book: Book,
  any_style: Style,
  setting: Setting,
  has_future: Bool,
  emptied: Few?,
  has_even_figures: Bool,
) {
  // Figures of one width don't show which edge they're set to.
  var book = any_book
  for edit row in book.payments {
    for edit paid in row {
      paid = if has_even_figures { 100 + paid.floor_mod(900) } else { paid }
    }
  }

  style = Style { ..any_style, is_running: false, separator: :comma }
  var rows = books.table_of(book, style, Omissions {})
  rows[0][0] = "AY"
  if has_future { add_future_column(edit rows, style) }
  if emptied is some(column) and column + 1 < rows[0].size {
    for edit row in rows[1..] { row[column + 1] = "" }
  }

  // With no corner, one plain number can't be told from a figure, and `AY 2015` is one heading.
  if rows[0].size == 2 and (setting.corner != :apart or setting.gutter == 0) { return }

  // Other settings may leave a figure between two headings, with room for it to belong to either.
  // So may two headings of different widths, since it takes three to show which edge is even.
  is_left_and_right = setting.top == :left and setting.figures == :right
  is_uneven_pair = rows[0] is [_, first, second] and first.size != second.size
  is_clear = setting.top == setting.figures
    or (is_left_and_right and setting.side_padding == 0 and not is_uneven_pair)
  text = spaced(rows, setting)
  if Int(setting.figures) < Int(setting.top) and passes_for_set_left(text, rows[0]) { return }

  read = outcome(text, book)
  if is_clear or read != "unclear" {
    expect "{text}\n{read}" == "{text}\n{outcome(books.laid_out(rows, style), book)}"
  }
}

test "a figure that may belong to either of two headings is refused, and commas are suggested" {
  text = each(
    "Age  2020  2021  2022  2023\n12      1000  1100  1200\n24      1500  1600",
    "AY           1        2        3\n2021             100      150\n2022             110",
    " AY 2016   2015\n 1        0",
  )
  expect sheet_of(text) fails BadTable {
    reason: "its spacing leaves it unclear which heading of line 1 each figure is under (put commas between the cells)",
  }
}

test "a figure under one heading isn't given another's, though they're as many" {
  text = each(
    "AY    2020  2021  2022\n12           100   110   120\n24           150   160",
    "AY      1     2     3\n2021  100         175   180",
    "AY            1     2     3\n2021    5   100   150",
    "2021  2022  2023\n12    100   110   120\n24    150   160",
  )
  expect sheet_of(text) fails BadTable { .. }
}

test "typed rows are read in order, wherever their figures happen to fall" {
  top = each("AY 1 2 3 4", "1 2 3 4", "Accident year   1   2   3   4", "AY  1  2  3  4")
  expect figures(sheet_of("{top}\n2021 10 5 20\n2022 100 200\n2023 7"))
    == "10,5,20,-/100,200,-,-/7,-,-,-"
  expect figures(sheet_of("AY  1  2  3  4\n2021  63  64  31\n2022  30  19"))
    == "63,64,31,-/30,19,-,-"
  expect figures(sheet_of("AY 2021 2022 2023\n100 110 120\n150 160")) == "100,110,120/150,160,-"
}

test "under headings that start over the labels, only a row with single spaces is read in order" {
  expect figures(sheet_of("0    1\n2020 8 10\n2021 4")) == "8,10/4,-"
  expect sheet_of("2020  2021\n2020  8  84\n2021    115") fails BadTable { .. }
}

test "typed headings may list the future above rows that line up" {
  expect figures(sheet_of("AY 1 2 3 4\n2021   100   150   175\n2022    90   160"))
    == "100,150,175,-/90,160,-,-"
}

test "headings set left and figures right may leave the last column empty" {
  text = each(
    "AY    1        2        3\n2021       100      150\n2022       110",
    "AY        1         2         3\n2021             100       150\n2022             110",
  )
  expect figures(sheet_of(text)) == "100,150,-/110,-,-"
}

test "a wide first heading doesn't hide which edge the headings are set to" {
  expect figures(sheet_of("AY   2016 & prior 2017         2018\n2016            5            7"))
    == "5,7,-"
}

test "Prior over a figure is a heading, though another column is empty" {
  corner = each("    ", "  AY")
  expect figures(sheet_of("{corner} Prior  2021  2022\n2021   300   500\n2022   400   700"))
    == "300,500,-/400,700,-"
}

test "small numbers under an empty corner keep their headings" {
  expect figures(sheet_of("   3  2  1\n1     7  5\n2        6")) == "5,7,-/6,-,-"
}

test "spaces keep a figure under its heading" {
  text = """
    Accident year   Age 1   Age 2  3 and over
    2021            1,000   1,500       1,750
    2022                    1,100       1,600
    2023            1,200                 (5)
    """
  expect grid.parse(text).lines.map(line => line.cells().join("|")) == [
    "Accident year|Age 1|Age 2|3 and over",
    "2021|1,000|1,500|1,750",
    "2022||1,100|1,600",
    "2023|1,200||(5)",
  ]
}

test "headings needn't line up with their figures" {
  expect cells_of("Origin: 1 2\n2021   100   150\n2022         110")
    == "Origin:,1,2/2021,100,150/2022,,110"
}

test "cells that don't line up are taken in order" {
  expect cells_of("1 2 3\n2021 5 1500 1750\n2022 1100 16\n2023 1")
    == "1,2,3/2021,5,1500,1750/2022,1100,16/2023,1"
}

test "a spaced table is refused if a past column is empty" with scenarios {
  table = each(
    """
      Cumulative paid
            2020  2021  2022  2023
      12           100   110   120
      24           150   160
      36           175
      """,
    """
      Cumulative paid
      Age 2020 2021 2022 2023
      12        100  110  120
      24        150  160
      36        175
      """,
    """
      Cumulative paid
      Age  2020     2021     2022     2023
      12                100      110      120
      24                150      160
      36                175
      """,
  )
  expect_stop(table, 1, "line 3, column 2 is blank")
}

test "a spaced table is read if its empty column is in the future" with scenarios {
  table = each(
    """
      Cumulative paid
            2024  2023  2022  2021
      2021         175   150   100
      2022         160   110
      2023         120
      """,
    """
      Cumulative paid
      AY 2024 2023 2022 2021
      2021     175  150  100
      2022     160  110
      2023     120
      """,
    """
      Cumulative paid
      AY    2024     2023     2022     2021
      2021               175      150      100
      2022               160      110
      2023               120
      """,
  )
  yearly = "# Yearly payments as of 2023\nAccident year\\Age,1,2,3\n2021,100,50,25\n2022,110,50,\n2023,120,,\n"
  expect_output(table, "convert - --to yearly --csv", yearly)
}

test "figures set right stay under headings set left, after an empty future column" with scenarios {
  table = """
    Cumulative paid
    AY    2024     2023     2022
    2022               160      110
    2023               120
    """
  expected = """
    accident_year,first_age,last_age,first_calendar_year,last_calendar_year,paid,running_total
    2022,1,1,2022,2022,110,110
    2022,2,2,2023,2023,50,160
    2023,1,1,2023,2023,120,120

    """
  expect_output(table, "records -", expected)
}

test "spaced headings with no corner and no indent are refused" with scenarios {
  table = """
    Cumulative paid
    1     2     3
    2021  100   150   175
    2022  110   160
    2023  120
    """
  expect_stop(table, 1, "commas")
}

test "a lone accident year beside a future column isn't a payment" with scenarios {
  top = each("                 1    2    3    4", "Accident year 2021 2022 2023 2024")
  with_tool(() => {
    ran = run_command("records -", input: "Incremental paid\n{top}\n2021           100   50   25\n")
    expect (ran.stdout.lines(), ran.stderr) == (records_2023.lines().first_items(4), "")
  })
}
