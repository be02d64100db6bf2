// Writes the cells with a comma between them, and a slash between lines.
fn cells_of(text: Str) -> Text {
  parse(text).lines.map(line => line.cells.join(",")).join("/")
}

test "reads cells between commas, semicolons, tabs or bars" {
  separator = each(",", ", ", ";", "\t", "|")
  expect cells_of("AY,1,2\n2021,5,7\n2022,6,\n".replace(",", separator)) == "AY,1,2/2021,5,7/2022,6"
}

test "reads a Markdown table" {
  expect cells_of("| | 1 | 2 |\n|--|--:|--:|\n| 2021 | 5 | 7 |\n| 2022 | | 6 |\n")
    == ",1,2/2021,5,7/2022,,6"
}

test "reads a spreadsheet's export" {
  grid = parse("\u{feff},Paid claims,,\r\n,,,\r\n,AY,1,2\r\n,2021,\"1,500\",\"1,700\"\r\n")
  expect grid.titles == [",Paid claims,,"]
  expect grid.lines[1] == Line { number: 4, cells: ["2021", "1,500", "1,700"] }
}

test "dashes and the like are blank" {
  blank = each("-", "–", ".", "NA", "n/a")
  expect cells_of("2021,5,7,8\n2022,{blank},6,{blank}") == "2021,5,7,8/2022,,6"
}

test "titles and comments are set aside" {
  grid = parse("Motor, 2021 to 2022\n# Cumulative\nAY,1,2\n2021,5,7\n2022,6\n# In euros\n")
  expect grid.titles == [" Cumulative", " In euros", "Motor, 2021 to 2022"]
  expect grid.lines.map(line => line.number) == [3, 4, 5]
}

test "headings that can't be read aren't taken for a title" {
  expect cells_of("AY,Q1,Q2\n2021,5,7\n2022,6") == "AY,Q1,Q2/2021,5,7/2022,6"
}

test "text with no table is refused" {
  expect parse(each("", "\n", "# 1,2", "Paid claims\n", ",,,")) fails BadTable {
    reason: "there's no table in it",
  }
}
