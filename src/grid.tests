import ./bad_table { BadTable }
import ./helpers/reading { figures, sheet_of }

test "reads a spreadsheet's export" {
  grid = parse("\u{feff},Paid claims,,\r\n,,,\r\n,AY,1,2\r\n,2021,\"1,500\",\"1,700\"\r\n")
  expect grid.titles == [",Paid claims,,"]
  line = grid.lines[1]
  expect (line.number, line.is_spaced) == (4, false)
  expect line.cells() == ["2021", "1,500", "1,700"]
}

test "titles and comments are set aside" {
  grid = parse("Motor, 2021 to 2022\n# Cumulative\nAY,1,2\n2021,5,7\n2022,6\n# In euros\n")
  expect grid.titles == ["Motor, 2021 to 2022", " Cumulative"]
  expect grid.footnotes == [" In euros"]
  expect grid.lines.map(line => line.number) == [3, 4, 5]
}

test "text with no table is refused" {
  expect parse(each("", "\n", "# 1,2", "Paid claims\n", ",,,")) fails BadTable {
    reason: "there's no table in it",
  }
}

test "rules, margins and empty lines aren't rows" {
  text = each(
    ",,\n,5,7\n,6\n,,",
    "5 7\n\n6\n-",
    "1 2\n--- ---\n5 7\n6",
    "- -\n1 2\n5 7\n6",
    "|1|2|\n|-|-|\n|5|7|\n|6||",
    "2021,5,7\n-,-,-\n2022,6",
    "Motor\n-\nPaid\n5 7\n6",
  )
  expect figures(sheet_of(text)) == "5,7/6,-"
}
