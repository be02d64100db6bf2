import ./bad_table { BadTable }
import ./helpers/reading { cells_of }

test "reads cells between commas, semicolons, tabs or bars" {
  separator = each(",", ", ", ";", "\t", "|")
  expect cells_of("AY,1,2\n2021,5,7\n2022,6,\n".replace(",", separator)) == "AY,1,2/2021,5,7/2022,6"
}

test "reads a Markdown table" {
  expect cells_of("| | 1 | 2 |\n|--|--:|--:|\n| 2021 | 5 | 7 |\n| 2022 | | 6 |\n")
    == ",1,2/2021,5,7/2022,,6"
}

test "reads a spreadsheet's export" {
  grid = parse("\u{feff},Paid claims,,\r\n,,,\r\n,AY,1,2\r\n,2021,\"1,500\",\"1,700\"\r\n")
  expect grid.titles == [",Paid claims,,"]
  line = grid.lines[1]
  expect (line.number, line.is_spaced) == (4, false)
  expect line.cells() == ["2021", "1,500", "1,700"]
}

test "dashes and the like are blank" {
  blank = each("-", "–", ".", "NA", "n/a", "#N/A", "XXX", "xxx")
  expect cells_of("2021,5,7,8\n2022,{blank},6,{blank}") == "2021,5,7,8/2022,,6"
}

test "titles and comments are set aside" {
  grid = parse("Motor, 2021 to 2022\n# Cumulative\nAY,1,2\n2021,5,7\n2022,6\n# In euros\n")
  expect grid.titles == ["Motor, 2021 to 2022", " Cumulative"]
  expect grid.footnotes == [" In euros"]
  expect grid.lines.map(line => line.number) == [3, 4, 5]
}

test "a line that starts with # is a title, unless its first cell is #N/A" {
  title = each("# N/A means not yet known", "#N/A: unknown; 0: nil", "#N/Atlantic", "#N/A, or -")
  table = each("5 7 9", "5;7;9", "5\t7\t9")
  expect cells_of(each("{title}\n{table}", "{table}\n{title}")) == "5,7,9"
  expect cells_of("5,7\n#N/A means not yet known\n6") == "5,7/6"
}

test "a row that starts with #N/A is kept, however it's set out" {
  row = each("#N/A,6", " #N/A , 6", "#N/A,to come", "#N/A;6", "#N/A 6")
  expect parse("5,7,8\n4,7,8\n{row}").lines.size == 3
}

test "text with no table is refused" {
  expect parse(each("", "\n", "# 1,2", "Paid claims\n", ",,,")) fails BadTable {
    reason: "there's no table in it",
  }
}

test "spaces keep a figure under its heading" {
  text = """
    Accident year   Age 1   Age 2  3 and over
    2021            1,000   1,500       1,750
    2022                    1,100       1,600
    2023            1,200                 (5)
    """
  expect parse(text).lines.map(line => line.cells().join("|")) == [
    "Accident year|Age 1|Age 2|3 and over",
    "2021|1,000|1,500|1,750",
    "2022||1,100|1,600",
    "2023|1,200||(5)",
  ]
}

test "headings needn't line up with their figures" {
  expect cells_of("Origin: 1 2\n2021   100   150\n2022         110")
    == "Origin:,1,2/2021,100,150/2022,,110"
}

test "cells that don't line up are taken in order" {
  expect cells_of("1 2 3\n2021 5 1500 1750\n2022 1100 16\n2023 1")
    == "1,2,3/2021,5,1500,1750/2022,1100,16/2023,1"
}

test "a comma between spaced figures marks thousands" {
  expect parse("1,000 1,500\n1,100").lines[0].cells() == ["1,000", "1,500"]
  expect parse("1,100,150\n2,110").lines[0].cells() == ["1", "100", "150"]
}

test "a comma marks thousands after a lump's heading or a blank too" {
  for label in ["1+", "2016 & prior", "12 months"] {
    expect parse("Paid  2015\n{label}  1,000").lines[1].cells() == [label, "1,000"]
  }

  expect parse("AY  2022  2023\n2022  -  1,100\n2023  -  1,200").lines[1].cells()
    == ["2022", "", "1,100"]
  expect parse("Paid,AY 1\n1 to 2,100\n3 to 4,150").lines[1].cells() == ["1 to 2", "100"]
}

test "a footnote's mark doesn't hide the spaces between figures" {
  expect parse("950*  900\n1,000").lines[1].cells() == ["1,000"]
}

test "spaced headings show that a comma below them marks thousands" {
  expect parse("Paid      1\n      1,000").lines[1].cells() == ["", "1,000"]
}

test "a title's comma doesn't split thousands" {
  expect parse("Paid, as of 2022\n1,000  1,500\n1,100").lines[0].cells() == ["1,000", "1,500"]
}

test "a line may end in LF, CR LF or CR" {
  expect cells_of("AY,1,2\n2021,5,7\n2022,6\n".replace("\n", each("\r\n", "\r")))
    == "AY,1,2/2021,5,7/2022,6"
}
