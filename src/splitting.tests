// What ends a line, what separates its cells, and where a comma marks thousands.
import ./grid
import ./helpers/reading { cells_of }

test "a line may end in LF, CR LF or CR" {
  expect cells_of("AY,1,2\n2021,5,7\n2022,6\n".replace("\n", each("\r\n", "\r")))
    == "AY,1,2/2021,5,7/2022,6"
}

test "reads cells between commas, semicolons, tabs or bars" {
  separator = each(",", ", ", ";", "\t", "|")
  expect cells_of("AY,1,2\n2021,5,7\n2022,6,\n".replace(",", separator)) == "AY,1,2/2021,5,7/2022,6"
}

test "reads a Markdown table" {
  expect cells_of("| | 1 | 2 |\n|--|--:|--:|\n| 2021 | 5 | 7 |\n| 2022 | | 6 |\n")
    == ",1,2/2021,5,7/2022,,6"
}

test "a comma between spaced figures marks thousands" {
  expect grid.parse("1,000 1,500\n1,100").lines[0].cells() == ["1,000", "1,500"]
  expect grid.parse("1,100,150\n2,110").lines[0].cells() == ["1", "100", "150"]
}

test "a comma marks thousands after a lump's heading or a blank too" {
  for label in ["1+", "2016 & prior", "12 months"] {
    expect grid.parse("Paid  2015\n{label}  1,000").lines[1].cells() == [label, "1,000"]
  }

  expect grid.parse("AY  2022  2023\n2022  -  1,100\n2023  -  1,200").lines[1].cells()
    == ["2022", "", "1,100"]
  expect grid.parse("Paid,AY 1\n1 to 2,100\n3 to 4,150").lines[1].cells() == ["1 to 2", "100"]
}

test "a footnote's mark doesn't hide the spaces between figures" {
  expect grid.parse("950*  900\n1,000").lines[1].cells() == ["1,000"]
}

test "spaced headings show that a comma below them marks thousands" {
  expect grid.parse("Paid      1\n      1,000").lines[1].cells() == ["", "1,000"]
}

test "a title's comma doesn't split thousands" {
  expect grid.parse("Paid, as of 2022\n1,000  1,500\n1,100").lines[0].cells() == ["1,000", "1,500"]
}
