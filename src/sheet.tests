import ./helpers/reading { figures, sheet_of }

fn numbers(side: Side) -> List<Int> { side.headings.map(heading => heading.low()) }

test "finds headings with or without a corner, in either order" {
  found = sheet_of(
    each(
      "AY,1,2\n2021,5,7\n2022,6",
      ",1,2\n2021,5,7\n2022,6",
      "1,2\n2021,5,7\n2022,6",
      "AY 1 2\n2021 5 7\n2022 6",
      ",2,1\n2022,,6\n2021,7,5",
    )
  )
  expect numbers(found.down) == [2021, 2022]
  expect numbers(found.across) == [1, 2]
  expect figures(found) == "5,7/6,-"
}

test "either side may have no headings" {
  expect figures(sheet_of(each("2021,5,7\n2022,6", "1,2\n5,7\n6", "5,7\n6"))) == "5,7/6,-"
}

test "figures that happen to count aren't taken for headings" {
  expect figures(sheet_of("2021,1,2,3\n2022,4,5\n2023,6")) == "1,2,3/4,5,-/6,-,-"
  expect figures(sheet_of("1,2,3\n4,5\n6")) == "1,2,3/4,5,-/6,-,-"
  expect figures(sheet_of("0,1,500\n0,400\n0")) == "0,1,500/0,400,-/0,-,-"
  expect figures(sheet_of("100,101\n101")) == "100,101/101,-"
}

test "headings with no corner may list a future column" {
  text = each("2021,2022,2023\n500,700\n600", "12,24,36\n500,700\n600", "1,2,3\n500,700\n600")
  expect figures(sheet_of(text)) == "500,700,-/600,-,-"
}

test "a first row of blanks isn't taken for a lone heading" {
  expect figures(sheet_of(each("12-24,-\n36,500", "Age 1,-\nAge 2,500"))) == "-/500"
}

test "a mistyped year is still a heading" {
  expect numbers(sheet_of("2021,5,7,8\n2023,6,7\n2024,9").down) == [2021, 2023, 2024]
}

test "a corner can name both sides" {
  found = sheet_of("Dev\\Origin,1,2\n1,5,7\n2,6")
  expect (found.down.role, found.across.role) == (:age, :accident)
  expect sheet_of("Origin,1,2\n1,5,7\n2,6").down.role is none
}

test "a transposed cell remembers where it was written" {
  turned = sheet_of("AY,1,2\n2021,5,7\n2022,6").transposed()
  expect figures(turned) == "5,6/7,-"
  expect turned.cells[1][0].place() == "line 2, column 3"
}

test "what can't be read is refused, and never skipped" {
  expect sheet_of("AY,1,Total\n2021,5,5") fails BadTable {
    reason: "line 1: \"Total\" isn't a year or an age",
  }

  expect sheet_of("AY,1,2\n2021,1,500,1,700\n2022,6") fails BadTable {
    reason: "line 2: there are more cells than headings",
  }

  expect sheet_of("AY,1,2\n2021,5,7O\n2022,6") fails BadTable {
    reason: "line 2, column 3: \"7O\" isn't an amount such as 1234, 1,234.50 or (12)",
  }

  expect sheet_of("AY,1,2\n2021\n2022") fails BadTable { reason: "there are no figures in it" }
}

test "a row that lacks its heading doesn't replace the headings above it" {
  expect sheet_of("AY,1\n,2074\n2022,1501") fails BadTable {
    reason: "line 2: \"\" isn't a year or an age",
  }
}
