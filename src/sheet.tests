import ./helpers/reading { figures, sheet_of }

test "a corner can name both sides" {
  found = sheet_of("Dev\\Origin,1,2\n1,5,7\n2,6")
  expect (found.down.role, found.across.role) == (:age, :accident)
  expect sheet_of("Origin,1,2\n1,5,7\n2,6").down.role is none
}

test "a transposed cell remembers where it was written" {
  turned = sheet_of("AY,1,2\n2021,5,7\n2022,6").transposed()
  expect figures(turned) == "5,6/7,-"
  expect turned.cells[1][0].place() == "line 2, column 3"
}

test "what can't be read is refused, and never skipped" {
  expect sheet_of("AY,1,Total\n2021,5,5") fails BadTable {
    reason: "line 1: \"Total\" isn't a year or an age",
  }

  expect sheet_of("AY,1,2\n2021,1,500,1,700\n2022,6") fails BadTable {
    reason: "line 2: there are more cells than headings",
  }

  expect sheet_of("AY,1,2\n2021,5,7O\n2022,6") fails BadTable {
    reason: "line 2, column 3: \"7O\" isn't an amount such as 1234, 1,234.50 or (12)",
  }

  expect sheet_of("AY,1,2\n2021\n2022") fails BadTable { reason: "there are no figures in it" }
}
