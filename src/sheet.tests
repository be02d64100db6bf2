// A slash ends a line.
fn sheet(text: Str) -> Sheet { Sheet(grid.parse(text.replace("/", "\n"))) }

fn numbers(side: Side) -> List<Int> { side.headings.map(heading => heading.low()) }

fn figures(read: Sheet) -> Text {
  read.cells
    .map(row => row.map(cell => cell.amount.map(a => amounts.format(a)) else "-").join(","))
    .join("/")
}

test "finds headings with or without a corner, in either order" {
  found = sheet(
    each(
      "AY,1,2/2021,5,7/2022,6",
      ",1,2/2021,5,7/2022,6",
      "1,2/2021,5,7/2022,6",
      "AY 1 2/2021 5 7/2022 6",
      ",2,1/2022,,6/2021,7,5",
    )
  )
  expect numbers(found.down) == [2021, 2022]
  expect numbers(found.across) == [1, 2]
  expect figures(found) == "5,7/6,-"
}

test "either side may have no headings" {
  expect figures(sheet(each("2021,5,7/2022,6", "1,2/5,7/6", "5,7/6"))) == "5,7/6,-"
}

test "figures that happen to count aren't taken for headings" {
  expect figures(sheet("2021,1,2,3/2022,4,5/2023,6")) == "1,2,3/4,5,-/6,-,-"
  expect figures(sheet("1,2,3/4,5/6")) == "1,2,3/4,5,-/6,-,-"
  expect figures(sheet("0,1,500/0,400/0")) == "0,1,500/0,400,-/0,-,-"
  expect figures(sheet("100,101/101")) == "100,101/101,-"
}

test "headings with no corner may list a future column" {
  text = each("2021,2022,2023/500,700/600", "12,24,36/500,700/600", "1,2,3/500,700/600")
  expect figures(sheet(text)) == "500,700,-/600,-,-"
}

test "a first row of blanks isn't taken for a lone heading" {
  expect figures(sheet(each("12-24,-/36,500", "Age 1,-/Age 2,500"))) == "-/500"
}

test "rules, margins and empty lines aren't rows" {
  text = each(
    ",,/,5,7/,6/,,",
    "5 7//6/-",
    "1 2/--- ---/5 7/6",
    "- -/1 2/5 7/6",
    "|1|2|/|-|-|/|5|7|/|6||",
    "2021,5,7/-,-,-/2022,6",
    "Motor/-/Paid/5 7/6",
  )
  expect figures(sheet(text)) == "5,7/6,-"
}

test "a mistyped year is still a heading" {
  expect numbers(sheet("2021,5,7,8/2023,6,7/2024,9").down) == [2021, 2023, 2024]
}

test "a corner can name both sides" {
  found = sheet("Dev\\Origin,1,2/1,5,7/2,6")
  expect (found.down.role, found.across.role) == (:age, :accident)
  expect sheet("Origin,1,2/1,5,7/2,6").down.role is none
}

test "a transposed cell remembers where it was written" {
  turned = sheet("AY,1,2/2021,5,7/2022,6").transposed()
  expect figures(turned) == "5,6/7,-"
  expect turned.cells[1][0].place() == "line 2, column 3"
}

test "what can't be read is refused, and never skipped" {
  expect sheet("AY,1,Total/2021,5,5") fails BadTable {
    reason: "line 1: \"Total\" isn't a year or an age",
  }

  expect sheet("AY,1,2/2021,1,500,1,700/2022,6") fails BadTable {
    reason: "line 2: there are more cells than headings",
  }

  expect sheet("AY,1,2/2021,5,7O/2022,6") fails BadTable {
    reason: "line 2, column 3: \"7O\" isn't an amount such as 1234, 1,234.50 or (12)",
  }

  expect sheet("AY,1,2/2021/2022") fails BadTable { reason: "there are no figures in it" }
}

test "a row that lacks its heading doesn't replace the headings above it" {
  expect sheet("AY,1/,2074/2022,1501") fails BadTable {
    reason: "line 2: \"\" isn't a year or an age",
  }
}

test "a first row with currency signs is named, even where it passes for headings or hides the separator" {
  text = each(
    "$100  150  175/110  160",
    "$1,100  $1,150/1,110",
    "100 €  150 €/110",
    "$1,750/0.00  0.00/#N-A  1,000.00",
    "1,750 €/0.00  0.00/      2,000,000,000.00",
    "Motor gross;1,750;1,750/0.00  0.00/(1,000,000,000.00)  .",
  )
  _ = Sheet(grid.parse(text.replace("/", "\n").replace("N-A", "N/A"))) catch BadTable(bad) {
    expect bad.reason.starts_with("line 1") and bad.reason.ends_with("start it with #)")
    return
  }

  panic("it was read")
}

test "of several rows that would be skipped, the first and the last are named" {
  expect sheet("Paid/$5 $7 $8/$6 $7/9") fails BadTable {
    reason: "line 2 may be a title or part of the table, and so may line 3 (if it's a title, start it with #)",
  }
}

test "a title may end in numbers above headings, or above another title" {
  text = each("Motor 2021 2022/AY,1,2", "Motor 2021 2022/1,2", "Motor 2021 2022/Paid", "$000,1,2")
  expect figures(sheet("{text}/2021,5,7/2022,6")) == "5,7/6,-"
}

test "one number alone above a table is told to start with #, unless it can be the first row" {
  expect sheet("2023/{each("2021,5,7,8/2022,6,7/2023,9", "5 7 8/6 7/9")}") fails BadTable {
    reason: "line 1 may be a title or part of the table (if it's a title, start it with #)",
  }

  expect figures(sheet("2023/2022,6/2021,5,7")) == "5,7/6,-/-,-"
  expect figures(sheet("5/7 6/8 7 9")) == "5,-,-/7,6,-/8,7,9"
}
