import ./grid

// A slash ends a line.
fn sheet_of(text: Str) -> Sheet { Sheet(grid.parse(text.replace("/", "\n"))) }

fn allowed(text: Str) -> List<Layout> {
  source = sheet_of(text)
  Layout.all.filter_map(layout => some(read_as(source, layout).layout) catch _ { none })
}

test "years and ages allow one layout" {
  expect allowed(",1,2/2021,5,7/2022,6") == [:left]
  expect allowed(",1,2/2021,5,7/2022,,6") == [:right]
  expect allowed(",2021,2022/1,5,6/2,7") == [:transposed_left]
  expect allowed(",2021,2022/1,5,/2,7,6") == [:transposed_right]
}

test "the shape tells accident years from calendar years" {
  expect allowed(",2021,2022/2021,5,7/2022,,6") == [:right]
  expect allowed(",2021,2022/2021,5,/2022,7,6") == [:transposed_right]
}

test "a staircase with numbers or nothing on both sides can be read two ways" {
  expect allowed(each("5,7/6", ",1,2/1,5,7/2,6", ",0,1/0,5,7/1,6", "5,7,8/6,9"))
    == [:left, :transposed_left]
}

test "a name, months or a lump settles it" {
  expect allowed(
    each("Origin\\Age,1,2/1,5,7/2,6", ",1,2/AY1,5,7/AY2,6", ",12,24/1,5,7/2,6", ",1,2+/1,5,7/2,6")
  ) == [:left]
  expect allowed(",1,2/Age 1,5,7/Age 2,6") == [:transposed_left]
}

test "ages against calendar years aren't taken for another layout" {
  expect allowed(each(",1,2/2021,5,/2022,6,7", ",2021,2022/1,5,6/2,,7")) == []
}

test "right-aligned rows that may have lost their first years need headings" {
  expect allowed("2020,4,9/2021,5,7/2022,,6") == []
  expect allowed(",1,2/2020,4,9/2021,5,7/2022,,6") == [:right]
}

test "a hole in the staircase is named" {
  expect read_as(sheet_of(",1,2,3/2021,5,,8/2022,6,7/2023,9"), :left) fails Mismatch {
    reason: "line 2, column 3 is blank, but isn't in the future (write 0 for a zero)",
    ..,
  }
}
