import ./helpers/reading { sheet_of }

fn allowed(text: Str) -> List<Layout> {
  source = sheet_of(text)
  Layout.all.filter_map(layout => some(read_as(source, layout).layout) catch _ { none })
}

test "years and ages allow one layout" {
  expect allowed(",1,2\n2021,5,7\n2022,6") == [:left]
  expect allowed(",1,2\n2021,5,7\n2022,,6") == [:right]
  expect allowed(",2021,2022\n1,5,6\n2,7") == [:transposed_left]
  expect allowed(",2021,2022\n1,5,\n2,7,6") == [:transposed_right]
}

test "the shape tells accident years from calendar years" {
  expect allowed(",2021,2022\n2021,5,7\n2022,,6") == [:right]
  expect allowed(",2021,2022\n2021,5,\n2022,7,6") == [:transposed_right]
}

test "a staircase with numbers or nothing on both sides can be read two ways" {
  expect allowed(each("5,7\n6", ",1,2\n1,5,7\n2,6", ",0,1\n0,5,7\n1,6", "5,7,8\n6,9"))
    == [:left, :transposed_left]
}

test "a name, months or a lump settles it" {
  expect allowed(
    each(
      "Origin\\Age,1,2\n1,5,7\n2,6",
      ",1,2\nAY1,5,7\nAY2,6",
      ",12,24\n1,5,7\n2,6",
      ",1,2+\n1,5,7\n2,6",
    )
  ) == [:left]
  expect allowed(",1,2\nAge 1,5,7\nAge 2,6") == [:transposed_left]
}

test "ages against calendar years aren't taken for another layout" {
  expect allowed(each(",1,2\n2021,5,\n2022,6,7", ",2021,2022\n1,5,6\n2,,7")) == []
}

test "right-aligned rows that may have lost their first years need headings" {
  expect allowed("2020,4,9\n2021,5,7\n2022,,6") == []
  expect allowed(",1,2\n2020,4,9\n2021,5,7\n2022,,6") == [:right]
}

test "a hole in the staircase is named" {
  expect read_as(sheet_of(",1,2,3\n2021,5,,8\n2022,6,7\n2023,9"), :left) fails Mismatch {
    reason: "line 2, column 3 is blank, but isn't in the future (write 0 for a zero)",
    ..,
  }
}

// Which cells have figures, with a row for each accident year.
type Shape = List<List<Bool>>

fn turned(shape: Shape) -> Shape {
  List.filled_by(shape[0].size, column => shape.map(row => row[column]))
}

// Whether some edition would be drawn in this shape. `is_filled` takes a cell's row and column, and
// the latest calendar year, all counted from 0.
fn is_drawn_by(shape: Shape, is_filled: fn(Int, Int, Int) -> Bool) -> Bool {
  for latest in 0..shape.size + shape[0].size {
    drawn =
      List.filled_by(shape.size, i => List.filled_by(shape[0].size, j => is_filled(i, j, latest)))
    if drawn == shape { return true }
  }

  false
}

fn could_be(shape: Shape, is_right: Bool, has_years: Bool) -> Bool {
  if has_years {
    return is_right and is_drawn_by(shape, (i, j, latest) => i <= j <= latest)
  }

  is_left = is_drawn_by(shape, (i, j, latest) => i + j <= latest)
  if not is_right { return is_left }

  // Every row ends where the oldest does. If that moves nothing, the table is just left-aligned.
  not is_left and is_drawn_by(shape, (i, j, latest) => {
    end = min(latest, shape[0].size - 1)
    j <= end and end - j <= latest - i
  })
}

// A layout that's wrongly ruled out would let the other be read with no question.
test "every small shape allows just the layouts that could have drawn it" {
  (height, width) = each((2, 2), (2, 3), (3, 2), (3, 3), (2, 4), (3, 4))
  has_years = each(false, true)
  first = if has_years { 2021 } else { 1 }
  for bits in 1..1 << (height * width) {
    shape =
      List.filled_by(height, i => List.filled_by(width, j => ((bits >> (i * width + j)) & 1) == 1))
    var text = "Paid," + List.filled_by(width, j => "{first + j}").join(",")
    for i, row in shape {
      text.add(
        "\n{first + i}," + row.map(is_filled => if is_filled { "500" } else { "" }).join(",")
      )
    }

    expected = Layout.all.filter(layout => match layout {
      :left => could_be(shape, false, has_years)
      :right => could_be(shape, true, has_years)
      :transposed_left => could_be(turned(shape), false, has_years)
      :transposed_right => could_be(turned(shape), true, has_years)
    })

    expect (text, allowed(text)) == (text, expected)
  }
}
