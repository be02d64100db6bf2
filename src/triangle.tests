import big
import ./columns { single_ages }

// A dash is a blank cell.
fn staircase(columns: Columns, rows: [Str]) -> Staircase {
  cells = rows.map(row => row.words().map(word => amounts.parse(word)))
  Staircase { columns, first_year: 2021, cells }
}

fn figure(year: Int, paid: Int, total: Int) -> Figure {
  Figure {
    period: Period { first: year, last: year },
    paid: big.Integer.from_int(paid * 100),
    total: big.Integer.from_int(total * 100),
  }
}

test "a written zero is a figure, and a blank is not" {
  triangle = Triangle(staircase(single_ages(2), ["5 0", "0 -"]), 2022, :yearly)
  expect triangle.rows[0].figures == [figure(2021, 5, 5), figure(2022, 0, 5)]
  expect triangle.rows[1].figures == [figure(2022, 0, 0)]
}

test "a cell that breaks the staircase is named" {
  expect Triangle(staircase(single_ages(2), ["5 -", "7 -"]), 2022, :running) fails Misfit {
    accident_year: 2021,
    column: 1,
    kind: :blank_in_past(_),
  }

  expect Triangle(staircase(single_ages(2), ["5 6", "7 0"]), 2022, :running) fails Misfit {
    accident_year: 2022,
    column: 1,
    kind: :figure_in_future,
  }

  years = Columns { axis: :calendar, ends: [2021, 2022] }
  expect Triangle(staircase(years, ["5 6", "0 7"]), 2022, :running) fails Misfit {
    accident_year: 2022,
    column: 0,
    kind: :figure_before_accident,
  }
}
