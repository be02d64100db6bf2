import big

// Makes a row's figures from each one's last year and payment.
fn figures(payments: [(Int, Int)], start: Int = 2020) -> List<Figure> {
  var made = List<Figure>(), first = start, total = 0
  for (last, paid) in payments {
    total += paid
    made.push(Figure {
      period: Period { first, last },
      paid: big.Integer.from_int(paid),
      total: big.Integer.from_int(total),
    })

    first = last + 1
  }

  made
}

fn statuses(
  earlier: [(Int, Int)],
  later: [(Int, Int)],
  cutoff: Int,
  later_start: Int = 2020,
  limit: Int = 0,
) -> Text {
  tolerance = Tolerance { limit: big.Integer.from_int(limit) }
  align(figures(earlier), figures(later, later_start), cutoff, tolerance)
    .map(each => "{each.period} {each.status.name}")
    .join(", ")
}

test "a payment moved between past years isn't new" {
  expect statuses(
    [(2020, 5), (2021, 3), (2022, 1)],
    [(2020, 4), (2021, 4), (2022, 1), (2023, 2)],
    2022,
  ) == "2020 rewritten, 2021 rewritten, 2022 unchanged, 2023 new"
}

test "a lump is compared with the sum of the years in it" {
  expect statuses([(2020, 5), (2021, 3)], [(2021, 8), (2022, 1)], 2021)
    == "2020-2021 unchanged, 2022 new"
  expect statuses([(2021, 8)], [(2020, 5), (2021, 4), (2022, 1)], 2021)
    == "2020-2021 rewritten, 2022 new"
}

test "a lump across the cutoff is neither new nor rewritten" {
  expect statuses([(2020, 5), (2022, 3)], [(2020, 5), (2023, 4)], 2022)
    == "2020 unchanged, 2021-2023 unseparated"
  expect statuses([(2020, 5)], [(2020, 5), (2023, 4)], 2022)
    == "2020 unchanged, 2021-2023 unseparated"
}

test "history that one edition leaves out isn't read as zero" {
  expect statuses([(2020, 5), (2021, 3)], [(2020, 5)], 2021) == "2020 unchanged, 2021 dropped"
  expect statuses([], [(2020, 5), (2021, 3), (2022, 1)], 2021) == "2020-2021 added, 2022 new"
  expect statuses([], [], 2021) == ""
}

test "what ends before the later row starts is dropped in one stretch" {
  earlier = [(2020, 5), (2021, 3), (2022, 1)]
  expect statuses(earlier, [(2022, 1), (2023, 2)], 2022, later_start: 2022)
    == "2020-2021 dropped, 2022 unchanged, 2023 new"
  expect statuses(earlier, [(2024, 2)], 2022, later_start: 2024) == "2020-2022 dropped, 2024 new"
}

test "a lump across the later row's start is unseparated, even if the amounts agree" {
  expect statuses(
    [(2020, 5), (2022, 3), (2023, 1)],
    [(2022, 3), (2023, 1)],
    2023,
    later_start: 2022,
  ) == "2020 dropped, 2021-2022 unseparated, 2023 unchanged"
}

test "nothing was paid before the earlier row starts" {
  earlier = [(2020, 5), (2021, 3)]
  expect statuses(earlier, [(2021, 8)], 2021, later_start: 0) == "2021 & prior unchanged"
  expect statuses(earlier, [(2018, 1), (2019, 1), (2020, 5), (2021, 4)], 2021, later_start: 0)
    == "2019 & prior added, 2020 unchanged, 2021 rewritten"
}

test "a change is rounding up to the limit, and a lump is judged whole" {
  earlier = [(2020, 5), (2021, 5), (2022, 5), (2023, 5)]
  expect statuses(earlier, [(2020, 7), (2021, 3), (2022, 8), (2023, 2)], 2023, limit: 2)
    == "2020 rounding, 2021 rounding, 2022 rewritten, 2023 rewritten"
  expect statuses(earlier, [(2021, 12), (2023, 13)], 2023, limit: 2)
    == "2020-2021 rounding, 2022-2023 rewritten"
}

test "no other status becomes rounding, however small the change" {
  expect statuses([(2020, 5), (2021, 1)], [(2020, 5)], 2021, limit: 2)
    == "2020 unchanged, 2021 dropped"
  expect statuses([], [(2020, 1), (2021, 1)], 2020, limit: 2) == "2020 added, 2021 new"
  expect statuses([(2020, 5)], [(2021, 6)], 2020, limit: 2) == "2020-2021 unseparated"
}

test "the payments for some years are known only if no lump is cut" {
  row = figures([(2020, 5), (2022, 3), (2023, 1)])
  expect paid_for(row, Period { first: 0, last: 2022 }) == big.Integer.from_int(8)
  expect paid_for(row, Period { first: 2021, last: 2023 }) == big.Integer.from_int(4)
  (first, last) = each((2022, 2023), (2020, 2021), (2023, 2024), (0, 2019))
  expect paid_for(row, Period { first, last }) is none
}
