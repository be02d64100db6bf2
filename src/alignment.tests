import big

// Makes accident year 2020's figures from each one's last year and payment.
fn figures(payments: [(Int, Int)]) -> List<Figure> {
  var made = List<Figure>(), first = 2020, total = 0
  for (last, paid) in payments {
    total += paid
    made.push(Figure {
      period: Period { first, last },
      paid: big.Integer.from_int(paid),
      total: big.Integer.from_int(total),
    })

    first = last + 1
  }

  made
}

fn statuses(earlier: [(Int, Int)], later: [(Int, Int)], cutoff: Int) -> Text {
  align(figures(earlier), figures(later), cutoff)
    .map(each => "{each.period} {each.status.name}")
    .join(", ")
}

test "a payment moved between past years isn't new" {
  expect statuses(
    [(2020, 5), (2021, 3), (2022, 1)],
    [(2020, 4), (2021, 4), (2022, 1), (2023, 2)],
    2022,
  ) == "2020 rewritten, 2021 rewritten, 2022 unchanged, 2023 new"
}

test "a lump is compared with the sum of the years in it" {
  expect statuses([(2020, 5), (2021, 3)], [(2021, 8), (2022, 1)], 2021)
    == "2020-2021 unchanged, 2022 new"
  expect statuses([(2021, 8)], [(2020, 5), (2021, 4), (2022, 1)], 2021)
    == "2020-2021 rewritten, 2022 new"
}

test "a lump across the cutoff is neither new nor rewritten" {
  expect statuses([(2020, 5), (2022, 3)], [(2020, 5), (2023, 4)], 2022)
    == "2020 unchanged, 2021-2023 unseparated"
  expect statuses([(2020, 5)], [(2020, 5), (2023, 4)], 2022)
    == "2020 unchanged, 2021-2023 unseparated"
}

test "history that one edition leaves out isn't read as zero" {
  expect statuses([(2020, 5), (2021, 3)], [(2020, 5)], 2021) == "2020 unchanged, 2021 dropped"
  expect statuses([], [(2020, 5), (2021, 3), (2022, 1)], 2021) == "2020-2021 added, 2022 new"
  expect statuses([], [], 2021) == ""
}
