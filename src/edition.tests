import ./helpers/reading { read, totals }

test "future rows and columns may be listed" {
  expect totals(
    read(each(",1,2,3\n2021,5,7\n2022,6\n2023", ",2021,2022,2023\n2021,5,7\n2022,,6\n2023"))
  ) == "2021:5 2022:7/2022:6/"
}

test "a first edition has one figure" { expect totals(read("AY,1\n2021,5")) == "2021:5" }

test "calendar years that start late give totals, but not all payments" {
  late = ",2021,2022\n2020,4,9\n2021,5,7\n2022,,6"
  expect totals(read(late)) == "2020-2021:4 2022:9/2021:5 2022:7/2022:6"
  expect read(late, Choices { amounts: :yearly }) fails BadTable { .. }
  expect totals(read(",2021 & prior,2022\n2020,4,9\n2021,5,7\n2022,,6", Choices {
    amounts: :yearly,
  })) == "2020-2021:4 2022:13/2021:5 2022:12/2022:6"
}
