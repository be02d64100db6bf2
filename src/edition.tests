import ./helpers/reading { read, totals, why_refused }

test "future rows and columns may be listed" {
  expect totals(
    read(each(",1,2,3\n2021,5,7\n2022,6\n2023", ",2021,2022,2023\n2021,5,7\n2022,,6\n2023"))
  ) == "2021:5 2022:7/2022:6/"
}

test "a first edition has one figure" { expect totals(read("AY,1\n2021,5")) == "2021:5" }

test "calendar years that start late give totals, but not all payments" {
  late = ",2021,2022\n2020,4,9\n2021,5,7\n2022,,6"
  expect totals(read(late)) == "2020-2021:4 2022:9/2021:5 2022:7/2022:6"
  expect read(late, Choices { amounts: :yearly }) fails BadTable { .. }
  expect totals(read(",2021 & prior,2022\n2020,4,9\n2021,5,7\n2022,,6", Choices {
    amounts: :yearly,
  })) == "2020-2021:4 2022:13/2021:5 2022:12/2022:6"
}

test "a lump of accident years is refused as such, unless it's a Prior row" {
  expect why_refused(",2021,2022\n2019-2020,3,4\n2021,5,7\n2022,,6")
    .contains("as right: accident years can't be lumped together")
  expect totals(read(",2021,2022\n2020 & prior,3,4\n2021,5,7\n2022,,6"))
    == "2021 & prior:3 2022:4/2021:5 2022:7/2022:6"
}

test "a Prior row's year has to agree with the next heading, and with a choice" {
  expect why_refused(",2021,2022\n{each(2019, 2021)} & prior,3,4\n2021,5,7\n2022,,6")
    .contains("as right: accident year 2021 can't follow")
  expect why_refused(",2021\n2020 & prior,3\n2021,5", Choices { first_year: 2021 })
    == "its oldest accident year is 2020 & prior, and not 2021"
}

test "a Prior row is refused without calendar headings" {
  text = each(
    "AY,1,2,3\n<=2020,3,4,5\n2021,5,7\n2022,6",
    "AY,12,24,36\n<=2020,3,4,5\n2021,,5,7\n2022,,,6",
    "Age,<=2020,2021,2022\n1,3,5,6\n2,4,7\n3,5",
    "<=2020,300,400\n2021,500,700\n2022,,600",
  ).replace("<=2020", each("<=2020", "Prior"))
  expect why_refused(text).contains("a Prior row has no ages, so it needs calendar headings")
}

test "a Prior row's yearly payments need a first column that holds all earlier years" {
  expect why_refused(
    "Incremental\n,{each("2021", "2015-2021")},2022\n<=2020,3,4\n2021,5,7\n2022,,6"
  ) == "its yearly payments start after accident year 2020 & prior does, so the totals are unknown"
}

test "one column of lumped calendar years isn't taken for a Prior row" {
  expect totals(read(each(",2021 & prior\n2020,4\n2021,5", ",2021 & prior,2022\n2020,4\n2021,5")))
    == "2020-2021:4/2021:5"
  expect totals(read(",2021 & prior\n2020,0")) == "2020-2021:0"
  expect totals(read(",2021 & prior\n2021,4\n2022,5")) == "2021 & prior:4 2022:5"
}

test "Prior alone takes its year from the heading beside it, however narrow the table is" {
  text = each(
    "AY,2021,2022\nPrior,300,400\n2021,500,700",
    "AY 2021 2022\n2021 500 700\nprior 300 400",
    "AY,CY2021,CY2022\nPrior,300,400\nAY2021,500,700",
    "Paid Prior 2021\n2021 300 500\n2022 400 700",
    "Paid, 2021, Prior\n2021, 500, 300\n2022, 700, 400",
    "2021 & prior,2022\nPrior,300,400\n2021,500,700",
    "Prior 2021\n2021 300 500\n2022 400 700",
    "Accident year Prior  2021\n2021            300   500\n2022            400   700",
  )
  expect totals(read(text)) == "2021 & prior:300 2022:400/2021:500 2022:700"
  expect totals(read("AY,2021\nPrior,1\n2021,5")) == "2021 & prior:1/2021:5"
}

test "Prior is refused anywhere but beside the oldest accident year" {
  expect read(
    each(
      "AY,2021,2022\nPrior,3,4",
      "AY,2021,2022\n2020,3,4\nPrior,3,4\n2021,5,7",
      "AY,2021,2022\n2020,3,4\n2021,5,7\nPrior,3,4",
      "AY,2021,2022\nPrior,3,4\nPrior,3,4\n2021,5,7",
      "AY,2021,2022\nPrior,3,4\n2020 & prior,3,4\n2021,5,7",
      "AY,1,2\nPrior,3,4\n1,5,7\n2,6",
      "AY,Prior,2022\n2020,4,9\n2021,5,7\n2022,,6",
      "AY,2021,2022\nPrior,3,4\nCY2021,5,7\nCY2022,,6",
    )
  ) fails BadTable { .. }
}

test "a zero in a Prior row's first cell is a restart, and any other zero is a figure" {
  zero = each("000", "0", "0.00", "(0)", "-0")
  expect totals(read(",2021,2022,2023\nPrior,{zero},0,4\n2021,0,7,8"))
    == "2022:0 2023:4/2021:0 2022:7 2023:8"
  expect read(",2021,2022\nPrior,XXX,4\n2021,5,7") fails BadTable { .. }
}

test "a restart needs no lumped heading, though the next row's payments may" {
  expect totals(read("Incremental\n,2021,2022,2023\nPrior,000,3,4\n2021,5,2,1"))
    == "2022:3 2023:7/2021:5 2022:7 2023:8"
  expect why_refused("Incremental\n,2021,2022\nPrior,000,3\n2020,4,1\n2021,5,2")
    == "its yearly payments start after accident year 2020 does, so the totals are unknown"
}

test "a recovery just after a restart isn't a fall" {
  expect read(",2021,2022\nPrior,000,-4\n2021,5,7").is_basis_assumed
}
