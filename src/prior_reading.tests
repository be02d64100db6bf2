// Reading a table with a Prior row. prior.tests compares such tables.
import server/scenarios { CommandResult, run_command }
import ./bad_table { BadTable }
import ./basis { Basis }
import ./drawing
import ./edition { Choices }
import ./helpers/command { expect_output, expect_stop, with_tool }
import ./helpers/editions { records_of }
import ./helpers/reading { read, totals, why_refused }
import ./helpers/samples { prior_2023, statutory_2023 }
import ./models/books { Book, Style }
import ./models/printings { Printing, Prior }

test "a Prior row's records have no ages, and no first year that isn't known" with scenarios {
  expected = """
    accident_year,first_age,last_age,first_calendar_year,last_calendar_year,paid,running_total
    2019 & prior,,,,2020,4100,4100
    2019 & prior,,,2021,2021,500,4600
    2019 & prior,,,2022,2022,250,4850
    2019 & prior,,,2023,2023,100,4950
    2020,1,1,2020,2020,500,500
    2020,2,2,2021,2021,400,900
    2020,3,3,2022,2022,200,1100
    2020,4,4,2023,2023,100,1200
    2021,1,1,2021,2021,550,550
    2021,2,2,2022,2022,450,1000
    2021,3,3,2023,2023,230,1230
    2022,1,1,2022,2022,600,600
    2022,2,2,2023,2023,480,1080
    2023,1,1,2023,2023,640,640

    """
  expect_output(prior_2023, "records -", expected)
}

test "every arrangement with a Prior row gives the book's own figures" (
  book: Book,
  style: Style,
  prior: Prior,
) {
  printing = Printing { book, style, prior }
  if printing.prior_year() is none { return }

  expected = printing.lines().flat_map(line => line.spans.map(((from, to)) => {
    "{line.place(from, to)},{line.paid(book, from, to)},{line.total(book, to)}"
  }))

  expect records_of(read(printing.text()).triangle) == expected
}

test "Prior alone takes its year from the heading beside it, however narrow the table is" {
  text = each(
    "AY,2021,2022\nPrior,300,400\n2021,500,700",
    "AY 2021 2022\n2021 500 700\nprior 300 400",
    "AY,CY2021,CY2022\nPrior,300,400\nAY2021,500,700",
    "Paid Prior 2021\n2021 300 500\n2022 400 700",
    "Paid, 2021, Prior\n2021, 500, 300\n2022, 700, 400",
    "2021 & prior,2022\nPrior,300,400\n2021,500,700",
    "Prior 2021\n2021 300 500\n2022 400 700",
    "Accident year Prior  2021\n2021            300   500\n2022            400   700",
  )
  expect totals(read(text)) == "2021 & prior:300 2022:400/2021:500 2022:700"
  expect totals(read("AY,2021\nPrior,1\n2021,5")) == "2021 & prior:1/2021:5"
}

test "Prior is refused anywhere but beside the oldest accident year" {
  expect read(
    each(
      "AY,2021,2022\nPrior,3,4",
      "AY,2021,2022\n2020,3,4\nPrior,3,4\n2021,5,7",
      "AY,2021,2022\n2020,3,4\n2021,5,7\nPrior,3,4",
      "AY,2021,2022\nPrior,3,4\nPrior,3,4\n2021,5,7",
      "AY,2021,2022\nPrior,3,4\n2020 & prior,3,4\n2021,5,7",
      "AY,1,2\nPrior,3,4\n1,5,7\n2,6",
      "AY,Prior,2022\n2020,4,9\n2021,5,7\n2022,,6",
      "AY,2021,2022\nPrior,3,4\nCY2021,5,7\nCY2022,,6",
    )
  ) fails BadTable { .. }
}

test "a Prior row's year has to agree with the next heading, and with a choice" {
  expect why_refused(",2021,2022\n{each(2019, 2021)} & prior,3,4\n2021,5,7\n2022,,6")
    .contains("as right: accident year 2021 can't follow")
  expect why_refused(",2021\n2020 & prior,3\n2021,5", Choices { first_year: 2021 })
    == "its oldest accident year is 2020 & prior, and not 2021"
}

test "a lump of accident years is refused as such, unless it's a Prior row" {
  expect why_refused(",2021,2022\n2019-2020,3,4\n2021,5,7\n2022,,6")
    .contains("as right: accident years can't be lumped together")
  expect totals(read(",2021,2022\n2020 & prior,3,4\n2021,5,7\n2022,,6"))
    == "2021 & prior:3 2022:4/2021:5 2022:7/2022:6"
}

test "one column of lumped calendar years isn't taken for a Prior row" {
  expect totals(read(each(",2021 & prior\n2020,4\n2021,5", ",2021 & prior,2022\n2020,4\n2021,5")))
    == "2020-2021:4/2021:5"
  expect totals(read(",2021 & prior\n2020,0")) == "2020-2021:0"
  expect totals(read(",2021 & prior\n2021,4\n2022,5")) == "2021 & prior:4 2022:5"
}

test "a Prior row is refused without calendar headings" {
  text = each(
    "AY,1,2,3\n<=2020,3,4,5\n2021,5,7\n2022,6",
    "AY,12,24,36\n<=2020,3,4,5\n2021,,5,7\n2022,,,6",
    "Age,<=2020,2021,2022\n1,3,5,6\n2,4,7\n3,5",
    "<=2020,300,400\n2021,500,700\n2022,,600",
  ).replace("<=2020", each("<=2020", "Prior"))
  expect why_refused(text).contains("a Prior row has no ages, so it needs calendar headings")
}

test "a Prior row against ages is refused" with scenarios {
  table = "Cumulative paid\nAY,12,24,36,48\nPrior,900,1400,1600,1700\n2021,550,1000,1230\n2022,600,1080\n2023,640\n"
  expect_stop(table, 1, "as left: a Prior row has no ages, so it needs calendar headings")
}

test "a Prior row's yearly payments need a first column that holds all earlier years" {
  expect why_refused(
    "Incremental\n,{each("2021", "2015-2021")},2022\n<=2020,3,4\n2021,5,7\n2022,,6"
  ) == "its yearly payments start after accident year 2020 & prior does, so the totals are unknown"
}

test "a zero in a Prior row's first cell is a restart, and any other zero is a figure" {
  zero = each("000", "0", "0.00", "(0)", "-0")
  expect totals(read(",2021,2022,2023\nPrior,{zero},0,4\n2021,0,7,8"))
    == "2022:0 2023:4/2021:0 2022:7 2023:8"
  expect read(",2021,2022\nPrior,XXX,4\n2021,5,7") fails BadTable { .. }
}

test "a restart needs no lumped heading, though the next row's payments may" {
  expect totals(read("Incremental\n,2021,2022,2023\nPrior,000,3,4\n2021,5,2,1"))
    == "2022:3 2023:7/2021:5 2022:7 2023:8"
  expect why_refused("Incremental\n,2021,2022\nPrior,000,3\n2020,4,1\n2021,5,2")
    == "its yearly payments start after accident year 2020 does, so the totals are unknown"
}

test "a recovery just after a restart isn't a fall" {
  expect read(",2021,2022\nPrior,000,-4\n2021,5,7").is_basis_assumed
}

test "a restart is drawn as 000 and shown by inspect, and has no record" with scenarios {
  yearly = """
    # Yearly payments as of 2023
    Accident year\\Calendar year,2020,2021,2022,2023
    2019 & prior,000,500,250,100
    2020,500,400,200,100
    2021,,550,450,230
    2022,,,600,480
    2023,,,,640

    """
  inspected = """
    Layout:          right (accident years down, calendar years across)
    Amounts:         running totals
    Accident years:  2019 & prior, 2020-2023
    Restart:         2019 & prior restarts from 000 at the end of 2020
    As of:           2023
    Lumped:          nothing
    Figures:         13

    """
  with_tool(() => {
    expect run_command("convert - --to yearly --csv", input: statutory_2023)
      == CommandResult { stdout: yearly }
    expect run_command("inspect -", input: statutory_2023) == CommandResult { stdout: inspected }
    expect run_command("records -", input: yearly).stdout.lines()[1]
      == "2019 & prior,,,2021,2021,500,500"
  })
}

test "a Prior row across the top is drawn down the side" with scenarios {
  table = "Incremental paid\nPaid in,2023,2022,2021 and earlier\n2022 & prior,,600,7000\n2023,640,480,430\n"
  drawn = """
    # Running totals as of 2023
    Accident year\\Calendar year,2022 & prior,2023
    2021 & prior,7000,7430
    2022,600,1080
    2023,,640

    """
  with_tool(() => {
    expect run_command("convert - --to running --csv", input: table)
      == CommandResult { stdout: drawn }
    expect run_command("inspect -", input: table).stdout.lines()[2..5] == [
      "Accident years:  2021 & prior, 2022-2023",
      "As of:           2023",
      "Lumped:          calendar years 2022 & prior",
    ]
  })
}

test "a Prior row survives being written one way and then the other" (
  book: Book,
  style: Style,
  prior: Prior,
  via: Basis,
  is_csv: Bool,
) {
  printing = Printing { book, style, prior }
  if printing.prior_year() is none { return }

  original = read(printing.text()).triangle
  converted = read(drawing.table(original, via, is_csv)).triangle
  restored =
    read(drawing.table(converted, if via == :yearly { :running } else { :yearly }, is_csv)).triangle
  expect restored.rows == original.rows
  expect restored.as_of == original.as_of
}
