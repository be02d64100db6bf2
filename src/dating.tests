// The edition's latest year, whether its titles, its shape or --as-of gives it.
import server/scenarios
import ./bad_table { BadTable }
import ./edition { Choices, Question, Year }
import ./helpers/command { expect_refusal, expect_stop }
import ./helpers/reading { marks, read, totals }
import ./models/books { Book, Omissions, Style }
import ./titles

// Each gives the year 2023. A tilde stands for any mark.
const datings: List<Text> = [
  "as of~2023",
  "AS~AT 2023",
  "as of year-end~2023",
  "as at~year end 2023",
  "as of December 31,~2023",
  "as at~31 December 2023",
]

const sequels: List<Text> = [
  "",
  "unaudited",
  "000 omitted",
  "000",
  " 3 accident years",
  " 12 months",
  " 1,000s",
  " 2022 restated",
  "\n# 24",
  "as of 2023",
  "\n# Printed as of 15 March 2024",
]

test "titles give the latest calendar year" {
  expect titles.as_of(["Motor", "Paid, as of 2024."]) == 2024
  expect titles.as_of([
    each("2024", "as of 2025-03-31", "as of 31 March 2025", "as of 2023, as of 2024"),
  ]) is none
}

test "a date or a span of years gives no year, whatever joins its parts" {
  date = each("2025_03_31", "2025_3", "31_03_2025", "2024_25", "2024_2025")
  expect titles.as_of(["Paid as of {date.replace("_", each("-", "/", ".", " "))}"]) is none
}

test "other dates and spans give no year, however they're written" {
  date = each(
    "2023–24",
    "2023 / 24",
    "2023 - 2024 (gross)",
    "2023 to 2024",
    "2023 and 2022",
    "2023, 2024",
    "year-end 2023/24",
    "2023-12-31",
    "2023 06 30, unaudited",
    "2023-Jun-30",
    "2023-Q2",
    "2023Q2",
    "20231231",
    "45291",
    "31/12/2023",
    "June 30, 2023",
    "December 30, 2023",
    "December 2023",
  )
  expect titles.as_of(["Paid as {each("of", "at")} {date}"]) is none
}

test "the year counts whatever touches or follows it, and however often it's given" {
  (dating, sequel) = (each(datings), each(sequels))
  for inner in marks() {
    for outer in marks() {
      title = "Paid{outer}{dating.replace("~", inner)}{outer}{sequel}"
      expect (title, titles.as_of(title.lines().map(line => copy line))) == (title, 2023)
    }
  }
}

test "a title's full date isn't taken for the latest calendar year" {
  expect read("# as of 2025.03.31\n,1,2+\n2020,4,9\n2021,5,7") fails Question { topic: :as_of, .. }
}

test "a lump ends with the edition" {
  expect totals(read(",1,2+\n2020,4,9\n2021,5,7\n2022,6"))
    == "2020:4 2021-2022:9/2021:5 2022:7/2022:6"
  expect read(",1,2+\n2020,4,9\n2021,5,7") fails Question { topic: :as_of, .. }
  expect totals(read("# as of 2023\n,1,2+\n2020,4,9\n2021,5,7"))
    == "2020:4 2021-2023:9/2021:5 2022-2023:7"
}

test "the latest calendar year can't be after the last calendar heading" {
  table = ",2021,2022\n2021,5,7\n2022,,6"
  (text, choices) =
    each(("# as of 2023\n{table}", Choices {}), (copy table, Choices { as_of: 2023 }))
  expect read(text, choices) fails BadTable {
    reason: "it's said to be as of 2023, but its calendar years end with 2022",
  }
}

test "zeros in future cells aren't taken for figures" {
  expect read(",1,2\n2021,5,7\n2022,6,0") fails Question { topic: :as_of, .. }
  expect read(",1,2\n2021,5,7\n2022,6,0", Choices {
    as_of: 2022,
    amounts: :yearly,
  }) fails BadTable { reason: "as of 2022, line 3, column 3 has a figure, but is in the future" }
}

test "a written 0 is a figure, unless a title or a choice puts it in the future" {
  choices = Choices { layout: :left, amounts: :yearly, first_year: 2021 }
  expect totals(read("5,0,0", choices)) == "2021:5 2022:5 2023:5"
  expect read("5,0,0", Choices { ..choices, as_of: 2021 }) fails BadTable {
    reason: "as of 2021, line 1, column 2 has a figure, but is in the future",
  }

  expect read("# as of 2022\n5,0,0", choices) fails BadTable {
    reason: "as of 2022, line 2, column 3 has a figure, but is in the future",
  }
}

test "--as-of refuses a future that's filled with zeros" with scenarios {
  filled = "Incremental\nAY,1,2\n2021,5,7\n2022,6,0\n"
  expect_stop(filled, 3, "--as-of")
  expect_refusal(
    filled,
    "as of 2022, line 4, column 3 has a figure, but is in the future",
    "--as-of 2022",
  )
}

test "zeros after a title's year are refused, whatever follows the year" with scenarios {
  table = "AY,2021,2022,2023,2024\n2021,100,150,175,0\n2022,,110,160,0\n2023,,,120,0\n"
  text = each(
    "Cumulative paid as of 2023 (000 omitted)\n{table}",
    "# Cumulative paid as of 2023\n# 3 accident years\n{table}",
    "Cumulative paid as of 2023\n{table}# Unaudited as of 2023\n",
  )
  expect_stop(text, 1, "as of 2023, line")
  expect_stop(text, 1, "has a figure, but is in the future")
}

test "zeros after the title's year are refused, however many falls they make" {
  expect read("Motor, cumulative as of 2021\nAY,1,2\n2021,5,0") fails BadTable { .. }
}

test "a 0 after the titles' year is a figure only if a choice moves the year" (
  book: Book,
  any_style: Style,
  picks: [u8; 3],
) {
  // The edition that follows the book's, with nothing paid in its last year.
  style = Style { ..any_style, is_running: false, lumped_columns: 0, paired_column: none }
  year = book.last_accident_year()
  var next = Book { ..book, runs_off: true }
  for edit row in next.payments { row[year + 1 - books.first_year] = 0 }

  mark = marks()[Int(picks[0]) % marks().size]
  dating = datings[Int(picks[1]) % datings.size].replace("~", mark)
  sequel = sequels[Int(picks[2]) % sequels.size]
  title = "# Incremental {dating}{mark}{sequel}".replace("2023", "{year}")
  text = "{title}\n{books.written(next, style, Omissions { title: true })}"

  expect edition.parse(text, Choices { amounts: :yearly, as_of: Year(year + 1) }).triangle.as_of
    == year + 1
  _ = edition.parse(text, Choices { amounts: :yearly }) catch BadTable(bad) {
    expect bad.reason.starts_with("as of {year}") and bad.reason.ends_with("is in the future")
    return
  }

  panic("the zeros were read")
}
