// A corner that names a side in parts of a year.
import server/scenarios
import ./helpers/command { expect_stop }
import ./helpers/editions { expect_records, outcome, read_answering }
import ./models/books { Book, Omissions, Style }

const parts_of_a_year: List<Text> = [
  "quarter",
  "Quarters",
  "qtr",
  "(quarterly)",
  "half-year",
  "Half years",
  "semester",
  "month",
  "in months",
  "(mths)",
]

test "a corner may have such words without naming a side by them" {
  corner = each(
    "Paid to the third quarter",
    "Quarterly report",
    "Paid as of month-end",
    "Headquarters",
    "Semi-trailers",
    "Paid ($m)",
    `AY\Development (12 months)`,
  )
  expect part_of_a_year(corner, ["2021", "2022"], ["1", "2"]) is none
}

test "months are only the ages' unit on the side that has 12, 24 and so on" {
  expect part_of_a_year(each(`AY\Months`, "AY / months", "Months"), ["1"], ["24+", "12"]) is none
  expect part_of_a_year(each(`Month\Age`, "Month of loss"), ["1", "2"], ["12", "24"]) == :month
  expect part_of_a_year(`AY\Months`, ["2021"], ["12", each("13", "18", "0")]) == :month
  expect part_of_a_year(`AY\Semi-annual`, ["2021"], ["12", "24"]) == :half_year
}

test "quarters that the corner names aren't read as years" with scenarios {
  table = "Cumulative\nAccident year\\Development quarter,1,2,3,4\n2023,10,20,30,40\n"
  expect_stop(table, 1, "only whole years are read")
}

test "a corner that names a side in parts of a year is refused, unless its ages are 12, 24 and so on" (
  book: Book,
  style: Style,
  pick: u8,
  is_about_ages: Bool,
  names_both: Bool,
) {
  part = parts_of_a_year[Int(pick) % parts_of_a_year.size]
  var names: List<Text> = ["Accident year", "Paid"]
  at = if is_about_ages { 1 } else { 0 }
  names[at] = "{if is_about_ages { "Development" } else { "Accident" }} {part}"

  var rows = books.table_of(book, style, Omissions {})
  both = if style.is_transposed { names.reversed() } else { copy names }
  rows[0][0] = if names_both { both.join("\\") } else { copy names[at] }

  // A long corner mustn't push the headings off their columns.
  for edit row in rows {
    if style.separator == :padding { row[0] = row[0].pad_start(40) }
  }

  text = books.laid_out(rows, style)
  if is_about_ages and style.across == :months and part is "month" | "in months" | "(mths)" {
    expect_records(read_answering(text, book, style, Omissions {}), book, style)
  } else {
    expect outcome(text, book, style, Omissions {}).ends_with("only whole years are read")
  }

  // Any other title may have the same words.
  titled = "# {rows[0][0]}\n{books.written(book, style)}"
  expect_records(read_answering(titled, book, style, Omissions {}), book, style)
}
