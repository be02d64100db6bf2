// What a table's titles say about its figures.
import ./basis { Basis }

const punctuation = ascii_set(" \t,;|:.()[]\"\\/")

// Returns the titles in lower case, with one space before and after each word.
fn normalized(titles: [Text]) -> Text {
  words = titles.join(" ").lower_ascii().split_in(punctuation).map(word => copy word)
  " {words.filter(word => not word.is_empty()).join(" ")} "
}

// Returns none if they name neither kind of figure, or both.
pub fn basis(titles: [Text]) -> Basis? {
  var text = normalized(titles)
  for negated in [" non-cumulative ", " noncumulative ", " non cumulative ", " not cumulative "] {
    text = text.replace(negated, " incremental ")
  }

  is_running = text.contains(" cumulative ") or text.contains(" running total")
  is_yearly = text.contains(" incremental ") or text.contains(" yearly payment")
  if is_running == is_yearly { none } else if is_running { :running } else { :yearly }
}

// Finds the year in "as of 2024". A full date doesn't count, since it may be when the table was
// printed, and nor do two such years.
pub fn as_of(titles: [Text]) -> Int? {
  text = normalized(titles)
  [_, after] = text.split_text(" as of ") else return none
  (year, _) = after.cut(' ')
  if year.size == 4 { Int(try year.parse_digits(10)) } else { none }
}

test "titles say what the figures are" {
  expect basis([each("Paid (CUMULATIVE)", "Running totals")]) == :running
  expect basis([each("Incremental, paid", "Yearly payments", "Non-cumulative", "not cumulative")])
    == :yearly
  expect basis([each("Paid", "Decumulative", "Cumulative, from incremental")]) is none
}

test "titles give the latest calendar year" {
  expect as_of(["Motor", "Paid, as of 2024."]) == 2024
  expect as_of([each("2024", "as of 2025-03-31", "as of 31 March 2025", "as of 2023, as of 2024")])
    is none
}
