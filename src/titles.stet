// What a table's titles say about its figures.
import ./basis { Basis }

const punctuation = ascii_set(" \t,;|:.()[]\"\\/")
const clause_ends = ascii_set("\t,;|:.()[]")

const basis_names: List<(Text, Basis)> = [
  (" cumulative ", :running),
  (" running total", :running),
  (" incremental ", :yearly),
  (" yearly payment", :yearly),
]

// Returns the titles in lower case, with one space before and after each word.
fn normalized(titles: [Text]) -> Text {
  words = titles.join(" ").lower_ascii().split_in(punctuation).map(word => copy word)
  " {words.filter(word => not word.is_empty()).join(" ")} "
}

// Returns none unless they name a kind of figure, and leave no doubt about it.
pub fn basis(titles: [Text]) -> Basis? {
  said = mentions(titles)
  first = try said.first()
  if said.all(each => each == first) { first } else { none }
}

pub fn mention_basis(titles: [Text]) -> Bool { not mentions(titles).is_empty() }

// What each name of a kind of figure says that the table holds, or none where that's in doubt.
fn mentions(titles: [Text]) -> List<Basis?> {
  var said = List<Basis?>()
  for title in titles {
    is_answered_no = normalized([title]).words().last() is some("no" | "false")
    for clause in title.split_in(clause_ends) {
      text = normalized([clause])
        .replace(" non-", " non ")
        .replace(" noncumulative ", " non cumulative ")
      for (name, kind) in basis_names {
        parts = text.split_text(name)
        for before in parts[..parts.size - 1] {
          said.push(if is_answered_no { none } else { meaning_after(before, kind) })
        }
      }
    }
  }

  said
}

// What a name means after these words of its clause. "Non-life cumulative" is still cumulative.
fn meaning_after(before: Str, named: Basis) -> Basis? {
  words = before.words().filter(word => word is not "-" | "–")
  if words.last() is some("not" | "non") {
    return if named == :running { :yearly } else { :running }
  }

  is_in_doubt = words.any(word => {
    word is "not" | "no" | "never" | "neither" | "nor" | "from" | "than" | "instead"
      or word.ends_with("n't")
      or word.ends_with("n’t")
  })

  if is_in_doubt { none } else { named }
}

// Finds the year in "as of 2024". A full date doesn't count, since it may be when the table was
// printed, and nor do two such years.
pub fn as_of(titles: [Text]) -> Int? {
  text = normalized(titles)
  [_, after] = text.split_text(" as of ") else return none
  [year, next, ..] = after.split(' ').list() else return none
  if next.parse_digits(10) is not none { return none }

  if year.size == 4 { Int(try year.parse_digits(10)) } else { none }
}

test "titles say what the figures are" {
  expect basis([each("Paid (CUMULATIVE)", "Running totals")]) == :running
  expect basis([each("Incremental, paid", "Yearly payments", "Non-cumulative", "not cumulative")])
    == :yearly
  expect basis([
    each(
      "Non-life cumulative",
      "Cumulative from 2021",
      "Not audited: cumulative",
      "Cumulative, not incremental",
    ),
  ]) == :running
  expect basis([each("Paid", "Decumulative", "Cumulative, from incremental")]) is none
}

test "titles give the latest calendar year" {
  expect as_of(["Motor", "Paid, as of 2024."]) == 2024
  expect as_of([each("2024", "as of 2025-03-31", "as of 31 March 2025", "as of 2023, as of 2024")])
    is none
}

test "a date or a span of years gives no year, whatever joins its parts" {
  date = each("2025_03_31", "2025_3", "31_03_2025", "2024_25", "2024_2025")
  expect as_of(["Paid as of {date.replace("_", each("-", "/", ".", " "))}"]) is none
}
