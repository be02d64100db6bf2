// Finds out whether a table's corner says that a side counts parts of a year.
import ./headings
import ./wording { Word }

pub table Part | plural: Str {
  quarter      | "quarters"
  half_year    | "half-years"
  month        | "months"
}

// `down` and `across` are the two sides' headings. One name alone could be meant for either.
pub fn part_of_a_year(corner: Str, down: [Text], across: [Text]) -> Part? {
  (first, some(second)) = corner.cut('\\')
    else return part_in(corner, are_ages_in_months(down) or are_ages_in_months(across))
  part_in(first, are_ages_in_months(down)) else part_in(second, are_ages_in_months(across))
}

fn are_ages_in_months(side: [Text]) -> Bool {
  starts = side.filter_map(cell => headings.parse(cell)?.low())
  starts.min() == 12 and starts.all(start => start % 12 == 0)
}

fn part_in(name: Str, has_ages_in_months: Bool) -> Part? {
  words = wording.words(name.lower_ascii().replace("semi-", "semi").replace("bi-", "bi"))
  for at, word in words {
    part = part_named(word.text) else continue
    (before, after) = (words[..at], words[at + 1..])
    if is_a_date(before, after) { continue }

    // "12 months" are whole years too.
    is_in_years = has_ages_in_months or text_at(before, at - 1) is "12" | "twelve"
    if part != :month or not is_in_years or is_of_accidents_or_calendar(before, after) {
      return part
    }
  }

  none
}

fn part_named(word: Str) -> Part? {
  match word {
    "quarter" | "quarters" | "quarterly" | "qtr" | "qtrs" | "q" | "aq" | "dq" => :quarter
    "half" | "halves" | "halfyear" | "halfyears" | "hy" | "semester" | "semesters" => :half_year
    "semiannual" | "biannual" => :half_year
    "month" | "months" | "monthly" | "mth" | "mths" | "mo" | "mos" => :month
    else => none
  }
}

// The corner is a title too, and "third quarter" or "monthly report" names no side.
fn is_a_date(before: [Word], after: [Word]) -> Bool {
  (previous, next) = (text_at(before, before.size - 1), text_at(after, 0))
  previous is "first" | "second" | "third" | "fourth" | "1st" | "2nd" | "3rd" | "4th"
    or next is "report" | "review"
    or (previous is "of" | "at" and next == "end")
}

// Only ages can be months, so "accident month" and "month of loss" never are.
fn is_of_accidents_or_calendar(before: [Word], after: [Word]) -> Bool {
  previous = before.last_where(word => word.text != "in")?.text else ""
  subject = if text_at(after, 0) == "of" { text_at(after, 1) } else { previous[..] }
  subject is "accident" | "origin" | "loss" | "calendar"
}

// It's empty if there's no such word.
fn text_at(words: [Word], at: Int) -> Str { words.get(at)?.text else "" }
