// Finds the year in a phrase such as "as of 2024".
import unicode
import ./wording { Word }

// A phrase's year, and how many words the phrase takes.
pub data Phrase { year: Int, size: Int }

const year_ends: List<Text> = ["year end", "december 31", "31 december"]

const months =
  "january february march april may june july august september october november december"

// Reads the phrase that the words start with. No date but the year's end counts, since it may be
// when the table was printed.
pub fn phrase_at(words: [Word]) -> Phrase? {
  if not ["as of", "as at"].any(start => wording.starts_with(words, start)) { return none }

  at = if year_ends.any(end => wording.starts_with(words[2..], end)) { 4 } else { 2 }
  (digits, rest) = unicode.split_prefix_where((try words.get(at)).text, each => each.is_digit())
  if digits.size is not 4 | 5 or rest.bytes.any(byte => byte.is_digit()) { return none }

  year = try digits.to_int()
  if starts_a_date_or_span(year, words[at + 1..]) { none } else { Phrase { year, size: at + 1 } }
}

fn starts_a_date_or_span(year: Int, after: [Word]) -> Bool {
  next = after.first() else return false

  // As in 2023/24, 2023-06-30, 2023-Q2 or 2023-Jun.
  if next.is_hyphenated() or next.gap is "–" | "/" | "." | "_" {
    return next.text.bytes.any(byte => byte is '1'..='9')
      or (next.text.size >= 3 and months.words().any(month => month.starts_with(next.text)))
  }

  // Numbers that are set further off have to end their clause, as in "2023 3 lines" they don't.
  is_linked = next.gap == " " and next.text is "to" | "and" | "or"
  match closing_numbers(after[if is_linked { 1 } else { 0 }..]) {
    [other] => 0 < (other - year).abs() < 100
      or other == (year + 1) % 100
      or (next.gap == " " and 1 <= other <= 12)
    [month, day] => 1 <= month <= 12 and 1 <= day <= 31
    else => false
  }
}

// The numbers that these words start with, if the clause has nothing else.
fn closing_numbers(words: [Word]) -> List<Int> {
  var numbers = List<Int>()
  for word in words {
    if word.text.to_int() is some(number) and joins_numbers(word.gap) {
      numbers.push(number)
    } else {
      is_inside_number = word.gap is "," | "." | ":"
      return if word.starts_clause() and not is_inside_number { numbers } else { [] }
    }
  }

  numbers
}

fn joins_numbers(gap: Str) -> Bool {
  gap.replace("\u{a0}", "").replace(" ", "") is "" | "-" | "–" | "—" | "/" | "&" | ","
}
