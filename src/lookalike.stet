// Tells whether a line could be a row or headings, though it isn't written as its table is.
import unicode
import ./amounts
import ./cell_text
import ./headings
import ./spacing

// Whether it ends in two or more numbers, or has nothing else. Headings such as `Age 2` count as
// numbers, and blanks are passed over.
pub fn ends_in_numbers(line: Str) -> Bool {
  plain = bare_words(line).join(" ")
  if not plain.char_list().any(character => unicode.is_letter(character)) {
    return cell_text.has_digit(plain)
  }

  [before, last] = spacing.split(plain, cell => is_number(cell)).last_items(2) else return false
  is_number(before.text) and is_number(last.text)
}

fn is_number(cell: Str) -> Bool {
  headings.parse(cell) is not none
    or (cell_text.has_digit(cell)
      and cell.char_list().all(each => each is '0'..='9' | ',' | '.' | '\'' | '’'))
}

// The words between any separators, without currency signs, quotes, brackets or footnotes' marks.
fn bare_words(line: Str) -> List<Text> {
  var words = List<Text>()
  for chunk in unicode.split_where(
    without_currency(line),
    each => each.is_space() or each is ';' | '|',
  ) {
    parts = if amounts.parse(unmarked(chunk)) is none { chunk.split(',').list() } else { [chunk] }
    for part in parts {
      word = if part == "&" { part } else { unmarked(part) }
      is_blank = cell_text.is_blank(part.trim_chars("\"")) or word.is_empty()
      if not is_blank { words.push(word) }
    }
  }

  // It may be the last of the accident years, where they run backward.
  if words.last() is some(last) and headings.is_prior(last) and not words.has("&") {
    _ = words.pop()
  }

  words
}

fn unmarked(word: Str) -> Str {
  unicode.trim_where(word, each => not unicode.is_letter(each) and not each.is_digit())
}

fn is_currency(character: Char) -> Bool { unicode.category(character) == :currency_symbol }

pub fn has_currency(line: Str) -> Bool { line.char_list().any(each => is_currency(each)) }

// Puts a space for each currency sign, and for the letters in one such as `US$`.
fn without_currency(line: Str) -> Text {
  parts = unicode.split_where(line, each => is_currency(each))
  var plain = ""
  for part in parts[..parts.size - 1] {
    (before, letters) = unicode.split_suffix_where(part, each => unicode.is_letter(each))
    plain.add("{if letters.size <= 3 { before } else { part }} ")
  }

  plain + parts[parts.size - 1]
}

test "a row or headings end in numbers, however they're written" {
  expect ends_in_numbers(
    each(
      "$1,100",
      "(US$ 1,100)*",
      "-£100 - n/a",
      `"$1,100","$1,150",#N/A`,
      "Total,100,150",
      "Paid 1.100,50 €; 1.150,50 €",
      "2021:100:150",
      "Origin\u{a0}1\u{a0}2\u{a0}3+",
      "AY Dev 1 Dev 2",
      "AY 12 months 24 months",
      "AY 2021 2020 & prior",
      "AY 2022 2021 Prior",
    )
  )
}

test "a title may end in one number" {
  expect not ends_in_numbers(
    each(
      "",
      "Paid ($)",
      "Paid in $1,000",
      "Paid as of 2023",
      "Paid as of 2023 ($000s)",
      "Paid as of 31 December 2023",
      "Motor 2015 to 2016",
      "Motor 2023/24",
      "Printed 2024-03-15",
    )
  )
}
