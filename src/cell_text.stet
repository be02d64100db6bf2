// What a cell's text can be, wherever it stands.
import ./amounts
import ./headings

// These stand for a blank, and never for zero.
pub fn is_blank(cell: Str) -> Bool {
  cell.lower_ascii() is "" | "-" | "–" | "—" | "." | "na" | "n/a" | "#n/a" | "xxx"
}

pub fn has_digit(text: Str) -> Bool { text.bytes.any(byte => byte.is_digit()) }

// Whether a cell is neither a figure, a heading nor a blank. `Prior` counts as words, since a title
// or a corner may have it, and only its place makes it a heading.
pub fn is_words(cell: Str) -> Bool {
  not is_blank(cell) and amounts.parse(cell) is none and headings.parse(cell) is none
}

// What stands before a cell's last word, if that's `Prior`. One space may have joined it to a
// corner.
pub fn before_prior(cell: Str) -> Str? {
  if headings.is_prior(cell) { return "" }

  (before, some(last)) = cell.cut_last(' ') else return none
  if headings.is_prior(last) and is_words(cell) { before } else { none }
}
