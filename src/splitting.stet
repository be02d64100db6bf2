// Splits a text into lines and each line into pieces, whatever separates them.
import csv
import unicode
import ./bad_table { BadTable }
import ./cell_text { has_digit, is_blank, is_words }
import ./spacing { Piece, Span }

pub data SplitLine { number: Int, text: Text, pieces: List<Piece> }

// The text of each piece that isn't blank.
pub fn SplitLine.filled(self) -> List<Text> {
  @pieces.map(piece => copy piece.text).filter(cell => not is_blank(cell))
}

// Where the first piece that isn't blank is.
pub fn SplitLine.first_filled(self) -> Int {
  @pieces.find_where(piece => not is_blank(piece.text)) else panic("blank lines were dropped")
}

pub fn SplitLine.first_piece(self) -> read Piece { @pieces[@first_filled()] }

// A title or a footnote, and its line.
pub data Caption { number: Int, text: Text }

pub data SplitText {
  comments: List<Caption>,  // what follows the # that starts a line
  lines: List<SplitLine>,   // all the others, even empty ones
  is_spaced: Bool,          // only spaces separate the pieces
}

const cell_ends = ascii_set(",;|\t ")

pub fn split(text: Str) -> SplitText {
  var comments = List<Caption>(), numbered = List<(Int, Str)>()
  plain = text.trim_prefix("\u{feff}").replace("\r\n", "\n").replace("\r", "\n")
  na_rows = rows_starting_with_na(plain.lines())
  for index, line in plain.lines() {
    if line.trim().strip_prefix("#") is some(comment) and not na_rows.has(index) {
      comments.push(Caption { number: index + 1, text: comment })
    } else {
      numbered.push((index + 1, line))
    }
  }

  separator = find_separator(numbered.map(entry => entry.1))
  lines = numbered.map(((number, line)) => SplitLine {
    number,
    text: line,
    pieces: split_line(separator, number, line),
  })

  SplitText { comments, lines, is_spaced: separator is none }
}

// The indexes of the lines whose # starts a blank cell, and not a title.
fn rows_starting_with_na(lines: [Str]) -> Set<Int> {
  var rows = Set<Int>()
  if not lines.any(line => starts_like_na(line)) { return rows }

  // Where the first cell ends depends on the separator, which these lines may be needed to show.
  separator =
    find_separator(lines.filter(line => starts_like_na(line) or not line.trim().starts_with("#")))
  for index, line in lines {
    if starts_like_na(line) and is_row(line.trim(), separator) { rows.add(index) }
  }

  rows
}

fn starts_like_na(line: Str) -> Bool { line.trim().first_bytes(4).equals_no_case_ascii("#n/a") }

// A row with the wrong separator counts too, so that it's refused and not skipped.
fn is_row(line: Str, separator: csv.Separator?) -> Bool {
  spaced = spacing.split(line, cell => not is_words(cell))
  first_cell = match separator {
    some(character) => unicode.trim(line.cut(character).0)
    none => copy spaced[0].text
  }

  is_blank(first_cell)
    or not line.split_in(cell_ends).any(cell => is_words(cell))
    or not spaced.any(piece => is_words(piece.text))
}

// Returns none if only spaces separate the cells.
fn find_separator(lines: [Str]) -> csv.Separator? {
  with_digits = lines.filter(line => has_digit(line))
  separators: [csv.Separator; 3] = ['\t', '|', ';']
  for separator in separators {
    count = with_digits.count(line => line.has(separator))
    if count > 0 and count * 2 >= with_digits.size { return separator }
  }

  // Where spaces separate the numbers, a comma marks thousands.
  spaced = with_digits.count(line => {
    has_spaced_numbers(line) or (line.trim().contains("  ") and not line.has(','))
  })

  with_commas = with_digits.count(line => {
    is_split_by_commas(line) and not (is_prose(line) and is_words(line.cut(',').0.trim()))
  })

  if with_commas > spaced { ',' } else { none }
}

// In `5+  1,000` or `2022  -  1,000`, a cut at the comma would leave two numbers in one cell.
fn is_split_by_commas(line: Str) -> Bool {
  line.has(',') and not has_spaced_numbers(line) and line.split(',').all(cell => {
    cell.words().filter(word => has_digit(word)).size <= 1 or not is_words(cell.trim())
  })
}

// Whether a line is spaced as a sentence is, and not set out in columns.
pub fn is_prose(line: Str) -> Bool {
  rest = line.trim().replace(", ", " ").replace("; ", " ")
  not rest.contains("  ") and rest.find_in(ascii_set("\t|;,")) is none
}

fn has_spaced_numbers(line: Str) -> Bool {
  words = line.words().map(word => word.trim_chars(ascii_set("()-")))
  for i in 1..words.size {
    is_after_number = has_digit(words[i - 1].cut_last(',').1 else words[i - 1])
    if is_after_number and has_digit(words[i].first_bytes(1)) { return true }
  }

  false
}

fn split_line(separator: csv.Separator?, number: Int, line: Str) -> List<Piece> {
  if separator is some(character) { return split_at(character, number, line) }

  spacing.split(line, cell => not is_words(cell))
}

fn split_at(separator: csv.Separator, number: Int, line: Str) -> List<Piece> {
  repaired =
    csv.repair(line, separator, csv.Leniency { quotes: :allow_stray, trim_around_quotes: true })
  rows = csv.rows(repaired, separator) catch e {
    fail BadTable { reason: "line {number}: {e.kind.message()}" }
  }

  cells = rows.flat_map(row => row)
  List.filled_by(cells.size, i => Piece {
    text: unicode.trim(cells[i]),
    span: Span { start: i, end: i + 1 },
  })
}
