// Decides which lines above a table are titles. A wrong guess either way would move or lose
// figures, so a line that could be either is refused until it starts with #, which makes it a
// comment.
//
// 1. `Boundary.new` goes by the lines' own words and numbers, before there are any columns.
// 2. `Boundary.confirm` looks again at the lines on either side, once the headings are known.
// 3. `Boundary.refusal` suggests the # if the first line, which could be a title, can't be read.
import ./amounts
import ./bad_table { BadTable }
import ./cell_text { before_prior, has_digit, is_words }
import ./frame { Frame, looks_like_headings }
import ./headings
import ./lookalike
import ./splitting { SplitLine, is_prose }
import ./table_lines { Line }

// Where the titles end and the table starts. Lines go by their numbers.
pub type Boundary {
  pub readonly first_line: Int,
  // The last few titles and the first line, if they end in numbers. They may be on the wrong side.
  doubtful: List<Int>,
}

// What a line that starts with words is taken for.
type Verdict = title | headings | unclear

const title_advice = "(if it's a title, start it with #)"

// Each of the lines has something that isn't blank.
pub fn Boundary.new(lines: [SplitLine]) -> Boundary {
  count = count_titles(lines)
  first = lines.get(count) else fail BadTable { reason: "there's no table in it" }
  if find_starred_amount(lines, count) is some(at) { fail unclear_at(lines, at) }

  var doubtful = doubtful_titles(lines[..count])
  if lookalike.ends_in_numbers(first.text) { doubtful.push(first.number) }
  Boundary { first_line: first.number, doubtful }
}

// Refuses a table whose first row may have been taken for headings or a title, or a title for it.
pub fn Boundary.confirm(self, lines: [Line], frame: Frame) {
  titles = @doubtful.filter(number => number < @first_line)
  if is_a_row_with_currency(frame) or starts_with_a_stray_number(lines, frame) {
    fail unclear_lines(titles + [@first_line])
  }

  if not titles.is_empty() and not has_headings_on_top(frame) { fail unclear_lines(titles) }
}

pub fn Boundary.may_be_title(self, line: Line) -> Bool { @doubtful.has(line.number) }

// Why one of the table's lines can't be read.
pub fn Boundary.refusal(self, line: Line, reason: Str) -> BadTable {
  BadTable { reason: if @may_be_title(line) { "{reason} {title_advice}" } else { reason } }
}

fn unclear_at(lines: [SplitLine], at: Int) -> BadTable {
  unclear_lines(doubtful_titles(lines[..at]) + [lines[at].number])
}

// The first is named too, since its separators may be why the others couldn't be read.
fn unclear_lines(numbers: [Int]) -> BadTable {
  more = if numbers is [_, .., last] { ", and so may line {last}" } else { "" }
  BadTable { reason: "line {numbers[0]} may be a title or part of the table{more} {title_advice}" }
}

// The numbers of the last few of these titles, for as far up as each ends in numbers.
fn doubtful_titles(titles: [SplitLine]) -> List<Int> {
  plain = titles.find_last_where(title => not lookalike.ends_in_numbers(title.text)) else -1
  titles[plain + 1..].map(title => title.number)
}

// Titles come first and start with words, as the line of headings may too.
fn count_titles(lines: [SplitLine]) -> Int {
  widest = lines.map(line => line.pieces.count(piece => has_digit(piece.text))).max() else 0
  for i, line in lines {
    if not starts_with_words(line) {
      if is_numbered_title(line, lines[i + 1..]) { fail unclear_at(lines, i) }

      return i
    }

    match judge(line, lines[i + 1..], widest) {
      :title => {}
      :headings => return i
      :unclear => fail unclear_at(lines, i)
    }
  }

  lines.size
}

// Whether a line that starts with a number, such as `2023 year-end review`, reads as a title.
fn is_numbered_title(line: SplitLine, below: [SplitLine]) -> Bool {
  rest = line.filled()[1..]
  has_words = rest.any(cell => is_text(cell))
  is_above_words = below.first() is some(next) and is_text(next.first_piece().text)
  (has_words and is_prose(line.text)) or ((has_words or rest.is_empty()) and is_above_words)
}

// Words that can't be a mistyped figure or heading.
fn is_text(cell: Str) -> Bool {
  is_words(cell) and not has_digit(cell) and not headings.is_prior(cell)
}

// A title has few numbers, such as a date, and the headings have one for each column. `widest` is
// the most numbers on any line.
fn judge(line: SplitLine, below: [SplitLine], widest: Int) -> Verdict {
  cells = line.filled()
  numbers = cells[1..].count(cell => has_digit(cell))

  // Above a narrow table, "Paid as of 2024" would pass for a corner and one heading.
  if numbers == 1 and cells[0].lower_ascii().ends_with("as of") { return :title }

  if heads_a_prior_column(line, below, widest) { return :headings }

  if starts_with_corner(below) {
    // What looks like a blank corner may be a row that lacks its heading, or a Prior row.
    is_corner = starts_with_words(below[0]) and not is_prior_and_one_figure(below[0])
    fewest = max(widest - 1, if is_corner { 2 } else { 1 })
    return if numbers >= fewest { judge_headings(line, numbers) } else { :title }
  }

  if numbers >= 2 or (numbers == 1 and cells.size >= widest) {
    return judge_headings(line, numbers)
  }

  if not below.is_empty() and looks_like_a_row(line, widest) { :unclear } else { :title }
}

// With `Prior` among them, the accident years across the top have one number fewer.
fn heads_a_prior_column(line: SplitLine, below: [SplitLine], widest: Int) -> Bool {
  next = below.first() else return false
  cells = line.filled()
  labels = cells[1..].filter(cell => not headings.is_prior(cell))
  years = labels.filter_map(cell => year_in(cell))
  if years.is_empty() or years.size < labels.size or starts_with_words(next) { return false }

  // In the first cell it's the corner, unless the rows need it as a heading.
  has_prior = if labels.size < cells.size - 1 {
    years.size >= widest - 2
  } else {
    before_prior(cells[0]) is not none and years.size == widest - 2
  }

  // "Prior 2023" is still a title, unless calendar years from 2023 on run down the side below it.
  is_above_years =
    years.size > 1 or (year_in(next.first_piece().text) is some(year) and year >= years[0])
  has_prior and (not is_prose(line.text) or (is_above_years and not starts_with_corner(below)))
}

fn year_in(cell: Str) -> Int? {
  heading = try headings.parse(cell)
  if heading.is_year() { heading.low() } else { none }
}

fn is_prior_and_one_figure(line: SplitLine) -> Bool {
  line.filled() is [label, figure]
    and headings.is_prior(label)
    and amounts.parse(figure) is not none
}

// "Motor 2016" has as many numbers as the headings of one column would.
fn judge_headings(line: SplitLine, numbers: Int) -> Verdict {
  cells = line.filled()
  has_named_corner = headings.role_named(cells[0].cut('\\').0) is not none
  if has_named_corner or not is_prose(line.text) { return :headings }

  if numbers == 1 or cells[1..].any(cell => is_words(cell)) { :unclear } else { :headings }
}

// Headings in words, such as `AY,First,Later`, span the table. `2023*,120` ends in a figure.
fn looks_like_a_row(line: SplitLine, widest: Int) -> Bool {
  cells = line.filled()
  if cells.size < 2 { return false }

  ends_in_figure = amounts.parse(cells[cells.size - 1]) is not none
  if is_prose(line.text) {
    cells.size >= widest or (ends_in_figure and has_digit(cells[0]))
  } else {
    cells.size >= widest - 1 or ends_in_figure
  }
}

// Whether the first of these lines starts with words, or with a gap above the next one's start.
fn starts_with_corner(lines: [SplitLine]) -> Bool {
  line = lines.first() else return false
  starts_with_words(line)
    or (lines.get(1) is some(next) and line.first_piece().span.start >= next.first_piece().span.end)
}

fn starts_with_words(line: SplitLine) -> Bool { is_words(line.first_piece().text) }

// Looks at the last title and the table's first line, which is at `first`.
fn find_starred_amount(lines: [SplitLine], first: Int) -> Int? {
  if first > 0 and is_starred_amount(lines[first - 1]) { return first - 1 }

  // Cut into cells, `100 *` or `(1,000)*` passes for the table's first line. A lone * is a corner.
  line = lines[first]
  if is_starred_amount(line) and has_digit(line.first_piece().text) { first } else { none }
}

// A figure with a footnote's mark, such as `100*`. The line may have been cut at its thousands.
fn is_starred_amount(line: SplitLine) -> Bool {
  text = line.filled().join(",")
  text.has('*') and amounts.parse(text.trim_chars(ascii_set("*(), "))) is not none
}

// In `$100  150  175`, the first figure would pass for a corner. `$000` really is one.
fn is_a_row_with_currency(frame: Frame) -> Bool {
  lookalike.has_currency(frame.corner)
    and lookalike.ends_in_numbers(frame.corner)
    and not frame.corner.contains("000")
    and not looks_like_headings(frame.top)
}

// One number alone can be a first row, but only if the staircase goes on from it.
fn starts_with_a_stray_number(lines: [Line], frame: Frame) -> Bool {
  [first, next, ..] = lines else return false
  if first.width() > 1 or not frame.top.is_empty() { return false }
  if not frame.has_labels { return next.width() > 2 }

  (some(lone), some(label)) =
    (headings.parse(first.first_cell()), headings.parse(next.first_cell())) else return false
  not [1, 12].any(
    step => headings.follows(lone, label, step) or headings.follows(label, lone, step)
  )
}

fn has_headings_on_top(frame: Frame) -> Bool {
  not frame.top.is_empty()
    and every i in 0..frame.top.size { headings.parse_at(frame.top, i) is not none }
}
