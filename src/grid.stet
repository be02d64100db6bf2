// Splits a text into its titles and a grid of cells, whatever separates them.
import ./amounts
import ./bad_table { BadTable }
import ./cell_text { before_prior, has_digit, is_blank, is_words }
import ./headings
import ./lookalike
import ./spacing
import ./splitting { SplitLine, is_prose }
import ./table_lines { Entry, Line }

const title_advice = "(if it's a title, start it with #)"

// Why the line can't be read.
pub fn refusal(line: Line, reason: Str) -> BadTable {
  BadTable { reason: if line.may_be_title { "{reason} {title_advice}" } else { reason } }
}

pub data Grid {
  titles: List<Text>,  // those above the table, in the order that they were written
  footnotes: List<Text>,
  lines: List<Line>,
  dropped_blanks: List<Int>,   // the lines that lost blanks from above or left of a figure
  doubtful_titles: List<Int>,  // the lines just above the table that could be rows or headings
}

// What a line that starts with words is taken for.
type Verdict = title | headings | unclear

const rule_characters = ascii_set("-=_+|: \t")

pub fn parse(text: Str) -> Grid {
  split = splitting.split(text)
  lines = split.lines.filter(line => not is_rule(line) and not line.filled().is_empty())
  title_count = count_titles(lines)
  var titles = split.comments.map(comment => (comment.number, copy comment.text))
  titles.append(lines[..title_count].map(line => (line.number, copy line.text)))
  titles.sort_by_int(title => title.0)
  body = lines[title_count..]
  if body.is_empty() { fail BadTable { reason: "there's no table in it" } }

  if lines[..title_count].last() is some(above) and is_starred_amount(above) {
    fail unclear_line(above, lines[..title_count - 1])
  }

  // Cut into cells, `100 *` or `(1,000)*` passes for the table's first line. A lone * is a corner.
  if is_starred_amount(body[0]) and has_digit(body[0].first_piece().text) {
    fail unclear_line(body[0], lines[..title_count])
  }

  last_title = lines[..title_count].last()?.number else 0
  blank_rows = split.lines.filter(line => {
    last_title < line.number < body[body.size - 1].number and is_blank_row(line, body[0].number)
  })

  (kept, blank_margins) = without_margin(body, split.is_spaced)
  var table = kept
  table[0].may_be_title = lookalike.ends_in_numbers(body[0].text)
  above_count = titles.count(title => title.0 < body[0].number)
  Grid {
    titles: titles[..above_count].map(title => copy title.1),
    footnotes: titles[above_count..].map(title => copy title.1),
    dropped_blanks: blank_rows.map(line => line.number) + blank_margins,
    doubtful_titles: doubtful_titles(lines[..title_count]),
    lines: table,
  }
}

fn is_rule(line: SplitLine) -> Bool { line.text.trim_chars(rule_characters).is_empty() }

// Above the table's `top` line, empty cells are only a margin. Just below it, `|-|-|` is a rule.
fn is_blank_row(line: SplitLine, top: Int) -> Bool {
  is_written = line.pieces.any(piece => not piece.text.is_empty())
  line.filled().is_empty()
    and (is_written or (line.number > top and line.pieces.size > 1))
    and not (line.number == top + 1 and line.text.starts_with("|-"))
}

// Titles come first and start with words, as the line of headings may too. A wrong guess either way
// would move or lose figures, so a line that could be either is refused.
fn count_titles(lines: [SplitLine]) -> Int {
  widest = lines.map(line => line.pieces.count(piece => has_digit(piece.text))).max() else 0
  for i, line in lines {
    if not starts_with_words(line) {
      if is_numbered_title(line, lines[i + 1..]) { fail unclear_line(line, lines[..i]) }

      return i
    }

    match judge(line, lines[i + 1..], widest) {
      :title => {}
      :headings => return i
      :unclear => fail unclear_line(line, lines[..i])
    }
  }

  lines.size
}

// The numbers of the last few of these titles, for as far up as each ends in numbers.
fn doubtful_titles(titles: [SplitLine]) -> List<Int> {
  plain = titles.find_last_where(title => not lookalike.ends_in_numbers(title.text)) else -1
  titles[plain + 1..].map(title => title.number)
}

fn unclear_line(line: SplitLine, titles: [SplitLine]) -> BadTable {
  unclear_lines(doubtful_titles(titles) + [line.number])
}

// The first is named too, since its separators may be why the others couldn't be read.
pub fn unclear_lines(numbers: [Int]) -> BadTable {
  more = if numbers is [_, .., last] { ", and so may line {last}" } else { "" }
  BadTable { reason: "line {numbers[0]} may be a title or part of the table{more} {title_advice}" }
}

// Whether a line that starts with a number, such as `2023 year-end review`, reads as a title.
fn is_numbered_title(line: SplitLine, below: [SplitLine]) -> Bool {
  rest = line.filled()[1..]
  has_words = rest.any(cell => is_text(cell))
  is_above_words = below.first() is some(next) and is_text(next.first_piece().text)
  (has_words and is_prose(line.text)) or ((has_words or rest.is_empty()) and is_above_words)
}

// Words that can't be a mistyped figure or heading.
fn is_text(cell: Str) -> Bool {
  is_words(cell) and not has_digit(cell) and not headings.is_prior(cell)
}

// A figure with a footnote's mark, such as `100*`. The line may have been cut at its thousands.
fn is_starred_amount(line: SplitLine) -> Bool {
  text = line.filled().join(",")
  text.has('*') and amounts.parse(text.trim_chars(ascii_set("*(), "))) is not none
}

// A title has few numbers, such as a date, and the headings have one for each column. `widest` is
// the most numbers on any line.
fn judge(line: SplitLine, below: [SplitLine], widest: Int) -> Verdict {
  cells = line.filled()
  numbers = cells[1..].count(cell => has_digit(cell))

  // Above a narrow table, "Paid as of 2024" would pass for a corner and one heading.
  if numbers == 1 and cells[0].lower_ascii().ends_with("as of") { return :title }

  if heads_a_prior_column(line, below, widest) { return :headings }

  if starts_with_corner(below) {
    // What looks like a blank corner may be a row that lacks its heading, or a Prior row.
    is_corner = starts_with_words(below[0]) and not is_prior_and_one_figure(below[0])
    fewest = max(widest - 1, if is_corner { 2 } else { 1 })
    return if numbers >= fewest { judge_headings(line, numbers) } else { :title }
  }

  if numbers >= 2 or (numbers == 1 and cells.size >= widest) {
    return judge_headings(line, numbers)
  }

  if not below.is_empty() and looks_like_a_row(line, widest) { :unclear } else { :title }
}

// With `Prior` among them, the accident years across the top have one number fewer.
fn heads_a_prior_column(line: SplitLine, below: [SplitLine], widest: Int) -> Bool {
  next = below.first() else return false
  cells = line.filled()
  labels = cells[1..].filter(cell => not headings.is_prior(cell))
  years = labels.filter_map(cell => year_in(cell))
  if years.is_empty() or years.size < labels.size or starts_with_words(next) { return false }

  // In the first cell it's the corner, unless the rows need it as a heading.
  has_prior = if labels.size < cells.size - 1 {
    years.size >= widest - 2
  } else {
    before_prior(cells[0]) is not none and years.size == widest - 2
  }

  // "Prior 2023" is still a title, unless calendar years from 2023 on run down the side below it.
  is_above_years =
    years.size > 1 or (year_in(next.first_piece().text) is some(year) and year >= years[0])
  has_prior and (not is_prose(line.text) or (is_above_years and not starts_with_corner(below)))
}

fn year_in(cell: Str) -> Int? {
  heading = try headings.parse(cell)
  if heading.is_year() { heading.low() } else { none }
}

fn is_prior_and_one_figure(line: SplitLine) -> Bool {
  line.filled() is [label, figure]
    and headings.is_prior(label)
    and amounts.parse(figure) is not none
}

// "Motor 2016" has as many numbers as the headings of one column would.
fn judge_headings(line: SplitLine, numbers: Int) -> Verdict {
  cells = line.filled()
  has_named_corner = headings.role_named(cells[0].cut('\\').0) is not none
  if has_named_corner or not is_prose(line.text) { return :headings }

  if numbers == 1 or cells[1..].any(cell => is_words(cell)) { :unclear } else { :headings }
}

// Headings in words, such as `AY,First,Later`, span the table. `2023*,120` ends in a figure.
fn looks_like_a_row(line: SplitLine, widest: Int) -> Bool {
  cells = line.filled()
  if cells.size < 2 { return false }

  ends_in_figure = amounts.parse(cells[cells.size - 1]) is not none
  if is_prose(line.text) {
    cells.size >= widest or (ends_in_figure and has_digit(cells[0]))
  } else {
    cells.size >= widest - 1 or ends_in_figure
  }
}

// Whether the first of these lines starts with words, or with a gap above the next one's start.
fn starts_with_corner(lines: [SplitLine]) -> Bool {
  line = lines.first() else return false
  starts_with_words(line)
    or (lines.get(1) is some(next) and line.first_piece().span.start >= next.first_piece().span.end)
}

fn starts_with_words(line: SplitLine) -> Bool { is_words(line.first_piece().text) }

// Gives each piece a column, counting from the first that isn't blank all the way down. Also
// returns the numbers of the lines that had written blanks left of that.
fn without_margin(lines: [SplitLine], is_spaced: Bool) -> (List<Line>, List<Int>) {
  spans = lines.map(line => line.pieces.map(piece => piece.span))
  columns = if is_spaced { spacing.line_up(spans) } else { spans.map(row => spacing.in_order(row)) }
  margin = List.filled_by(lines.size, i => columns[i][lines[i].first_filled()]).min()
    else panic("a table has a line")

  var kept = List<Line>(), blank_margins = List<Int>()
  for i, line in lines {
    skipped = columns[i].count(column => column < margin)
    if line.pieces[..skipped].any(piece => not piece.text.is_empty()) {
      blank_margins.push(line.number)
    }

    entries = List.filled_by(line.pieces.size - skipped, at => {
      piece = line.pieces[skipped + at]
      text = if is_blank(piece.text) { Text() } else { copy piece.text }
      Entry { text, span: piece.span, column: columns[i][skipped + at] - margin }
    })

    kept.push(Line { number: line.number, entries, is_spaced })
  }

  (kept, blank_margins)
}
