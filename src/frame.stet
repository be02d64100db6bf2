// Tells a table's corner and headings from its figures, without yet reading them.
import ./amounts
import ./bad_table { BadTable }
import ./cell_text
import ./heading_line
import ./headings
import ./placing { Top }
import ./table_lines { Line, first_column, widest }

// What stands above and beside the figures.
pub data Frame {
  corner: Text = "",
  top: List<Text> = [],
  has_labels: Bool,     // each row starts with a heading of its own
  places: Top? = none,  // where the top's headings stand, if that decides the rows' columns
}

pub fn Frame.new(lines: [Line]) -> Frame {
  if around_prior(lines) is some(frame) { return frame }

  (first, rest) = (heading_line.cells(lines[0]), lines[1..])
  if first[0].is_empty() or cell_text.is_words(first[0]) {
    return with_top(lines, first[0], first[1..], has_labels: true)
  }

  // Headings with no corner could be figures, so they have to suit the columns below them.
  if looks_like_headings(first) and not rest.is_empty() and not starts_the_side(first, rest[0]) {
    has_labels = has_label_column(rest) or widest(rest) == first.size + 1
    width = widest(rest) - if has_labels { 1 } else { 0 }
    has_years = has_labels and headings.parse_at(first_column(rest), 0)?.is_year() == true
    has_future = first.size > width
      and (lists_the_future(first, rest) or heading_line.is_indented(lines[0], rest[0]))
    if first.size == width or has_years or has_future {
      return with_top(lines, "", first, has_labels)
    }
  }

  Frame { has_labels: has_label_column(lines) }
}

// The first line is headings. Among spaces, their places may show labels that the text doesn't.
fn with_top(lines: [Line], corner: Str, top: [Text], has_labels: Bool) -> Frame {
  places = heading_line.find(lines, top, has_labels)
  Frame { corner, top, has_labels: has_labels or places?.has_labels == true, places }
}

// How many columns stand before the figures.
pub fn Frame.margin(self) -> Int {
  if @has_labels { 1 } else { 0 }
}

// The lines below the top, with each entry in its heading's column.
pub fn Frame.rows(self, lines: [Line]) -> List<Line> {
  if @top.is_empty() { return lines }

  places = @places else return lines[1..]
  heading_line.put_under(places, lines[1..]) else fail BadTable {
    reason: "its spacing leaves it unclear which heading of line {lines[0].number} each figure is under (put commas between the cells)",
  }
}

// `Prior` in the first cell is the corner, or part of it, unless it has to be a heading.
fn around_prior(lines: [Line]) -> Frame? {
  (line, rest) = (lines[0], lines[1..])
  first = line.cells()
  corner = try cell_text.before_prior(first[0])
  top = [Text("Prior")] + first[1..]
  is_needed = widest(rest) > first.size or heading_line.has_prior_over_a_figure(line, rest)
  if is_needed and looks_like_headings(top) {
    return with_top(lines, corner, top, has_labels: true)
  }

  is_row = corner.is_empty() and first.size > 2 and not looks_like_headings(first[1..])
  if is_row { Frame { has_labels: true } } else { none }
}

// Whether a lone heading belongs to a row of blanks, as `Age 1` does above `Age 2,500`.
fn starts_the_side(first: [Text], below: Line) -> Bool {
  if first.size != 1 or below.width() < 2 { return false }

  heading = headings.parse(first[0]) else return false
  next = headings.parse(below.first_cell()) else return false
  [1, 12].any(step => headings.follows(heading, next, step))
}

// Whether a first line that's wider than the rest is headings, and not the oldest figures. Among
// small numbers, as in `1 2 3` above `4 5` and `6`, figures may well happen to count.
fn lists_the_future(first: [Text], rest: [Line]) -> Bool {
  looks_like_headings(first, may_be_mistyped: false)
    and (first.any(cell => cell.size > 2)
      or rest.any(line => line.entries.any(entry => entry.text.size > 2)))
}

fn has_label_column(lines: [Line]) -> Bool {
  column = first_column(lines)
  column.any(cell => is_label(cell) or headings.is_prior(cell)) or looks_like_headings(column)
}

fn is_label(cell: Str) -> Bool {
  amounts.parse(cell) is none and headings.parse(cell) is not none
}

// Plain numbers are headings if they count years or ages. Half of the steps are enough, so that a
// mistyped year is reported, and doesn't turn all the years into figures.
pub fn looks_like_headings(cells: [Text], may_be_mistyped: Bool = true) -> Bool {
  if cells.size == 1 { return is_label(cells[0]) }

  run = List.filled_by(cells.size, i => headings.parse_at(cells, i)).filter_map(each => each)
  if run.size < 2 or headings.parse_at(cells, 0) is none { return false }

  lowest = run.min_by(heading => heading.low()) else panic("there are two or more")
  if not lowest.may_start_a_run() { return false }

  step = if lowest.low() == 12 { 12 } else { 1 }
  steps = List.filled_by(run.size - 1, i => {
    headings.follows(run[i], run[i + 1], step) or headings.follows(run[i + 1], run[i], step)
  })

  // A year followed by the figures 1, 2 and 3 isn't a line of headings.
  (steps[0] or run.all(heading => heading.is_year()))
    and steps.count(is_even => is_even)
      >= if may_be_mistyped { cells.size / 2 } else { cells.size - 1 }
}
