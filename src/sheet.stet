// Tells a grid's headings from its figures, without yet deciding what the headings stand for.
import ./amounts { Amount }
import ./bad_table { BadTable }
import ./cell_text
import ./corner
import ./grid { Grid }
import ./heading_line
import ./headings { Heading, Role }
import ./lookalike
import ./table_lines { Line, first_column, widest }

// A figure or a blank, and where it was written.
pub data Cell { amount: Amount?, line: Int, column: Int }

// The headings down a table's side or across its top. There may be none.
pub data Side { headings: List<Heading>, role: Role? }

// The cells make a rectangle, and the headings of both sides rise.
pub data Sheet { corner: Text, down: Side, across: Side, cells: List<List<Cell>> }

// What stands above and beside the figures.
data Frame { corner: Text = "", top: List<Text> = [], has_labels: Bool }

pub fn Sheet.new(source: Grid) -> Sheet {
  var frame = find_frame(source.lines)
  if corner.part_of_a_year(frame.corner, first_column(source.lines[1..]), frame.top) is some(part) {
    fail BadTable { reason: "its corner names {part.plural}, but only whole years are read" }
  }

  require_a_clear_start(source, frame)

  var across = List.filled_by(frame.top.size, i => read_heading(frame.top, i, source.lines[0]))
  var body = copy source.lines[if frame.top.is_empty() { 0 } else { 1 }..]
  if heading_line.find(source.lines, frame.top, frame.has_labels) is some(top) {
    frame.has_labels = top.has_labels
    body = heading_line.put_under(top, body) else fail BadTable {
      reason: "its spacing leaves it unclear which heading of line {source.lines[0].number} each figure is under (put commas between the cells)",
    }
  }

  margin = if frame.has_labels { 1 } else { 0 }
  if widest(body) <= margin { fail BadTable { reason: "there are no figures in it" } }

  // With no headings down the side, only its place says which years a figure is for.
  top_line = if frame.top.is_empty() { 0 } else { source.lines[0].number }
  if not frame.has_labels
      and source.dropped_blanks.first_where(number => number > top_line) is some(number) {
    fail BadTable {
      reason: "line {number} has blanks that aren't in the future (write 0 for a zero)",
    }
  }

  width = if frame.top.is_empty() { widest(body) - margin } else { frame.top.size }
  labels = if frame.has_labels { first_column(body) } else { List() }

  // A title that was taken for the first row is the fault to report, and not its effects.
  if body[0].may_be_title { _ = read_cells(body[0], margin, width) }

  var down = List.filled_by(labels.size, i => read_heading(labels, i, body[i]))
  var cells = body.map(line => read_cells(line, margin, width))

  if headings.runs_backward(down) {
    down.reverse()
    cells.reverse()
  }

  if headings.runs_backward(across) {
    across.reverse()
    for edit row in cells { row.reverse() }
  }

  (down_role, across_role) = corner_roles(frame.corner)
  Sheet {
    corner: frame.corner,
    down: side(down, down_role),
    across: side(across, across_role),
    cells,
  }
}

pub fn Sheet.transposed(self) -> Sheet {
  claim result.down == @across and result.across == @down and result.cells.size == @cells[0].size
  claim every column, turned in result.cells {
    turned.size == @cells.size and every i, row in @cells { row.get(column) == turned[i] }
  }

  cells = List.filled_by(@cells[0].size, column => @cells.map(row => copy row[column]))
  Sheet { corner: @corner, down: @across, across: @down, cells }
}

// Refuses a table whose first row may have been taken for headings or a title, or a title for it.
fn require_a_clear_start(source: Grid, frame: Frame) {
  if is_a_row_with_currency(frame) or starts_with_a_stray_number(source.lines, frame) {
    fail grid.unclear_lines(source.doubtful_titles + [source.lines[0].number])
  }

  if not source.doubtful_titles.is_empty() and not has_headings_on_top(frame) {
    fail grid.unclear_lines(source.doubtful_titles)
  }
}

// One number alone can be a first row, but only if the staircase goes on from it.
fn starts_with_a_stray_number(lines: [Line], frame: Frame) -> Bool {
  [first, next, ..] = lines else return false
  if first.width() > 1 or not frame.top.is_empty() { return false }
  if not frame.has_labels { return next.width() > 2 }

  (some(lone), some(label)) =
    (headings.parse(first.first_cell()), headings.parse(next.first_cell())) else return false
  not [1, 12].any(
    step => headings.follows(lone, label, step) or headings.follows(label, lone, step)
  )
}

fn has_headings_on_top(frame: Frame) -> Bool {
  not frame.top.is_empty()
    and every i in 0..frame.top.size { headings.parse_at(frame.top, i) is not none }
}

// In `$100  150  175`, the first figure would pass for a corner. `$000` really is one.
fn is_a_row_with_currency(frame: Frame) -> Bool {
  lookalike.has_currency(frame.corner)
    and lookalike.ends_in_numbers(frame.corner)
    and not frame.corner.contains("000")
    and not looks_like_headings(frame.top)
}

fn side(take run: List<Heading>, named_in_corner: Role?) -> Side {
  Side { role: headings.shared_role(run) else named_in_corner, headings: run }
}

// Only a corner such as `Origin\Age` counts. One name alone could be meant for either side.
fn corner_roles(corner: Str) -> (Role?, Role?) {
  (down, some(across)) = corner.cut('\\') else return (none, none)
  (headings.role_named(down), headings.role_named(across))
}

fn find_frame(lines: [Line]) -> Frame {
  (first, rest) = (heading_line.closed_up(lines[0]), lines[1..])
  if frame_around_prior(lines[0], rest) is some(frame) { return frame }

  if first[0].is_empty() or cell_text.is_words(first[0]) {
    return Frame { corner: first[0], top: first[1..], has_labels: true }
  }

  // Headings with no corner could be figures, so they have to suit the columns below them.
  if looks_like_headings(first) and not rest.is_empty() and not starts_the_side(first, rest[0]) {
    has_labels = has_label_column(rest) or widest(rest) == first.size + 1
    width = widest(rest) - if has_labels { 1 } else { 0 }
    has_years = has_labels and headings.parse_at(first_column(rest), 0)?.is_year() == true
    has_future = first.size > width
      and (lists_the_future(first, rest) or heading_line.is_indented(lines[0], rest[0]))
    if first.size == width or has_years or has_future { return Frame { top: first, has_labels } }
  }

  Frame { has_labels: has_label_column(lines) }
}

// `Prior` in the first cell is the corner, or part of it, unless it has to be a heading.
fn frame_around_prior(line: Line, rest: [Line]) -> Frame? {
  first = line.cells()
  corner = try cell_text.before_prior(first[0])
  top = [Text("Prior")] + first[1..]
  is_needed = widest(rest) > first.size or heading_line.has_prior_over_a_figure(line, rest)
  if is_needed and looks_like_headings(top) { return Frame { corner, top, has_labels: true } }

  is_row = corner.is_empty() and first.size > 2 and not looks_like_headings(first[1..])
  if is_row { Frame { has_labels: true } } else { none }
}

// Whether a lone heading belongs to a row of blanks, as `Age 1` does above `Age 2,500`.
fn starts_the_side(first: [Text], below: Line) -> Bool {
  if first.size != 1 or below.width() < 2 { return false }

  heading = headings.parse(first[0]) else return false
  next = headings.parse(below.first_cell()) else return false
  [1, 12].any(step => headings.follows(heading, next, step))
}

// Whether a first line that's wider than the rest is headings, and not the oldest figures. Among
// small numbers, as in `1 2 3` above `4 5` and `6`, figures may well happen to count.
fn lists_the_future(first: [Text], rest: [Line]) -> Bool {
  looks_like_headings(first, may_be_mistyped: false)
    and (first.any(cell => cell.size > 2)
      or rest.any(line => line.entries.any(entry => entry.text.size > 2)))
}

fn has_label_column(lines: [Line]) -> Bool {
  column = first_column(lines)
  column.any(cell => is_label(cell) or headings.is_prior(cell)) or looks_like_headings(column)
}

fn is_label(cell: Str) -> Bool {
  amounts.parse(cell) is none and headings.parse(cell) is not none
}

// Plain numbers are headings if they count years or ages. Half of the steps are enough, so that a
// mistyped year is reported, and doesn't turn all the years into figures.
fn looks_like_headings(cells: [Text], may_be_mistyped: Bool = true) -> Bool {
  if cells.size == 1 { return is_label(cells[0]) }

  run = List.filled_by(cells.size, i => headings.parse_at(cells, i)).filter_map(each => each)
  if run.size < 2 or headings.parse_at(cells, 0) is none { return false }

  lowest = run.min_by(heading => heading.low()) else panic("there are two or more")
  if not lowest.may_start_a_run() { return false }

  step = if lowest.low() == 12 { 12 } else { 1 }
  steps = List.filled_by(run.size - 1, i => {
    headings.follows(run[i], run[i + 1], step) or headings.follows(run[i + 1], run[i], step)
  })

  // A year followed by the figures 1, 2 and 3 isn't a line of headings.
  (steps[0] or run.all(heading => heading.is_year()))
    and steps.count(is_even => is_even)
      >= if may_be_mistyped { cells.size / 2 } else { cells.size - 1 }
}

fn read_heading(run: [Text], at: Int, line: Line) -> Heading {
  if headings.parse_at(run, at) is some(heading) { return heading }

  fault = if headings.is_prior(run[at]) {
    "has to come just before the oldest accident year, written as a year, and needs calendar headings"
  } else {
    "isn't a year or an age"
  }

  fail grid.refusal(line, "line {line.number}: \"{run[at]}\" {fault}")
}

fn read_cells(line: Line, margin: Int, width: Int) -> List<Cell> {
  if line.width() > margin + width {
    fail BadTable { reason: "line {line.number}: there are more cells than headings" }
  }

  var cells =
    List.filled_by(width, i => Cell { amount: none, line: line.number, column: margin + i + 1 })
  for entry in line.entries {
    if entry.column < margin or entry.text.is_empty() { continue }

    edit cell = cells[entry.column - margin]
    cell.amount = amounts.parse(entry.text) else fail grid.refusal(
      line,
      "{cell.place()}: \"{entry.text}\" isn't an amount such as 1234, 1,234.50 or (12)",
    )
  }

  cells
}

pub fn Cell.place(self) -> Text { "line {@line}, column {@column}" }
