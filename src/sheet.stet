// Tells a grid's headings from its figures, without yet deciding what the headings stand for.
import ./amounts { Amount }
import ./bad_table { BadTable }
import ./corner
import ./frame { Frame }
import ./grid { Grid }
import ./headings { Heading, Role }
import ./table_lines { Line, first_column, widest }
import ./title_lines { Boundary }

// A figure or a blank, and where it was written.
pub data Cell { amount: Amount?, line: Int, column: Int }

// The headings down a table's side or across its top. There may be none.
pub data Side { headings: List<Heading>, role: Role? }

// The cells make a rectangle, and the headings of both sides rise.
pub data Sheet { corner: Text, down: Side, across: Side, cells: List<List<Cell>> }

pub fn Sheet.new(source: Grid) -> Sheet {
  frame = Frame(source.lines)
  require_whole_years(source, frame)
  source.boundary.confirm(source.lines, frame)

  top = List.filled_by(
    frame.top.size,
    i => read_heading(frame.top, i, source.lines[0], source.boundary),
  )
  rows = frame.rows(source.lines)
  if widest(rows) <= frame.margin() { fail BadTable { reason: "there are no figures in it" } }

  require_no_lost_blanks(source, frame)

  (labels, cells) = read_rows(rows, frame, source.boundary)
  (down_role, across_role) = corner_roles(frame.corner)
  rising(Sheet {
    corner: frame.corner,
    down: side(labels, down_role),
    across: side(top, across_role),
    cells,
  })
}

pub fn Sheet.transposed(self) -> Sheet {
  claim result.down == @across and result.across == @down and result.cells.size == @cells[0].size
  claim every column, turned in result.cells {
    turned.size == @cells.size and every i, row in @cells { row.get(column) == turned[i] }
  }

  cells = List.filled_by(@cells[0].size, column => @cells.map(row => copy row[column]))
  Sheet { corner: @corner, down: @across, across: @down, cells }
}

fn require_whole_years(source: Grid, frame: Frame) {
  if corner.part_of_a_year(frame.corner, first_column(source.lines[1..]), frame.top) is some(part) {
    fail BadTable { reason: "its corner names {part.plural}, but only whole years are read" }
  }
}

// With no headings down the side, only its place says which years a figure is for.
fn require_no_lost_blanks(source: Grid, frame: Frame) {
  if frame.has_labels { return }

  top_line = if frame.top.is_empty() { 0 } else { source.lines[0].number }
  if source.dropped_blanks.first_where(number => number > top_line) is some(number) {
    fail BadTable {
      reason: "line {number} has blanks that aren't in the future (write 0 for a zero)",
    }
  }
}

// Turns round each side whose headings run backward.
fn rising(take sheet: Sheet) -> Sheet {
  if headings.runs_backward(sheet.down.headings) {
    sheet.down.headings.reverse()
    sheet.cells.reverse()
  }

  if headings.runs_backward(sheet.across.headings) {
    sheet.across.headings.reverse()
    for edit row in sheet.cells { row.reverse() }
  }

  sheet
}

fn side(take run: List<Heading>, named_in_corner: Role?) -> Side {
  Side { role: headings.shared_role(run) else named_in_corner, headings: run }
}

// Only a corner such as `Origin\Age` counts. One name alone could be meant for either side.
fn corner_roles(corner: Str) -> (Role?, Role?) {
  (down, some(across)) = corner.cut('\\') else return (none, none)
  (headings.role_named(down), headings.role_named(across))
}

// Returns the headings down the side, and the cells beside them.
fn read_rows(rows: [Line], frame: Frame, boundary: Boundary) -> (List<Heading>, List<List<Cell>>) {
  margin = frame.margin()
  width = if frame.top.is_empty() { widest(rows) - margin } else { frame.top.size }

  // A row that may be a title is read first, so that its fault is reported, and not its effects.
  doubtful = if boundary.may_be_title(rows[0]) { 1 } else { 0 }
  first_cells = rows[..doubtful].map(row => read_cells(row, margin, width, boundary))

  labels = if frame.has_labels { first_column(rows) } else { List() }
  down = List.filled_by(labels.size, i => read_heading(labels, i, rows[i], boundary))
  (down, first_cells + rows[doubtful..].map(row => read_cells(row, margin, width, boundary)))
}

fn read_heading(run: [Text], at: Int, line: Line, boundary: Boundary) -> Heading {
  if headings.parse_at(run, at) is some(heading) { return heading }

  fault = if headings.is_prior(run[at]) {
    "has to come just before the oldest accident year, written as a year, and needs calendar headings"
  } else {
    "isn't a year or an age"
  }

  fail boundary.refusal(line, "line {line.number}: \"{run[at]}\" {fault}")
}

fn read_cells(line: Line, margin: Int, width: Int, boundary: Boundary) -> List<Cell> {
  if line.width() > margin + width {
    fail BadTable { reason: "line {line.number}: there are more cells than headings" }
  }

  var cells =
    List.filled_by(width, i => Cell { amount: none, line: line.number, column: margin + i + 1 })
  for entry in line.entries {
    if entry.column < margin or entry.text.is_empty() { continue }

    edit cell = cells[entry.column - margin]
    cell.amount = amounts.parse(entry.text) else fail boundary.refusal(
      line,
      "{cell.place()}: \"{entry.text}\" isn't an amount such as 1234, 1,234.50 or (12)",
    )
  }

  cells
}

pub fn Cell.place(self) -> Text { "line {@line}, column {@column}" }
