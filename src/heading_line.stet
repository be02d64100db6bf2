// Finds where a spaced table's headings stand, and puts its rows under them.
import unicode
import ./headings
import ./placing { Top }
import ./spacing { Span }
import ./table_lines { Line }

// `top` is the first line's headings. Returns none unless the table is spaced and has them all.
pub fn find(lines: [Line], top: [Text], has_labels: Bool) -> Top? {
  (line, body) = (lines[0], lines[1..])
  if not line.is_spaced or body.is_empty() { return none }
  if top.is_empty() or top.any(cell => cell.is_empty()) { return none }
  if has_labels and body.any(row => row.first_cell().is_empty()) { return none }

  written = line.entries.filter(entry => not entry.text.is_empty())
  (corner, over) = (written[..written.size - top.size], written.last_items(top.size))
  as_written = Top {
    headings: over.map(entry => entry.span),
    corner: corner.last()?.span,
    has_labels,
  }

  var with_labels = Top { ..as_written, has_labels: true }
  joined = if corner.is_empty() { joined_corner_width(top, over[0].text) } else { 0 }
  if joined > 0 {
    with_labels.headings[0].start += joined
    with_labels.corner = Span { start: over[0].span.start, end: with_labels.headings[0].start - 1 }
  }

  if has_labels or stand_as_labels(lines, with_labels) { with_labels } else { as_written }
}

// A line's cells, were it the line of headings. Where `Age 1` stands over the labels, its figures
// make a column with nothing above it, and that gap isn't an empty heading.
pub fn cells(line: Line) -> List<Text> {
  var found = line.cells()
  if line.is_spaced
      and line.entries is [first, second, ..]
      and not second.text.is_empty()
      and found[1].is_empty()
      and headings.name_size(found[0]) > 0
      and headings.parse(first.text) is not none {
    found.remove(1)
  }

  found
}

// One space joins a corner to the first heading, in `Paid Prior`, or in `Age 2020` before `2021`.
fn joined_corner_width(top: [Text], written: Str) -> Int {
  if headings.is_prior(top[0]) { return unicode.display_width(written) - top[0].size }

  if top.size > 1 and headings.name_size(top[1]) == 0 { headings.name_size(written) } else { 0 }
}

// Whether the rows' first cells, which could be figures, are shown by their place to be headings.
fn stand_as_labels(lines: [Line], top: Top) -> Bool {
  (first, body) = (top.headings[0], lines[1..])
  margin_end = if top.corner is none { first.start } else { first.end - 1 }
  if body.any(row => row.entries[0].span.end > margin_end) { return false }

  figures = body.flat_map(row => row.entries[1..].map(entry => entry.span))
  are_single_spaced = body.all(row => is_single_spaced(row))
  if body is [lone] and headings.parse(lone.entries[0].text)?.may_start_a_run() == true {
    is_careless =
      are_single_spaced and is_single_spaced(lines[0]) and not is_indented(lines[0], lone)
    if not is_careless or figures.all(figure => top.lines_up_with(figure)) { return true }
  }

  (not are_single_spaced or is_indented(lines[0], body[0]))
    and figures.any(figure => figure.overlaps(first))
    and figures.all(figure => top.count_over(figure) == 1)
}

// Such a line was typed with no care for columns.
fn is_single_spaced(line: Line) -> Bool { spacing.gaps(line.spans()).all(gap => gap == 1) }

// Whether a spaced line leaves an empty corner above the first cell of the line below.
pub fn is_indented(line: Line, below: Line) -> Bool {
  line.is_spaced and line.entries[0].span.start >= below.entries[0].span.end
}

// Whether the `Prior` that ends a line's first cell stands over a figure, as a heading does.
pub fn has_prior_over_a_figure(line: Line, body: [Line]) -> Bool {
  if not line.is_spaced { return false }

  end = line.entries[0].span.end
  word = Span { start: end - "Prior".size, end }
  body.any(
    row => not is_single_spaced(row)
      and row.entries[1..].any(entry => entry.span.lines_up_with(word))
  )
}

// Moves each entry to its heading's column. Returns none if the spacing leaves that unclear.
pub fn put_under(top: Top, take body: List<Line>) -> List<Line>? {
  // Written blanks may run on past the last heading.
  width = top.headings.size + if top.has_labels { 1 } else { 0 }
  for edit line in body {
    line.entries.truncate(max(line.up_to_last_filled().size, width))
  }

  columns = try placing.under(top, body.map(line => line.spans()))
  for i, edit line in body {
    for at, edit entry in line.entries { entry.column = columns[i][at] }
  }

  body
}
