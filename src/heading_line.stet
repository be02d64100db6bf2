// Finds where a spaced table's headings stand, and puts its rows under them.
import unicode
import ./grid { Line }
import ./headings
import ./placing { Top }
import ./spacing { Span }

// `top` is the first line's headings. Returns none unless the table is spaced and has them all.
pub fn find(lines: [Line], top: [Text], has_labels: Bool) -> Top? {
  (line, body) = (lines[0], lines[1..])
  if line.pieces.is_empty() or body.is_empty() { return none }
  if top.is_empty() or top.any(cell => cell.is_empty()) { return none }
  if has_labels and body.any(row => row.cells[0].is_empty()) { return none }

  written = line.pieces.filter(piece => not piece.text.is_empty())
  (corner, pieces) = (written[..written.size - top.size], written.last_items(top.size))
  as_written = Top {
    headings: pieces.map(piece => piece.span),
    corner: corner.last()?.span,
    has_labels,
  }

  var with_labels = Top { ..as_written, has_labels: true }
  joined = if corner.is_empty() { joined_corner_width(top, pieces[0].text) } else { 0 }
  if joined > 0 {
    with_labels.headings[0].start += joined
    with_labels.corner = Span {
      start: pieces[0].span.start,
      end: with_labels.headings[0].start - 1,
    }
  }

  if has_labels or stand_as_labels(lines, with_labels) { with_labels } else { as_written }
}

// The cells of a table's first line. Where `Age 1` stands over the labels, its figures make a
// column with no heading, and that gap is closed.
pub fn closed_up(line: Line) -> List<Text> {
  var cells = copy line.cells
  if line.pieces is [first, second, ..]
      and not second.text.is_empty()
      and cells[1].is_empty()
      and headings.name_size(cells[0]) > 0
      and headings.parse(first.text) is not none {
    cells.remove(1)
  }

  cells
}

// One space joins a corner to the first heading, in `Paid Prior`, or in `Age 2020` before `2021`.
fn joined_corner_width(top: [Text], written: Str) -> Int {
  if headings.is_prior(top[0]) { return unicode.display_width(written) - top[0].size }

  if top.size > 1 and headings.name_size(top[1]) == 0 { headings.name_size(written) } else { 0 }
}

// Whether the rows' first cells, which could be figures, are shown by their place to be headings.
fn stand_as_labels(lines: [Line], top: Top) -> Bool {
  (first, body) = (top.headings[0], lines[1..])
  margin_end = if top.corner is none { first.start } else { first.end - 1 }
  if body.any(row => row.pieces[0].span.end > margin_end) { return false }

  figures = body.flat_map(row => row.pieces[1..].map(piece => piece.span))
  are_typed = body.all(row => is_typed(row))
  if body is [lone] and headings.parse(lone.pieces[0].text)?.may_start_a_run() == true {
    is_careless = are_typed and is_typed(lines[0]) and not is_indented(lines[0], lone)
    if not is_careless or figures.all(figure => top.lines_up_with(figure)) { return true }
  }

  (not are_typed or is_indented(lines[0], body[0]))
    and figures.any(figure => figure.overlaps(first))
    and figures.all(figure => top.count_over(figure) == 1)
}

fn is_typed(line: Line) -> Bool {
  spacing.gaps(line.pieces.map(piece => piece.span)).all(gap => gap == 1)
}

// Whether a spaced line leaves an empty corner above the first cell of the line below.
pub fn is_indented(line: Line, below: Line) -> Bool {
  line.pieces.first() is some(first) and first.span.start >= below.pieces[0].span.end
}

// Whether the `Prior` that ends a line's first cell stands over a figure, as a heading does.
pub fn has_prior_over_a_figure(line: Line, body: [Line]) -> Bool {
  end = line.pieces.first()?.span.end else return false
  word = Span { start: end - "Prior".size, end }
  body.any(
    row => not is_typed(row) and row.pieces[1..].any(piece => piece.span.lines_up_with(word))
  )
}

// Returns none if the spacing leaves it unclear which heading a figure is under.
pub fn put_under(top: Top, body: [Line]) -> List<Line>? {
  // Written blanks may run on past the last heading.
  width = top.headings.size + if top.has_labels { 1 } else { 0 }
  rows = body.map(line => {
    copy line.pieces.first_items(
      max(without_last_blanks(spacing.in_order(line.pieces)).size, width)
    )
  })

  cells = try placing.under(top, rows)
  List.filled_by(body.size, i => Line {
    number: body[i].number,
    cells: without_last_blanks(cells[i]),
  })
}

fn without_last_blanks(cells: [Text]) -> [Text] {
  last = cells.find_last_where(cell => not cell.is_empty()) else panic("blank lines were dropped")
  cells[..last + 1]
}
