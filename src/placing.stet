// Decides which heading each figure of a spaced table stands under.
import ./spacing { Span }

// Where a table's headings stand on their line.
pub data Top {
  corner: Span?,
  headings: List<Span>,
  has_labels: Bool,  // each row starts with a heading of its own
}

// What stands on one row, or in the columns that all the rows make.
data Run { label: Span?, figures: List<Span> }

fn Run.gaps(self) -> List<Int> {
  spacing.gaps(if @label is some(label) { [label] + @figures } else { copy @figures })
}

// The first and the last heading that a figure overlaps, or else those on either side of it.
data Reach { first: Int, last: Int }

// An empty cell takes at least one character, and a space on each side.
const narrowest_hole = 3

// Returns the column of each span of each row, or none if the spacing is unclear.
pub fn under(top: Top, rows: [List<Span>]) -> List<List<Int>>? {
  if top.is_double_spaced_with(rows) { return rows.map(row => spacing.in_order(row)) }

  margin_end = top.margin_end(rows)

  // Rows that line up with one another show their own gaps, whatever the headings do.
  if spacing.by_position(rows) is some(table) {
    columns = try top.columns_of(table.columns, margin_end)
    return table.places.map(row => row.map(place => columns[place]))
  }

  var placed = List<List<Int>>()
  for row in rows { placed.push(try top.columns_of(row, margin_end)) }
  placed
}

// Whether every line starts at the same place, and has two spaces between all of its cells. Cells
// of one width then line up by chance.
fn Top.is_double_spaced_with(self, rows: [List<Span>]) -> Bool {
  first = if @corner is some(corner) { [corner] + @headings } else { copy @headings }
  lines = [first] + rows
  lines.all(spans => spans[0].start == first[0].start and spacing.gaps(spans).all(gap => gap == 2))
}

// The first place where a figure could start: a space after the labels, and clear of their corner.
fn Top.margin_end(self, rows: [List<Span>]) -> Int {
  if not @has_labels { return 0 }

  var ends = rows.map(row => row[0].end + 1)
  if @corner is some(corner) and rows.any(row => corner.start <= row[0].start) {
    ends.push(corner.end)
  }

  ends.max() else panic("a table has a row")
}

// The column that each span belongs in, counting that of the labels.
fn Top.columns_of(self, spans: [Span], margin_end: Int) -> List<Int>? {
  if not @has_labels {
    return @place(Run { label: none, figures: spans }, margin_end)
  }

  places = try @place(Run { label: spans[0], figures: spans[1..] }, margin_end)
  [0] + places.map(place => place + 1)
}

// The heading that each figure belongs to. The first exits outrank the later ones, so their order
// matters.
fn Top.place(self, run: Run, margin_end: Int) -> List<Int>? {
  in_order = spacing.in_order(run.figures)

  // Too many figures are refused later, and that message names their line.
  if run.figures.size > @headings.size { return in_order }

  // Single spaces show no places. Such a row lines up with headings only by chance, which the next
  // exit would hold against it.
  if @is_packed(run, widest_gap: 1) { return in_order }

  // If the headings start over the labels, a row may still have a figure for each. The next exit
  // would take it in order, and give each figure the heading before the one that it's under.
  if @starts_over_the_labels(run) { return none }

  // Figures that have only drifted may touch the wrong headings, so this comes before their places.
  if @must_be_in_order(run) { return in_order }

  // Only now do places decide. The early exits from here on all refuse, so their order is free.
  reaches = run.figures.map(figure => @reach(figure))
  places = try earliest_places(reaches)
  if @is_passed_by(run.figures[run.figures.size - 1]) { return none }

  if has_another_way(places, reaches) and not @is_set_left_of(run, margin_end) { return none }

  places
}

fn Top.is_packed(self, run: Run, widest_gap: Int) -> Bool {
  (run.label is not none or run.figures[0].start < @headings[0].end)
    and run.gaps().all(gap => gap <= widest_gap)
}

// With no corner, the first heading may be squarely over the labels, and the next over the figures.
fn Top.starts_over_the_labels(self, run: Run) -> Bool {
  label = run.label else return false
  @corner is none
    and are_in_line([label] + run.figures.first_items(1), @headings.first_items(2))
    and not @is_narrower_than(run.figures)
}

// Whether no cell can have been left empty before the last figure, though headings and figures may
// have drifted apart.
fn Top.must_be_in_order(self, run: Run) -> Bool {
  if @is_shifted(run.figures) { return false }
  if @is_packed(run, widest_gap: narrowest_hole - 1) { return true }

  if run.figures.size == @headings.size {
    is_pushed_on = any i in 0..run.figures.size { @reach(run.figures[i]).first > i }
    return not is_pushed_on or @is_narrower_than(run.figures)
  }

  // Headings with no wide gap say nothing of places, and no gap is as wide as a column.
  step = steps(run.figures).min() else return false
  spacing.gaps(@headings).all(gap => gap < narrowest_hole)
    and @is_narrower_than(run.figures)
    and run.gaps().all(gap => gap < step)
    and earliest_places(run.figures.map(figure => @reach(figure))) is none
}

// Whether two figures side by side line up with headings that order would give to other figures.
fn Top.is_shifted(self, figures: [Span]) -> Bool {
  for i in 1..figures.size {
    at = @reach(figures[i]).first
    if at != i and at > 0 and are_in_line(figures[i - 1..i + 1], @headings[at - 1..at + 1]) {
      return true
    }
  }

  false
}

// Whether all of these start where the others do, or all end where they do.
fn are_in_line(spans: [Span], others: [Span]) -> Bool {
  spans.map(span => span.start) == others.map(span => span.start)
    or spans.map(span => span.end) == others.map(span => span.end)
}

// Whether the headings follow one another too closely to have been set over these figures.
fn Top.is_narrower_than(self, figures: [Span]) -> Bool {
  closest = steps(figures).min() else return false
  steps(@headings).sum() < closest * (@headings.size - 1)
}

// How far each span is from the next, by whichever of their edges are closer.
fn steps(spans: [Span]) -> List<Int> {
  List.filled_by(spans.size - 1, i => {
    min(spans[i + 1].start - spans[i].start, spans[i + 1].end - spans[i].end)
  })
}

// How many headings end before the figure starts, and how many start before it ends.
fn Top.passed_and_met(self, figure: Span) -> (Int, Int) {
  (
    @headings.partition_point(heading => heading.end <= figure.start),
    @headings.partition_point(heading => heading.start < figure.end),
  )
}

fn Top.reach(self, figure: Span) -> Reach {
  (passed, met) = @passed_and_met(figure)
  if passed < met { return Reach { first: passed, last: met - 1 } }

  Reach { first: max(passed - 1, 0), last: min(passed, @headings.size - 1) }
}

pub fn Top.count_over(self, figure: Span) -> Int {
  (passed, met) = @passed_and_met(figure)
  met - passed
}

pub fn Top.lines_up_with(self, figure: Span) -> Bool {
  figure.lines_up_with(@headings[@reach(figure).first])
}

// Whether a figure starts as far on as one more heading would.
fn Top.is_passed_by(self, figure: Span) -> Bool {
  [before, last] = @headings.last_items(2) else return false
  figure.start >= max(last.end, last.start + (last.start - before.start))
}

// Gives each figure the first heading in its reach that's still free. Returns none if one has none.
fn earliest_places(reaches: [Reach]) -> List<Int>? {
  var places = List<Int>(), free = 0
  for reach in reaches {
    place = max(reach.first, free)
    if place > reach.last { return none }

    places.push(place)
    free = place + 1
  }

  places
}

// Whether some figure could move on to the next heading.
fn has_another_way(places: [Int], reaches: [Reach]) -> Bool {
  for i, place in places {
    if place < reaches[i].last and places.get(i + 1) != place + 1 { return true }
  }

  false
}

// Whether a figure between two headings belongs to the one before it. To belong to the one after
// it, there has to be room for a figure to stand as far left of the first heading.
fn Top.is_set_left_of(self, run: Run, margin_end: Int) -> Bool {
  if run.figures.any(figure => @count_over(figure) > 1) { return false }

  // Headings of different widths show which edge they're set to.
  if are_even(@headings.map(each => each.start)) and not are_even(@headings.map(each => each.end)) {
    return true
  }

  figure = run.figures.first_where(each => @reach(each).first < @reach(each).last)
    else panic("some figure has two headings in reach")
  (before, after) = (@headings[@reach(figure).first], @headings[@reach(figure).last])
  has_room = @headings[0].end - (after.end - figure.start) >= margin_end

  // Or the labels and the headings start columns of one width, and the figure ends its column.
  ends_a_column = run.label is some(label)
    and @headings[0].start - label.start == @headings[1].start - @headings[0].start
    and after.start - figure.end < figure.start - before.end
  not has_room or ends_a_column
}

fn are_even(edges: [Int]) -> Bool {
  every i in 2..edges.size { edges[i] - edges[i - 1] == edges[1] - edges[0] }
}
