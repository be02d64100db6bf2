// Works out which orientations a table's shape and headings allow.
import ./columns { Columns }
import ./headings { Role, Unsuitable, are_headings_of, are_years_from }
import ./sheet { Cell, Sheet, Side }
import ./triangle { Misfit, RowKind, Staircase, Triangle }

pub table Layout   | word: Str          | is_transposed: Bool | is_right: Bool | meaning: Str {
  left             | "left"             | false               | false          | "accident years down, ages across"
  right            | "right"            | false               | true           | "accident years down, calendar years across"
  transposed_left  | "transposed-left"  | true                | false          | "accident years across, ages down"
  transposed_right | "transposed-right" | true                | true           | "accident years across, calendar years down"
}

// A table in one orientation, with a row for each accident year.
pub data Reading {
  layout: Layout,
  first_year: Int?,  // none if the accident years are only numbered, or have no headings
  oldest: RowKind,
  columns: Columns,
  cells: List<List<Cell>>,
  first_calendar_year: Int?,  // none for ages, or if the first column takes in all earlier years
}

// Why a table doesn't have this layout. In a near miss, its headings suggest that it was meant to.
pub data Mismatch { layout: Layout, is_near_miss: Bool, reason: Text }

pub fn Reading.staircase(self, first_year: Int) -> Staircase {
  claim result.columns == @columns and result.first_year == first_year and result.oldest == @oldest
  claim result.cells.size == @cells.size and every i, row in @cells {
    result.cells[i].size == row.size and every column, cell in row {
      is_restart = @oldest is :restarted(_) and i == 0 and column == 0
      result.cells[i][column] == if is_restart { none } else { cell.amount }
    }
  }

  var cells = @cells.map(row => row.map(cell => copy cell.amount))
  if @oldest is :restarted(_) { cells[0][0] = none }
  Staircase { columns: @columns, first_year, oldest: @oldest, cells }
}

// `source` has the accident years down its side. The reading has its headings' years, and its cells
// where they were written, but that rows of ages which were pushed to the right are moved back.
spec fn Reading.is_of(self, source: Sheet) -> Bool {
  is_pushed = @layout.is_right and @columns.axis == :age
  has_its_ages = if source.across.headings.size > 0 {
    are_headings_of(source.across.headings, @columns)
  } else {
    @columns.axis == :age
      and not @columns.has_open_end
      and every i, end in @columns.ends { end == i + 1 }
  }

  has_its_years = match @first_year {
    some(oldest) => are_years_from(source.down.headings, oldest)
    none => not (source.down.headings.first() is some(heading)
      and heading.first is some(year)
      and year >= 1000)
  }

  has_prior = source.down.headings.first() is some(heading) and heading.first is none
  starts_with_zero = source.cells.first() is some(row)
    and row.first() is some(cell)
    and cell.amount is some(amount)
    and amount.value() == 0
  has_its_kind = match @oldest {
    :one_year => not has_prior
    :prior => has_prior and @columns.axis == :calendar and not starts_with_zero
    :restarted(start) => has_prior
      and @columns.axis == :calendar
      and starts_with_zero
      and @columns.ends.first() is some(end)
      and start == end + 1
  }

  has_its_ages
    and has_its_years
    and has_its_kind
    and if is_pushed { have_same_figures(@cells, source.cells) } else { @cells == source.cells }
}

spec fn have_same_figures(rows: [List<Cell>], others: [List<Cell>]) -> Bool {
  rows.size == others.size and every i, row in rows { filled(row) == filled(others[i]) }
}

spec fn filled(row: [Cell]) -> [Cell] { row.filter(cell => cell.amount is not none) }

// Fails unless the headings suit the layout, and the figures make a staircase in it.
pub fn read_as(source: Sheet, layout: Layout) -> Reading {
  claim if succeeds { result.layout == layout }
  claim if succeeds {
    result.is_of(if layout.is_transposed { source.transposed() } else { source })
  }

  reading = arrange(
    if layout.is_transposed { source.transposed() } else { source },
    layout,
  ) catch Unsuitable(e) {
    fail Mismatch { layout, is_near_miss: e.is_near_miss, reason: e.reason }
  }

  // The shape depends neither on which year the first one is, nor on what the figures are.
  first_year = reading.first_year else 1
  staircase = reading.staircase(first_year)
  _ = Triangle(staircase, staircase.last_year_started(), :running) catch misfit {
    fail Mismatch { layout, is_near_miss: true, reason: reading.explain(misfit, first_year) }
  }

  // Otherwise a table with one column of figures, under `2021 & prior`, could be read both ways.
  if reading.oldest != :one_year
      and not (staircase.evident_year() is some(year) and year > first_year) {
    fail Mismatch {
      layout,
      is_near_miss: true,
      reason: "a Prior row has to end before the latest calendar year",
    }
  }

  reading
}

pub fn Reading.explain(self, misfit: Misfit, first_year: Int) -> Text {
  place = @cells[misfit.accident_year - first_year][misfit.column].place()
  match misfit.kind {
    :blank_in_past(_) => "{place} is blank, but isn't in the future (write 0 for a zero)"
    :figure_in_future => "{place} has a figure, but is in the future"
    :figure_before_accident => "{place} has a figure, but is before its accident year"
  }
}

fn arrange(take source: Sheet, layout: Layout) -> Reading {
  claim if succeeds { result.layout == layout and result.is_of(old source) }

  require_role(source.down, :accident, "accident years")
  years = source.down.headings
  first_year = if years.is_empty() { none } else { headings.first_accident_year(years) }
  has_prior = headings.starts_with_prior(years)

  has_headings = not source.across.headings.is_empty()
  across = if has_headings {
    headings.to_columns(source.across.headings)
  } else {
    columns.single_ages(source.cells[0].size)
  }

  match across.axis {
    :calendar => {
      require_role(source.across, :calendar, "calendar years")
      if not layout.is_right { fail Unsuitable { reason: "years can't be ages" } }

      // Numbers against years may as well be ages against calendar years.
      if first_year is none {
        fail Unsuitable { reason: "calendar years need accident years that are years too" }
      }

      if source.across.headings[0].is_year_implied {
        fail Unsuitable {
          reason: "a lump of calendar years has to give its last year",
          is_near_miss: true,
        }
      }
    }
    :age => {
      require_role(source.across, :age, "ages")
      if has_prior {
        fail Unsuitable {
          reason: "a Prior row has no ages, so it needs calendar headings",
          is_near_miss: true,
        }
      }

      if layout.is_right { move_left(edit source.cells, has_headings) }
    }
  }

  Reading {
    layout,
    first_year,
    oldest: if has_prior { prior_kind(source.cells[0][0], across) } else { :one_year },
    first_calendar_year: if across.axis == :calendar {
      source.across.headings[0].first
    } else {
      none
    },
    columns: across,
    cells: take source.cells,
  }
}

// A zero in a Prior row's first cell is a restart: only what's paid after that column counts.
fn prior_kind(first: Cell, across: Columns) -> RowKind {
  if first.amount is some(amount) and amount.is_zero() {
    :restarted(across.ends[0] + 1)
  } else {
    :prior
  }
}

fn require_role(side: Side, role: Role, plural: Str) {
  if side.role is some(named) and named != role {
    fail Unsuitable { reason: "the headings aren't named as {plural}" }
  }
}

// Where rows were pushed to the right without calendar headings, each starts at its first age.
fn move_left(edit cells: List<List<Cell>>, has_ages: Bool) {
  claim have_same_figures(cells, old cells)

  starts = cells.map(row => row.find_where(cell => cell.amount is not none))
  ends = cells.filter_map(row => row.find_last_where(cell => cell.amount is not none))
  is_pushed = starts[0] == 0 and starts.any(start => start is some(at) and at > 0)
  if not is_pushed or ends.any(end => end != ends[0]) {
    fail Unsuitable { reason: "the figures aren't aligned that way" }
  }

  // Of two full rows, the older has lost either its first years or its last.
  if not has_ages and starts[1] == 0 {
    fail Unsuitable {
      reason: "without headings, it's unknown which years the oldest figures cover",
    }
  }

  for i, start in starts {
    if start is some(at) {
      proof blanks_can_move(cells[i], at)
      cells[i] = cells[i][at..] + cells[i][..at]
    }
  }
}

proof fn blanks_can_move(row: [Cell], at: Int) {
  require 0 <= at <= row.size, every i in 0..at { row[i].amount is none }

  claim filled(row[at..] + row[..at]) == filled(row)

  filter_none(row[..at], cell => cell.amount is not none)
}
