// A triangle, in the one form that every arrangement is read into.
import ./amounts { Amount }
import ./basis { Basis, to_running, to_yearly }
import ./columns { Columns, Period, and_prior, distant_past }

// What was paid in a period, and the running total at its end.
pub data Figure {
  period: Period,
  paid: Amount,
  total: Amount,
  // it sums several accident years, and the edition lacks some of them here
  is_partial: Bool = false,
}

pub fn Figure.amount(self, basis: Basis) -> Amount {
  claim result == if basis == :running { @total } else { @paid }

  match basis {
    :running => @total
    :yearly => @paid
  }
}

// Each payment is its running total less the one before it.
pub spec fn totals_match_payments(figures: [Figure]) -> Bool {
  every i, figure in figures {
    figure.paid.value()
      == figure.total.value() - if i == 0 { 0 } else { figures[i - 1].total.value() }
  }
}

// The figures cover each year from `first_year` to their end once.
pub spec fn are_unbroken(figures: [Figure], first_year: Int) -> Bool {
  every i, figure in figures {
    figure.period.first == if i == 0 { first_year } else { figures[i - 1].period.last + 1 }
  }
}

pub spec fn follow_one_another(figures: [Figure]) -> Bool {
  every i in 1..figures.size { figures[i].period.first == figures[i - 1].period.last + 1 }
}

pub type RowKind =
  | one_year
  | prior           // holds all older accident years too
  | restarted(Int)  // a Prior row that counts only what's paid from this calendar year on

// The first calendar year that a row's figures count.
fn RowKind.start(self, accident_year: Int) -> Int {
  claim if self == :one_year { result == accident_year }
  claim if self == :prior { result < 1000 }  // before every year that a heading can name
  claim if self is :restarted(start) { result == start }

  match self {
    :one_year => accident_year
    :prior => distant_past
    :restarted(start) => start
  }
}

pub fn row_name(accident_year: Int, is_prior: Bool) -> Text {
  if is_prior { and_prior(accident_year) } else { "{accident_year}" }
}

// An accident year's figures, oldest first. A future cell has no Figure at all.
pub data Row { accident_year: Int, kind: RowKind, figures: List<Figure> }

pub fn Row.is_prior(self) -> Bool { @kind != :one_year }
pub fn Row.restarts(self) -> Bool { @kind is :restarted(_) }
pub fn Row.name(self) -> Text { row_name(@accident_year, @is_prior()) }
pub fn Row.start(self) -> Int { @kind.start(@accident_year) }

spec fn Row.periods(self) -> [Period] { @figures.map(figure => figure.period) }

pub spec fn end_by(figures: [Figure], year: Int) -> Bool {
  every figure in figures { figure.period.last <= year }
}

pub type Triangle {
  pub readonly as_of: Int,  // the latest calendar year
  pub readonly columns: Columns,
  pub readonly rows: List<Row>,  // one for each accident year, oldest first
}
  // No figure lies in the future.
  claim every row in @rows { end_by(row.figures, @as_of) }
  // No accident year is skipped or repeated, and nor is any calendar year within one.
  claim every i, row in @rows { row.accident_year == @rows[0].accident_year + i }
  claim every row in @rows { are_unbroken(row.figures, row.start()) }
  // Only a sum of rows can be partial.
  claim every row in @rows {
    every figure in row.figures { not figure.is_partial }
  }
  // Only the oldest row can be a Prior row.
  claim every i, row in @rows { i == 0 or not row.is_prior() }
  // Whichever kind of figure was written, the other kind agrees with it.
  claim every row in @rows { totals_match_payments(row.figures) }

// A table's cells, with a row for each accident year from `first_year` on. A blank cell is none,
// and so is a restart.
pub data Staircase {
  columns: Columns,
  first_year: Int,
  oldest: RowKind = :one_year,
  cells: List<List<Amount?>>,
} where every row in cells { row.size == columns.count() }

fn Staircase.kind(self, row: Int) -> RowKind {
  if row == 0 { @oldest } else { :one_year }
}

fn Staircase.start(self, row: Int) -> Int { @kind(row).start(@first_year + row) }

// The latest calendar year in which a figure starts. The edition can't be older than that.
pub fn Staircase.last_year_started(self) -> Int {
  @first_years(is_blank: false).max() else @first_year
}

// The latest calendar year, if the table shows it. A rectangle of ages with no blank doesn't: its
// future cells may have been filled with zeros or forecasts.
pub fn Staircase.evident_year(self) -> Int? {
  year = @last_year_started()
  match @columns.axis {
    :calendar => @columns.ends.first_where(end => end >= year).map(end => end)
    :age => {
      has_step = @first_years(is_blank: true).has(year + 1)
      is_one_line = (@cells.size == 1 or @columns.count() == 1) and @columns.are_single_ages()
      if has_step or is_one_line { year } else { none }
    }
  }
}

fn Staircase.first_years(self, is_blank: Bool) -> List<Int> {
  var years = List<Int>()
  for i, row in @cells {
    for column, cell in row {
      if (cell is none) == is_blank { years.push(@columns.first_year(column, @start(i))) }
    }
  }

  years
}

// Whether it makes a Triangle whose latest calendar year is `as_of`.
pub fn Staircase.fits_year(self, as_of: Int) -> Bool {
  claim result == every i, cells in @cells { fits(cells, @columns, @start(i), as_of) }

  every i, cells in @cells {
    every column, cell in cells {
      (cell is none) == (@columns.period(column, @start(i), as_of) is none)
    }
  }
}

// A cell that breaks the staircase.
pub data Misfit { accident_year: Int, column: Int, kind: MisfitKind }
pub type MisfitKind = blank_in_past(Period) | figure_in_future | figure_before_accident

pub fn Triangle.new(staircase: Staircase, as_of: Int, basis: Basis) -> Triangle {
  claim succeeds == every i, cells in staircase.cells {
    fits(cells, staircase.columns, staircase.start(i), as_of)
  }

  claim if succeeds {
    result.as_of == as_of and result.is_read_from(staircase, basis)
  }

  var rows = List<Row>()
  for i, cells in staircase.cells {
    (year, kind) = (staircase.first_year + i, staircase.kind(i))
    rows.push(read_row(staircase.columns, year, kind, cells, as_of, basis))
  }

  Triangle { as_of, columns: staircase.columns, rows }
}

// Each row holds exactly the amounts that were written in it, so no blank has become a figure, and
// each figure has the calendar years of its cell.
pub spec fn Triangle.is_read_from(self, staircase: Staircase, basis: Basis) -> Bool {
  @columns == staircase.columns and @rows.size == staircase.cells.size and every i, row in @rows {
    row.accident_year == staircase.first_year + i
      and row.kind == staircase.kind(i)
      and holds(row, staircase.cells[i], basis)
      and are_years_of(row.periods(), staircase.cells[i], @columns, row.start(), @as_of)
  }
}

// A row that's written as one kind of figure and read again has all of its amounts back, of both
// kinds.
pub proof fn conversion_restores_amounts(
  original: Triangle,
  reread: Triangle,
  at: Int,
  via: Basis,
) {
  require 0 <= at < original.rows.size, at < reread.rows.size
  require has_same_amounts(original.rows[at].figures, reread.rows[at].figures, via)

  claim every kind: Basis {
    has_same_amounts(original.rows[at].figures, reread.rows[at].figures, kind)
  }

  (was, now) = (original.rows[at].figures, reread.rows[at].figures)
  prove every i in 0..was.size { was[i].total == now[i].total and was[i].paid == now[i].paid } by {
    was[i].total.equals_by_value(now[i].total)
    was[i].paid.equals_by_value(now[i].paid)
  }
}

pub spec fn has_same_amounts(a: [Figure], b: [Figure], kind: Basis) -> Bool {
  a.size == b.size and every i in 0..a.size { a[i].amount(kind) == b[i].amount(kind) }
}

pub fn Triangle.prior_row(self) -> read Row? {
  oldest = try @rows.first()
  if oldest.is_prior() { oldest } else { none }
}

// The latest accident year that the Prior row holds.
pub fn Triangle.prior_year(self) -> Int? {
  claim every year: Int {
    (result == year) == any row in @rows { row.kind != :one_year and row.accident_year == year }
  }

  @prior_row()?.accident_year
}

// The first calendar year that any row counts.
pub fn Triangle.start(self) -> Int {
  @rows.map(row => row.start()).min() else panic("a table has a row")
}

pub spec fn Triangle.has_figures_for(self, accident_year: Int) -> Bool {
  any row in @rows { row.accident_year == accident_year and row.figures.size > 0 }
}

pub fn Triangle.years_with_figures(self) -> List<Int> {
  claim every year: Int { result.has(year) == @has_figures_for(year) }

  @rows.filter_map(row => if row.figures.is_empty() { none } else { row.accident_year })
}

// There are none for an accident year that the triangle leaves out.
pub fn Triangle.figures_of(self, accident_year: Int) -> [Figure] {
  claim every row in @rows {
    if row.accident_year == accident_year { result == row.figures }
  }

  claim result.is_empty() or any row in @rows { row.accident_year == accident_year }
  claim end_by(result, @as_of) and follow_one_another(result) and totals_match_payments(result)

  row = @rows.first_where(each => each.accident_year == accident_year) else return []
  row.figures
}

spec fn holds(row: Row, cells: [Amount?], basis: Basis) -> Bool {
  written = cells.filter_map(cell => cell)
  row.figures.size == written.size and every i, figure in row.figures {
    figure.amount(basis) == written[i] and not figure.is_partial
  }
}

// There's a period for each cell that isn't blank, in order, and it has just that cell's years.
spec fn are_years_of(
  periods: [Period],
  cells: [Amount?],
  columns: Columns,
  start: Int,
  as_of: Int,
) -> Bool {
  periods.size == cells.count(cell => cell is not none) and every column, cell in cells {
    at = cells[..column].count(each => each is not none)
    if cell is not none {
      at < periods.size and columns.spans(column, start, as_of, periods[at])
    }
  }
}

// A row's past cells have figures, and its other cells are blank.
pub spec fn fits(cells: [Amount?], columns: Columns, start: Int, as_of: Int) -> Bool {
  every column, cell in cells { (cell is not none) == columns.is_past(column, start, as_of) }
}

fn read_row(
  columns: Columns,
  accident_year: Int,
  kind: RowKind,
  cells: [Amount?],
  as_of: Int,
  basis: Basis,
) -> Row {
  require cells.size == columns.count()
  claim if succeeds {
    result.accident_year == accident_year
      and result.kind == kind
      and end_by(result.figures, as_of)
      and holds(result, cells, basis)
  }

  claim if succeeds {
    are_years_of(result.periods(), cells, columns, result.start(), as_of)
  }

  claim if succeeds {
    are_unbroken(result.figures, result.start()) and totals_match_payments(result.figures)
  }

  claim succeeds == fits(cells, columns, kind.start(accident_year), as_of)

  periods = periods_of_figures(columns, accident_year, kind.start(accident_year), cells, as_of)
  written = cells.filter_map(cell => cell)
  count = written.size
  (payments, totals) = match basis {
    :running => (to_yearly(written), written)
    :yearly => (written, to_running(written))
  }

  figures =
    List.filled_by(count, i => Figure { period: periods[i], paid: payments[i], total: totals[i] })

  Row { accident_year, kind, figures }
}

spec fn year_after(periods: [Period], start: Int) -> Int {
  if periods.last() is some(period) { period.last + 1 } else { start }
}

fn periods_of_figures(
  columns: Columns,
  accident_year: Int,
  start: Int,
  cells: [Amount?],
  as_of: Int,
) -> List<Period> {
  require cells.size == columns.count()
  claim succeeds == fits(cells, columns, start, as_of)
  claim if succeeds { are_years_of(result, cells, columns, start, as_of) }
  claim if succeeds {
    every i, period in result {
      period.first == year_after(result[..i], start) and period.last <= as_of
    }
  }

  var periods = List<Period>()
  for column, cell in cells {
    // Until the future starts, the next column starts where the periods so far end.
    invariant if columns.first_year(column, start) returns first {
      column == cells.size or first > as_of or first == year_after(periods, start)
    }

    if columns.period(column, start, as_of) is some(period) {
      if cell is none {
        fail Misfit { accident_year, column, kind: :blank_in_past(period) }
      }

      periods.push(period)
    } else if cell is not none {
      is_future = columns.first_year(column, start) > as_of
      kind: MisfitKind = if is_future { :figure_in_future } else { :figure_before_accident }
      fail Misfit { accident_year, column, kind }
    }
  }

  periods
}
