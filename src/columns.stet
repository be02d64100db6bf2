// Which calendar years a column covers, for each accident year.

// Where a Prior row's first figure starts. It's before any year that a table can name.
pub const distant_past = 0

// These calendar years and those between them.
pub data Period { first: Int, last: Int } where first <= last

pub spec fn Period.has(self, year: Int) -> Bool { @first <= year <= @last }

pub spec fn Period.contains(self, other: Period) -> Bool {
  @first <= other.first and other.last <= @last
}

pub fn Period.has_known_start(self) -> Bool { @first != distant_past }

pub fn and_prior(year: Int) -> Text { "{year} & prior" }

pub Period is Shown {
  fn text(self) -> Text {
    if not @has_known_start() { return and_prior(@last) }

    if @first == @last { "{@first}" } else { "{@first}-{@last}" }
  }
}

// What a table's columns count. Age 1 is the accident year itself.
pub type Axis = age | calendar

// Each column starts where the one before it ends, so a column is lumped if it ends more than a
// year later. The first starts with the accident year. For a Prior row, which only calendar columns
// can have, the year that it's counted from serves as its accident year.
pub data Columns {
  axis: Axis,
  ends: List<Int>,             // each column's last age or calendar year
  has_open_end: Bool = false,  // one more column, such as 5+, holds all that's later
} where every i in 1..ends.size { ends[i - 1] < ends[i] }

// Whether what's paid for this accident year in a calendar year belongs in the column.
pub spec fn Columns.covers(self, column: Int, accident_year: Int, year: Int) -> Bool {
  position = if @axis == :age { year - accident_year + 1 } else { year }
  (0 <= column < @ends.size or (@has_open_end and column == @ends.size))
    and year >= accident_year
    and (column == 0 or position > @ends[column - 1])
    and (column == @ends.size or position <= @ends[column])
}

// Whether a cell covers any year up to `as_of`.
pub spec fn Columns.is_past(self, column: Int, accident_year: Int, as_of: Int) -> Bool {
  any year: Int { year <= as_of and @covers(column, accident_year, year) }
}

// Whether the period has each of a cell's years up to `as_of`, and no other.
pub spec fn Columns.spans(
  self,
  column: Int,
  accident_year: Int,
  as_of: Int,
  period: Period,
) -> Bool {
  every year: Int {
    period.has(year) == (year <= as_of and @covers(column, accident_year, year))
  }
}

pub fn single_ages(count: Size) -> Columns {
  Columns { axis: :age, ends: List.filled_by(count, i => i + 1) }
}

pub fn Columns.count(self) -> Int {
  @ends.size + if @has_open_end { 1 } else { 0 }
}

pub fn Columns.are_single_ages(self) -> Bool { self == single_ages(@count()) }

// Returns none for an open end.
pub fn Columns.last_year(self, column: Int, accident_year: Int) -> Int? {
  end = try @ends.get(column)
  match @axis {
    :age => accident_year + end - 1
    :calendar => end
  }
}

pub fn Columns.first_year(self, column: Int, accident_year: Int) -> Int {
  claim result >= accident_year

  previous = @last_year(column - 1, accident_year) else return accident_year
  max(accident_year, previous + 1)
}

// The years that a cell covers in an edition whose latest calendar year is `as_of`. Returns none if
// the cell lies in the future, or before the accident year.
pub fn Columns.period(self, column: Int, accident_year: Int, as_of: Int) -> Period? {
  require 0 <= column < @count()
  claim if result is some(period) { accident_year <= period.first <= period.last <= as_of }
  claim (result is not none) == @is_past(column, accident_year, as_of)
  claim if result is some(period) { @spans(column, accident_year, as_of, period) }

  first = @first_year(column, accident_year)
  last = min(@last_year(column, accident_year) else as_of, as_of)
  prove if first <= last { @covers(column, accident_year, first) }
  if first <= last { Period { first, last } } else { none }
}

// Every diagonal is one calendar year.
pub proof fn diagonals_are_calendar_years(
  count: Size,
  column: Int,
  accident_year: Int,
  as_of: Int,
) {
  require 0 <= column < count

  claim match single_ages(count).period(column, accident_year, as_of) {
    some(period) => period.first == accident_year + column and period.last == period.first
    none => accident_year + column > as_of
  }
}

test "a lumped age ends at the latest calendar year" {
  columns = Columns { axis: :age, ends: [1, 4], has_open_end: true }
  expect columns.period(1, 2018, 2024) == Period { first: 2019, last: 2021 }
  expect columns.period(2, 2018, 2024) == Period { first: 2022, last: 2024 }
  expect columns.period(1, 2022, 2024) == Period { first: 2023, last: 2024 }
  expect columns.period(2, 2022, 2024) is none
}

test "lumped calendar years start at the accident year" {
  columns = Columns { axis: :calendar, ends: [2020, 2021, 2022] }
  expect columns.period(0, 2018, 2022) == Period { first: 2018, last: 2020 }
  expect columns.period(1, 2022, 2022) is none
  expect columns.period(2, 2022, 2022) == Period { first: 2022, last: 2022 }
}
