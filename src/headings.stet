// The headings of rows and columns, and what a run of them can stand for.
import ./columns { Columns }

pub type Role = accident | age | calendar

// `5` has both ends, `5+` has no last, and `2019 & prior` has no first.
pub data Heading {
  first: Int?,
  last: Int?,
  role: Role? = none,
  is_in_months: Bool = false,
  is_year_implied: Bool = false,  // it was written as `Prior` alone
} where not (first is some(low) and last is some(high) and low > high)

spec fn Heading.has(self, number: Int) -> Bool {
  (@first else number) <= number <= (@last else number)
}

// A run of headings can't stand for what it was asked to. In a near miss, it was likely meant to.
pub data Unsuitable { reason: Text, is_near_miss: Bool = false }

// A name comes before any shorter one that it starts with.
const role_names: List<(Text, Role?)> = [
  ("accident year", :accident),
  ("accident", :accident),
  ("ay", :accident),
  ("origin year", :accident),
  ("origin", :accident),
  ("development year", :age),
  ("development", :age),
  ("dev", :age),
  ("dy", :age),
  ("age", :age),
  ("lag", :age),
  ("calendar year", :calendar),
  ("calendar", :calendar),
  ("cy", :calendar),
  ("year", none),
]

const month_units: List<Text> = ["months", "mo", "m"]
const and_later: List<Text> = ["+", "& over", "& later", "& older"]
const and_earlier: List<Text> = ["& prior", "& earlier", "& before"]

pub fn role_named(name: Str) -> Role? {
  (try role_names.first_where(entry => entry.0.equals_no_case_ascii(name.trim()))).1
}

pub fn parse(text: Str) -> Heading? {
  plain = text.lower_ascii().replace(" and ", " & ").replace(" to ", "-").replace("–", "-")
  name = role_names.first_where(entry => plain.starts_with(entry.0))
  unnamed = plain[(name?.0.size else 0)..].trim()
  without_unit = strip_any(unnamed, month_units)
  Heading {
    ..try parse_span(without_unit else unnamed),
    role: name?.1,
    is_in_months: without_unit is not none,
  }
}

// How many characters a heading's name takes at its start, with the space after it.
pub fn name_size(text: Str) -> Int {
  name = role_names.first_where(entry => text.lower_ascii().starts_with(entry.0)) else return 0
  text.size - text[name.0.size..].trim_start().size
}

pub fn is_prior(text: Str) -> Bool { text.equals_no_case_ascii("prior") }

// Reads one of a run of headings. At either end, `Prior` takes its year from the one beside it.
pub fn parse_at(run: [Text], at: Int) -> Heading? {
  if not is_prior(run[at]) { return parse(run[at]) }
  if 0 < at < run.size - 1 { return none }

  next = try parse(try run.get(if at == 0 { 1 } else { at - 1 }))
  if not next.is_year() { return none }

  Heading { first: none, last: next.low() - 1, role: next.role, is_year_implied: true }
}

fn parse_span(text: Str) -> Heading? {
  if (strip_any(text, and_later) else text.strip_prefix(">")) is some(first) {
    return Heading { first: try parse_number(first), last: none }
  }

  if (strip_any(text, and_earlier) else text.strip_prefix("<=") else text.strip_prefix("≤"))
      is some(last) {
    return Heading { first: none, last: try parse_number(last) }
  }

  (from, to) = text.cut('-')
  first = try parse_number(from)
  last = try parse_number(to else from)
  if first <= last { Heading { first, last } } else { none }
}

// No year or age has more than four digits.
fn parse_number(text: Str) -> Int? {
  if text.size <= 4 { Int(try text.parse_digits(10)) } else { none }
}

fn strip_any(text: Str, suffixes: [Text]) -> Str? {
  suffix = try suffixes.first_where(each => text.ends_with(each))
  text.trim_suffix(suffix).trim()
}

pub fn Heading.low(self) -> Int { @first else @last else panic("a heading has a number") }
pub fn Heading.high(self) -> Int { @last else @low() }
pub fn Heading.is_year(self) -> Bool { @low() >= 1000 }
pub fn Heading.may_start_a_run(self) -> Bool { @is_year() or @low() is 0 | 1 | 12 }

pub fn runs_backward(headings: [Heading]) -> Bool {
  headings.size > 1 and headings[0].low() > headings[headings.size - 1].low()
}

// Only a name on every heading counts. In `AY 1 2 3`, AY is the corner, and names the rows.
pub fn shared_role(headings: [Heading]) -> Role? {
  if headings.any(heading => heading.is_in_months) { return :age }

  role = try (try headings.first()).role
  if headings.all(heading => heading.role == role) { role } else { none }
}

// Whether the first of these rising headings stands for all the years up to its own.
pub fn starts_with_prior(headings: [Heading]) -> Bool {
  headings.first() is some(oldest) and oldest.first is none
}

// Reads rising headings as accident years. Returns the first, or none if they're only numbered. For
// `2019 & prior`, that's 2019.
pub fn first_accident_year(headings: [Heading]) -> Int? {
  claim if succeeds and result is some(oldest) { are_years_from(headings, oldest) }

  are_years = headings[0].is_year()
  single = headings[if are_years and starts_with_prior(headings) { 1 } else { 0 }..]
  if single.any(heading => heading.first != heading.last) {
    fail Unsuitable { reason: "accident years can't be lumped together", is_near_miss: are_years }
  }

  for i in 1..headings.size {
    (previous, next) = (headings[i - 1].low(), headings[i].low())
    if next != previous + 1 {
      fail Unsuitable {
        reason: "accident year {next} can't follow {previous}",
        is_near_miss: are_years,
      }
    }
  }

  if are_years { headings[0].low() } else { none }
}

pub spec fn are_years_from(headings: [Heading], oldest: Int) -> Bool {
  every i, heading in headings {
    heading.last is some(year)
      and year == oldest + i
      and (heading.first == heading.last or (i == 0 and heading.first is none))
  }
}

// Reads rising headings as ages or calendar years.
pub fn to_columns(headings: [Heading]) -> Columns {
  claim if succeeds { are_headings_of(headings, result) }

  if headings[0].is_year() { calendar_columns(headings) } else { age_columns(headings) }
}

// Each column covers just the years that its heading names.
pub spec fn are_headings_of(headings: [Heading], across: Columns) -> Bool {
  headings.size == across.count() and every column in 0..headings.size {
    every accident_year: Int {
      every year: Int {
        across.covers(column, accident_year, year)
          == (year >= accident_year and names(headings, column, accident_year, year))
      }
    }
  }
}

// The first calendar heading also stands for all the years before it. After 5, 5+ leaves out 5.
spec fn names(headings: [Heading], column: Int, accident_year: Int, year: Int) -> Bool {
  require 0 <= column < headings.size

  start = headings[0].first else headings[0].last else 0
  if start >= 1000 {
    return headings[column].has(year) or (column == 0 and year < start)
  }

  age = if start == 12 { 12 * (year - accident_year + 1) } else { start + year - accident_year }
  headings[column].has(age) and (column == 0 or not headings[column - 1].has(age))
}

fn calendar_columns(headings: [Heading]) -> Columns {
  if headings.any(heading => heading.last is none) {
    fail Unsuitable { reason: "a lump of calendar years has to give its last year" }
  }

  require_no_gaps(headings, 1, "calendar year")
  Columns { axis: :calendar, ends: headings.map(heading => heading.high()) }
}

// Whether ages start at 0, 1 or 12 months, the first is the accident year itself.
fn age_columns(headings: [Heading]) -> Columns {
  claim if succeeds { are_headings_of(headings, result) }

  start = headings[0].first else fail Unsuitable { reason: "the first age has to be given" }
  step = if start == 12 or headings.any(heading => heading.is_in_months) { 12 } else { 1 }
  if (start, step) is not (0, 1) | (1, 1) | (12, 12) {
    fail Unsuitable { reason: "ages have to be in years from 0 or 1, or in months from 12" }
  }

  require_no_gaps(headings, step, "age")
  ends = headings.filter_map(heading => heading.last)
  proof only_the_last_is_open(headings)
  if ends.any(end => end % step != 0) {
    fail Unsuitable { reason: "ages in months have to be whole years" }
  }

  ages = ends.map(end => (end - start) / step + 1)
  prove every i in 0..ages.size {
    headings[i].last is some(end)
      and end == if start == 12 { 12 * ages[i] } else { start + ages[i] - 1 }
  }

  prove every i in 1..headings.size {
    headings[i].first is some(first)
      and headings[i - 1].last is some(end)
      and (first == end + (if start == 12 { 12 } else { 1 }) or (first == end and i == ages.size))
  }

  across = Columns { axis: :age, ends: ages, has_open_end: ends.size < headings.size }
  prove every column in 0..headings.size {
    every accident_year: Int {
      every year: Int {
        across.covers(column, accident_year, year)
          == (year >= accident_year and names(headings, column, accident_year, year))
      }
    }
  } by {
    cases start == 12
    cases column == 0
    cases column == across.ends.size
  }

  across
}

fn require_no_gaps(headings: [Heading], step: Int, noun: Str) {
  claim succeeds == every i in 1..headings.size { follows(headings[i - 1], headings[i], step) }

  for i in 1..headings.size {
    (previous, next) = (headings[i - 1], headings[i])
    if not follows(previous, next, step) {
      fail Unsuitable { reason: "{noun} {next.low()} can't follow {previous.high()}" }
    }
  }
}

proof fn only_the_last_is_open(headings: [Heading]) {
  require every i in 1..headings.size { headings[i - 1].last is not none }

  spec ends = headings.filter_map(heading => heading.last)
  claim ends.size
    == headings.size - if headings.last() is some(last) and last.last is none { 1 } else { 0 }
  claim every i in 0..ends.size { headings[i].last == some(ends[i]) }

  if headings.size > 0 { only_the_last_is_open(headings[..headings.size - 1]) }
}

// After 5, both 6+ and 5+ mean all that's later.
pub fn follows(previous: Heading, next: Heading, step: Int) -> Bool {
  end = previous.last else return false
  next.first == end + step or (next.first == end and next.last is none)
}
