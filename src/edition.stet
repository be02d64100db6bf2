// Reads one edition of a triangle, and asks about whatever its text leaves open.
import ./amounts { Amount }
import ./bad_table { BadTable }
import ./basis { Basis }
import ./grid
import ./layout { Layout, Mismatch, Reading }
import ./sheet { Sheet }
import ./titles
import ./triangle { Staircase, Triangle, row_name }

pub type Year = Int where 1000 <= it <= 9999, "has to be a year of four digits"

// What the user has said about a table.
pub data Choices {
  layout: Layout? = none,
  amounts: Basis? = none,
  first_year: Year? = none,
  as_of: Year? = none,
}

pub table Topic | option: Str  | placeholder: Str {
  layout        | "layout"     | "LAYOUT"
  amounts       | "amounts"    | "running|yearly"
  first_year    | "first-year" | "YEAR"
  as_of         | "as-of"      | "YEAR"
}

// The table can't be read until the user has made a choice.
pub data Question { topic: Topic, text: Text }

// Returns none if the answer isn't one that the topic can have.
pub fn Choices.answered(self, topic: Topic, answer: Str) -> Choices? {
  // Only an answer about the layout chooses one.
  claim if result is some(updated) and topic != :layout { updated.layout == @layout }

  match topic {
    :layout => Choices { ..self, layout: try Layout.all.first_where(each => each.word == answer) }
    :amounts => Choices { ..self, amounts: try Basis.from_name(answer) }
    :first_year => Choices { ..self, first_year: try Year.of(try answer.to_int()) }
    :as_of => Choices { ..self, as_of: try Year.of(try answer.to_int()) }
  }
}

pub data Edition {
  triangle: Triangle,
  layout: Layout,
  basis: Basis,
  is_basis_assumed: Bool,
  has_side_headings: Bool,  // as the table was written, whatever its layout
  has_top_headings: Bool,
}

// A heading may have passed for a figure, or a figure for a heading, so this shows what was read.
// Returns none if both sides have headings.
pub fn Edition.headings_note(self) -> Text? {
  sides = match (@has_side_headings, @has_top_headings) {
    (true, true) => return none
    (false, true) => "down the side"
    (true, false) => "across the top"
    (false, false) => "down the side or across the top"
  }

  oldest = @triangle.rows[0].figures.map(figure => figure.amount(@basis))
  "read with no headings {sides}; {first_figures(oldest)}"
}

pub fn parse(text: Str, choices: Choices) -> Edition {
  // What the user has said holds.
  claim if succeeds and choices.layout is some(chosen) { result.layout == chosen }
  claim if succeeds and choices.amounts is some(chosen) { result.basis == chosen }
  claim if succeeds and choices.as_of is some(chosen) { result.triangle.as_of == chosen }

  // Unless the user moves it, the titles' year holds, so no figure is for a later one.
  claim if succeeds
      and choices.as_of is none
      and grid.parse(text) returns source
      and Sheet(source) returns contents
      and titles.as_of(source.titles + [contents.corner] + source.footnotes) is some(year) {
    result.triangle.as_of == year
  }

  // With no choice, a table that allows two layouts gets a question, and no triangle.
  claim if choices.layout is none
      and grid.parse(text) returns source
      and Sheet(source) returns contents {
    every one: Layout {
      every other: Layout {
        if one != other and allows(contents, one) and allows(contents, other) {
          fails Question { topic: :layout, .. }
        }
      }
    }
  }

  // The triangle has the table's figures, in the layout and of the kind that the edition names.
  claim if succeeds and grid.parse(text) returns source and Sheet(source) returns contents {
    reading = layout.read_as(contents, result.layout)
    cells = reading.staircase(find_first_year(reading, choices.first_year))
    result.triangle.is_read_from(cells, result.basis)
  }

  // Calendar headings reach the latest year, or a comparison would take new payments for history.
  claim if succeeds and result.triangle.columns.axis == :calendar {
    any end in result.triangle.columns.ends { result.triangle.as_of <= end }
  }

  source = grid.parse(text)
  contents = Sheet(source)
  captions = source.titles + [contents.corner] + source.footnotes
  reading = choose_reading(contents, choices.layout)
  first_year = find_first_year(reading, choices.first_year)
  staircase = reading.staircase(first_year)
  as_of = find_as_of(staircase, choices.as_of, captions)
  (basis, is_basis_assumed) = find_basis(staircase, as_of, choices.amounts, captions)

  triangle = Triangle(staircase, as_of, basis) catch misfit {
    fail BadTable { reason: "as of {as_of}, {reading.explain(misfit, first_year)}" }
  }

  if basis == :yearly
      and reading.first_calendar_year is some(first)
      and triangle.rows.first_where(row => row.start() < first) is some(late) {
    fail BadTable {
      reason: "its yearly payments start after accident year {late.name()} does, so the totals are unknown",
    }
  }

  Edition {
    triangle,
    layout: reading.layout,
    basis,
    is_basis_assumed,
    has_side_headings: not contents.down.headings.is_empty(),
    has_top_headings: not contents.across.headings.is_empty(),
  }
}

fn allows(contents: Sheet, wanted: Layout) -> Bool {
  _ = layout.read_as(contents, wanted) catch _ { return false }
  true
}

fn choose_reading(contents: Sheet, choice: Layout?) -> Reading {
  // The reading is the one that the user chose, or else the only one that the table allows.
  claim if succeeds and choice is some(chosen) { result.layout == chosen }
  claim if succeeds and choice is none {
    every other: Layout { allows(contents, other) == (other == result.layout) }
  }

  claim if succeeds { result == layout.read_as(contents, result.layout) }

  // It asks exactly when there's a choice to make, and refuses only a table that has no reading.
  claim (fails Question { topic: :layout, .. })
    == (choice is none and Layout.all.count(each => allows(contents, each)) > 1)
  claim (fails BadTable)
    == every each: Layout { (choice else each) != each or not allows(contents, each) }

  if choice is some(chosen) {
    return layout.read_as(contents, chosen) catch mismatch { fail refusal([mismatch]) }
  }

  var readings = List<Reading>(), mismatches = List<Mismatch>()
  for candidate in Layout.all {
    readings.push(layout.read_as(contents, candidate) catch mismatch {
      mismatches.push(mismatch)
      continue
    })
  }

  if readings.size > 1 {
    options = readings.map(each => "\n  {each.layout.word}: {describe(each)}").join("")
    fail Question {
      topic: :layout,
      text: "Its shape and headings allow more than one layout. Which is it?{options}",
    }
  }

  readings.pop() else fail refusal(mismatches)
}

// If there are near misses, the other layouts' reasons would only distract.
fn refusal(mismatches: [Mismatch]) -> BadTable {
  has_near_miss = mismatches.any(each => each.is_near_miss)
  reasons = mismatches
    .filter(each => each.is_near_miss == has_near_miss)
    .map(each => "\n  as {each.layout.word}: {each.reason}")
  BadTable { reason: "it isn't a claim triangle{reasons.join("")}" }
}

// Shows the first few figures, by which the user can tell the readings apart.
fn describe(reading: Reading) -> Text {
  oldest = reading.cells[0].filter_map(cell => copy cell.amount)
  "{reading.layout.meaning}; {first_figures(oldest)}"
}

fn first_figures(oldest: [Amount]) -> Text {
  figures = oldest.first_items(4).map(amount => amounts.format(amount))
  more = if oldest.size > 4 { ", ..." } else { "" }
  "the oldest accident year has {figures.join(", ")}{more}"
}

fn find_first_year(reading: Reading, choice: Year?) -> Int {
  // It's never guessed, and it agrees with both the headings and the user.
  claim if succeeds {
    (reading.first_year is not none or choice is not none)
      and (reading.first_year else result) == result
      and (choice else result) == result
  }

  written = reading.first_year else return choice else fail Question {
    topic: :first_year,
    text: "Its accident years aren't given. Which is the oldest?\n  {describe(reading)}",
  }

  if choice is some(chosen) and chosen != written {
    oldest = row_name(written, is_prior: reading.oldest != :one_year)
    fail BadTable { reason: "its oldest accident year is {oldest}, and not {chosen}" }
  }

  written
}

fn find_as_of(staircase: Staircase, choice: Year?, captions: [Text]) -> Int {
  claim if succeeds and choice is some(chosen) { result == chosen }
  claim if succeeds and choice is none and titles.as_of(captions) is some(year) { result == year }
  claim if succeeds and staircase.columns.axis == :calendar {
    any end in staircase.columns.ends { result <= end }
  }

  as_of: Int = choice else titles.as_of(captions) else staircase.evident_year() else fail Question {
    topic: :as_of,
    text: "Its shape doesn't show where the future starts. What is its latest calendar year?",
  }

  ends = staircase.columns.ends
  if staircase.columns.axis == :calendar and ends[ends.size - 1] < as_of {
    fail BadTable {
      reason: "it's said to be as of {as_of}, but its calendar years end with {ends[ends.size - 1]}",
    }
  }

  as_of
}

// Returns the kind of figure, and whether it's only assumed.
fn find_basis(staircase: Staircase, as_of: Int, choice: Basis?, captions: [Text]) -> (Basis, Bool) {
  claim if choice is some(chosen) { succeeds and result == (chosen, false) }

  if choice is some(chosen) { return (chosen, false) }

  if titles.basis(captions) is some(titled) {
    // Zeros in the future would count as falls, so a table that doesn't fit is left to be refused.
    is_disputed = not titles.state_basis_plainly(captions)
      and count_steps(staircase).go_against(titled)
      and staircase.fits_year(as_of)
    if not is_disputed { return (titled, false) }

    fail Question {
      topic: :amounts,
      text: "Its figures go against its titles. Are they running totals or yearly payments?",
    }
  }

  // Yearly payments tail off, so figures that never fall are taken for running totals. Those that
  // do fall may be either, since a recovery lowers a total. Nothing is assumed against an unclear
  // title.
  if titles.mention_basis(captions) or count_steps(staircase).falls > 0 {
    fail Question { topic: :amounts, text: "Are its figures running totals or yearly payments?" }
  }

  (:running, true)
}

// How often a figure is above or below the one before it in its accident year.
data Steps { rises: Int = 0, falls: Int = 0 }

fn Steps.go_against(self, basis: Basis) -> Bool {
  match basis {
    :running => @falls > @rises
    :yearly => @rises > 0 and @falls == 0
  }
}

fn count_steps(staircase: Staircase) -> Steps {
  var steps = Steps {}
  for row in staircase.cells {
    figures = row.filter_map(cell => copy cell)
    for i in 1..figures.size {
      change = figures[i].compare(figures[i - 1])
      if change > 0 { steps.rises += 1 }
      if change < 0 { steps.falls += 1 }
    }
  }

  steps
}
