// A plain model of an insurer's books, and of the ways that analysts write them down. It calls none
// of the program's code.

pub const first_year = 2015

pub type Few = Int where 0 <= it <= 5

// What was paid for each accident year in each calendar year, whether or not that's past yet.
pub data Book { payments: [[i32; 8]; 8], extra_accident_years: Few, runs_off: Bool }

pub fn Book.last_accident_year(self) -> Int { first_year + @extra_accident_years }

pub fn Book.as_of(self) -> Int {
  @last_accident_year() + if @runs_off { 1 } else { 0 }
}

pub fn Book.paid(self, accident_year: Int, from: Int, to: Int) -> Int {
  var sum = 0
  for year in from..=to {
    sum += @payments[accident_year - first_year][year - first_year]
  }

  sum
}

pub type Across = ages_from_0 | ages_from_1 | months | ages_pushed_right | calendar_years
pub type Separator = comma | semicolon | tab | bar | padding
pub type Notation = plain | thousands | accounting

pub table Blank | text: Str {
  empty         | ""
  dash          | "-"
  dot           | "."
  not_available | "n/a"
  spreadsheet   | "#N/A"
}

pub data Style {
  across: Across,
  lumped_columns: Few,  // how many more of the old columns go into the oldest
  paired_column: Few?,  // this column and the next are lumped, as in 2-3, if both are single years
  is_running: Bool,
  is_transposed: Bool,
  is_newest_first: Bool,
  is_mirrored: Bool,
  separator: Separator,
  notation: Notation,
  blank: Blank,
}

// A heading, and the ages from 0 or the calendar years under it.
data Band { heading: Text, numbers: List<Int> }

fn bands(book: Book, style: Style) -> List<Band> {
  var all = bands_before_pairing(book, style)
  at = style.paired_column else return all
  if at + 1 < all.size and all[at].numbers.size == 1 and all[at + 1].numbers.size == 1 {
    next = all.remove(at + 1)
    all[at].heading.add("-{next.heading}")
    all[at].numbers.append(next.numbers)
  }

  all
}

fn bands_before_pairing(book: Book, style: Style) -> List<Band> {
  count = book.as_of() - first_year + 1
  lumped = min(style.lumped_columns, count - 1)
  var all = List<Band>()
  if style.across == :calendar_years {
    end = first_year + lumped
    all.push(Band {
      heading: if lumped > 0 { "{end} & prior" } else { "{end}" },
      numbers: List.filled_by(lumped + 1, i => first_year + i),
    })

    for year in end + 1..=book.as_of() { all.push(Band { heading: "{year}", numbers: [year] }) }
    return all
  }

  for age in 0..count - lumped {
    number = match style.across {
      :ages_from_0 => age
      :months => 12 * (age + 1)
      else => age + 1
    }

    is_lump = lumped > 0 and age == count - lumped - 1
    all.push(
      if is_lump {
        Band { heading: "{number}+", numbers: List.filled_by(lumped + 1, i => age + i) }
      } else {
        Band { heading: "{number}", numbers: [age] }
      }
    )
  }

  all
}

// The first and last calendar year of each cell in a row, or none for a blank.
pub fn spans(book: Book, style: Style, accident_year: Int) -> List<(Int, Int)?> {
  bands(book, style).map(band => {
    offset = if style.across == :calendar_years { 0 } else { accident_year }
    years = band.numbers.map(n => n + offset).filter(year => accident_year <= year <= book.as_of())
    if years.is_empty() { none } else { some((years[0], years[years.size - 1])) }
  })
}

pub fn noted(amount: Int, notation: Notation) -> Text {
  match notation {
    :plain => "{amount}"
    :thousands => amount.with_commas()
    :accounting => if amount < 0 {
      "({amount.abs().with_commas()}.00)"
    } else {
      "{amount.with_commas()}.00"
    }
  }
}

// What a table leaves for its reader to work out.
pub data Omissions {
  title: Bool = false,
  corner: Bool = false,
  ages: Bool = false,  // or calendar years
  accident_years: AccidentYears = :written,
}

pub type AccidentYears = written | numbered | left_out

pub fn written(book: Book, style: Style, omitted: Omissions = Omissions {}) -> Text {
  kind = if style.is_running { "Cumulative" } else { "Incremental" }
  title = if omitted.title { "" } else { "{kind} claims as of {book.as_of()}\n" }
  title + laid_out(table_of(book, style, omitted), style)
}

// Each line's cells, headings included.
pub fn table_of(book: Book, style: Style, omitted: Omissions) -> List<List<Text>> {
  var rows = List<List<Text>>()
  for year in first_year..=book.last_accident_year() {
    var cells = spans(book, style, year).map(span => {
      (from, to) = span else return Text()
      noted(book.paid(year, if style.is_running { year } else { from }, to), style.notation)
    })

    if style.across == :ages_pushed_right { cells.sort_by(cell => not cell.is_empty()) }
    if style.is_mirrored { cells.reverse() }
    for edit cell in cells {
      if cell.is_empty() { cell.add(style.blank.text) }
    }

    number = if omitted.accident_years == :numbered { year - first_year + 1 } else { year }
    rows.push(["{number}"] + cells)
  }

  var top = bands(book, style).map(band => copy band.heading)
  if style.is_mirrored { top.reverse() }
  if style.is_newest_first { rows.reverse() }
  rows.insert(0, [if omitted.corner { "" } else { "Paid" }] + top)
  if omitted.ages { rows.remove(0) }
  if omitted.accident_years == :left_out {
    for edit row in rows { row.remove(0) }
  }

  if style.is_transposed {
    rows = List.filled_by(rows[0].size, i => rows.map(row => copy row[i]))
  }

  rows
}

pub fn laid_out(rows: [List<Text>], style: Style) -> Text {
  // Alone on its line, 1,100 is two cells, so a single column needs its quotes.
  separator = if rows[0].size == 1 { Separator.comma } else { style.separator }
  lines = rows.map(row => match separator {
    :comma => row.map(cell => if cell.has(',') { "\"{cell}\"" } else { copy cell }).join(",")
    :semicolon => row.join(";")
    :tab => row.join("\t")
    :bar => "| {row.join(" | ")} |"
    :padding => row.map(cell => cell.pad_start(22)).join("")
  })

  "{lines.join("\n")}\n"
}

// Only a single figure between two years fits either way round.
pub fn is_ambiguous(book: Book, style: Style) -> Bool {
  style.across == :calendar_years and book.as_of() == first_year
}

// What isn't headed has to be in the order that NOTES.md gives, and to have no lumps.
pub fn writable(take style: Style, omitted: Omissions) -> Style {
  if omitted.ages {
    style = Style { ..style, lumped_columns: 0, paired_column: none, is_mirrored: false }
  }

  if omitted.accident_years == :left_out { style.is_newest_first = false }
  if omitted.accident_years != :written and style.across == :calendar_years {
    style.across = :ages_pushed_right
  }

  // Plain numbers that happen to count would be the missing headings.
  if omitted.ages or omitted.accident_years == :left_out { style.notation = :accounting }
  style
}

// With no corner, one plain number can't be told from a figure, as in `2015,5,7`.
pub fn has_lone_heading(book: Book, style: Style, omitted: Omissions) -> Bool {
  if omitted.accident_years != :left_out { return omitted.ages and book.extra_accident_years == 0 }

  not omitted.ages and book.as_of() == first_year
}

pub fn has_top_headings(style: Style, omitted: Omissions) -> Bool {
  if style.is_transposed { omitted.accident_years != :left_out } else { not omitted.ages }
}

pub fn has_side_headings(style: Style, omitted: Omissions) -> Bool {
  if style.is_transposed { not omitted.ages } else { omitted.accident_years != :left_out }
}

// The records that a table in this style should give.
pub fn records(book: Book, style: Style) -> List<Text> {
  var lines = List<Text>()
  for year in first_year..=book.last_accident_year() {
    for (from, to) in spans(book, style, year).filter_map(span => span) {
      figures = "{book.paid(year, from, to)},{book.paid(year, year, to)}"
      lines.push("{year},{from - year + 1},{to - year + 1},{from},{to},{figures}")
    }
  }

  lines
}
