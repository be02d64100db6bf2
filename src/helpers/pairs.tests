// Two editions of the model's books, and what the program makes of them.
import big
import ../basis { Basis }
import ../comparison { AccidentYear }
import ../models/books { Book, Few, Style }
import ../models/printings { Printing, Prior }
import ../records
import ../report
import ../tolerance { Tolerance }
import ./editions { published }

pub data Restatement { accident_year: Few, year: Few, paid: i32 }

pub fn next_edition(book: Book, has_new_year: Bool, restatements: [Restatement]) -> Book {
  var next = copy book
  for each in restatements { next.payments[each.accident_year][each.year] = each.paid }
  if has_new_year and next.extra_accident_years < 5 { next.extra_accident_years += 1 }
  next
}

// What `--rounding` is given, in whole units. A small one is often just the size of a change.
pub type Rounding = left_out | small(Few) | large(u32)

pub fn Rounding.units(self) -> Int {
  match self {
    :left_out => 0
    :small(units) => units
    :large(units) => units
  }
}

pub fn Rounding.passes_over(self, change: Int) -> Bool { change.abs() <= @units() }

pub fn Rounding.tolerance(self) -> Tolerance {
  Tolerance { limit: big.Integer.from_int(@units() * 100) }
}

// What a test draws to make a Pair: an earlier edition, and how the later one differs.
pub data Plan {
  was: Printing,
  has_new_year: Bool,
  restatements: List<Restatement>,
  style: Style,
  prior: Prior,
  rounding: Rounding,
}

// The later edition has a Prior row, unless it has one accident year.
pub fn Plan.with_prior(self) -> Pair {
  book = next_edition(@was.book, @has_new_year, @restatements)
  Pair { was: @was, now: Printing { book, style: @style, prior: @prior }, rounding: @rounding }
}

// Neither edition has a Prior row, and both show all of their ages.
pub fn Plan.plain(self) -> Pair {
  book = next_edition(@was.book, @has_new_year, @restatements)
  Pair {
    was: Printing { book: @was.book, style: @was.style },
    now: Printing { book, style: @style },
    rounding: @rounding,
  }
}

pub data Pair { was: Printing, now: Printing, rounding: Rounding }

pub fn Pair.compared(self) -> List<AccidentYear> {
  comparison.compare(published(@was), published(@now), @rounding.tolerance())
}

// The comparison's records, without the line that names their fields.
pub fn Pair.records(self) -> List<Text> {
  records.of_comparison(@compared()).lines()[1..].map(line => copy line)
}

// The report's three parts, each as its lines, with one space between words.
pub fn Pair.report(self, kind: Basis) -> List<List<Text>> {
  (earlier, later, tolerance) = (published(@was), published(@now), @rounding.tolerance())
  report.write(earlier, later, comparison.compare(earlier, later, tolerance), kind, tolerance)
    .split_text("\n\n")
    .map(part => part.lines().map(line => line.words().list().join(" ")))
}
