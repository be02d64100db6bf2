// Editions of the model's books, as the program reads them.
import big
import ../edition { Choices }
import ../layout { Layout }
import ../models/books { Book, Few, Omissions, Style }
import ../tolerance { Tolerance }
import ../triangle { Triangle }

// The layout is given, so that a table with a single figure can be read too.
pub fn published(book: Book, style: Style) -> Triangle {
  choices = if books.is_ambiguous(book, style) { Choices { layout: :right } } else { Choices {} }
  edition.parse(books.written(book, style), choices).triangle
}

pub data Restatement { accident_year: Few, year: Few, paid: i32 }

pub fn next_edition(book: Book, has_new_year: Bool, restatements: [Restatement]) -> Book {
  var next = copy book
  for each in restatements { next.payments[each.accident_year][each.year] = each.paid }
  if has_new_year and next.extra_accident_years < 5 { next.extra_accident_years += 1 }
  next
}

// What `--rounding` is given, in whole units. A small one is often just the size of a change.
pub type Rounding = left_out | small(Few) | large(u32)

pub fn Rounding.units(self) -> Int {
  match self {
    :left_out => 0
    :small(units) => units
    :large(units) => units
  }
}

pub fn Rounding.passes_over(self, change: Int) -> Bool { change.abs() <= @units() }

pub fn Rounding.tolerance(self) -> Tolerance {
  Tolerance { limit: big.Integer.from_int(@units() * 100) }
}

pub fn true_layout(book: Book, style: Style, omitted: Omissions) -> Layout {
  has_short_row = books.spans(book, style, book.last_accident_year()).has(none)
  is_right = match style.across {
    :calendar_years => has_short_row or not omitted.ages
    :ages_pushed_right => has_short_row
    :ages_from_0 | :ages_from_1 | :months => false
  }

  match (style.is_transposed, is_right) {
    (false, false) => :left
    (false, true) => :right
    (true, false) => :transposed_left
    (true, true) => :transposed_right
  }
}
