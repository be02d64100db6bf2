// Editions of the model's books, as the program reads them.
import ../edition { Choices }
import ../layout { Layout }
import ../models/books { Book, Omissions, Style }
import ../models/printings { Printing }
import ../triangle { Triangle }

// The layout is given, so that a table with a single figure can be read too.
pub fn published(printing: Printing) -> Triangle {
  is_ambiguous = books.is_ambiguous(printing.book, printing.style)
  choices = if is_ambiguous { Choices { layout: :right } } else { Choices {} }
  edition.parse(printing.text(), choices).triangle
}

pub fn true_layout(book: Book, style: Style, omitted: Omissions) -> Layout {
  has_short_row = books.spans(book, style, book.last_accident_year()).has(none)
  is_right = match style.across {
    :calendar_years => has_short_row or not omitted.ages
    :ages_pushed_right => has_short_row
    :ages_from_0 | :ages_from_1 | :months => false
  }

  match (style.is_transposed, is_right) {
    (false, false) => :left
    (false, true) => :right
    (true, false) => :transposed_left
    (true, true) => :transposed_right
  }
}
