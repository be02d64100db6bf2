// Editions of the model's books, as the program reads them.
import ./books { Book, Few, Style }
import ./edition { Choices }
import ./triangle { Triangle }

// The layout is given, so that a table with a single figure can be read too.
pub fn published(book: Book, style: Style) -> Triangle {
  choices = if books.is_ambiguous(book, style) { Choices { layout: :right } } else { Choices {} }
  edition.parse(books.written(book, style), choices).triangle
}

pub data Restatement { accident_year: Few, year: Few, paid: i32 }

pub fn next_edition(book: Book, has_new_year: Bool, restatements: [Restatement]) -> Book {
  var next = copy book
  for each in restatements { next.payments[each.accident_year][each.year] = each.paid }
  if has_new_year and next.extra_accident_years < 5 { next.extra_accident_years += 1 }
  next
}
