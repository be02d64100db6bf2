// Editions of the model's books, as the program reads them.
import ../bad_table { BadTable }
import ../edition { Choices, Question, Year }
import ../layout { Layout }
import ../models/books { Book, Omissions, Style }
import ../models/printings { Printing }
import ../records
import ../triangle { Triangle }

// The layout is given, so that a table with a single figure can be read too.
pub fn published(printing: Printing) -> Triangle {
  is_ambiguous = books.is_ambiguous(printing.book, printing.style)
  choices = if is_ambiguous { Choices { layout: :right } } else { Choices {} }
  edition.parse(printing.text(), choices).triangle
}

pub fn true_layout(book: Book, style: Style, omitted: Omissions) -> Layout {
  has_short_row = books.spans(book, style, book.last_accident_year()).has(none)
  is_right = match style.across {
    :calendar_years => has_short_row or not omitted.ages
    :ages_pushed_right => has_short_row
    :ages_from_0 | :ages_from_1 | :months => false
  }

  match (style.is_transposed, is_right) {
    (false, false) => :left
    (false, true) => :right
    (true, false) => :transposed_left
    (true, true) => :transposed_right
  }
}

// Reads the text as a user would who knows the book, and says only what's asked.
pub fn read_answering(text: Str, book: Book, style: Style, omitted: Omissions) -> Triangle {
  var choices = Choices { amounts: if style.is_running { :running } else { :yearly } }
  for _ in 0..3 {
    return edition.parse(text, choices).triangle catch Question(question) {
      match question.topic {
        :layout => choices.layout = true_layout(book, style, omitted)
        :first_year => choices.first_year = books.first_year
        :as_of => choices.as_of = Year(book.as_of())
        :amounts => panic("that was given")
      }

      continue
    }
  }

  edition.parse(text, choices).triangle
}

// The records, or why there are none.
pub fn outcome(text: Str, book: Book, style: Style, omitted: Omissions) -> Text {
  records.of_triangle(read_answering(text, book, style, omitted)) catch e {
    match e {
      BadTable(bad) => bad.reason
      Question(question) => question.text
    }
  }
}

// The records, without the line that names their fields.
pub fn records_of(source: Triangle) -> List<Text> {
  records.of_triangle(source).lines()[1..].map(line => copy line)
}

pub fn expect_records(source: Triangle, book: Book, style: Style) {
  expect records_of(source) == books.records(book, style)
}
