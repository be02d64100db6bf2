// Uniform records, as CSV. Every field is a number or a plain word, so none needs quotes.
import ./amounts { format }
import ./columns { Period }
import ./triangle { Triangle }

const place_fields = "accident_year,first_age,last_age,first_calendar_year,last_calendar_year"

// One record for each figure. A future cell has none.
pub fn of_triangle(source: Triangle) -> Text {
  var text = "{place_fields},paid,running_total\n"
  for row in source.rows {
    for figure in row.figures {
      text.add(
        "{place(row.accident_year, figure.period)},{format(figure.paid)},{format(figure.total)}\n"
      )
    }
  }

  text
}

fn place(accident_year: Int, period: Period) -> Text {
  first_age = period.first - accident_year + 1
  last_age = period.last - accident_year + 1
  "{accident_year},{first_age},{last_age},{period.first},{period.last}"
}
