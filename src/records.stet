// Uniform records, as CSV. Every field is a number or a plain word, so none needs quotes.
import ./alignment { Sum }
import ./amounts { format }
import ./columns { Period }
import ./comparison { AccidentYear }
import ./triangle { Triangle, row_name }

const place_fields = "accident_year,first_age,last_age,first_calendar_year,last_calendar_year"

// One record for each figure. A future cell has none.
pub fn of_triangle(source: Triangle) -> Text {
  var text = "{place_fields},paid,running_total\n"
  for row in source.rows {
    for figure in row.figures {
      years = place(row.accident_year, row.is_prior(), figure.period)
      text.add("{years},{format(figure.paid)},{format(figure.total)}\n")
    }
  }

  text
}

// One record for each stretch. An edition that has no figure for it leaves its fields empty.
pub fn of_comparison(years: [AccidentYear]) -> Text {
  var text = "{place_fields},status,earlier_paid,earlier_total,later_paid,later_total,change\n"
  for AccidentYear { year, is_prior, stretches } in years {
    for stretch in stretches {
      sums = "{sum_fields(stretch.earlier)},{sum_fields(stretch.later)}"
      change = format(comparison.change(stretch))
      text.add("{place(year, is_prior, stretch.period)},{stretch.status.name},{sums},{change}\n")
    }
  }

  text
}

fn sum_fields(sum: Sum?) -> Text {
  sum.map(known => "{format(known.paid)},{format(known.total)}") else ","
}

fn place(accident_year: Int, is_prior: Bool, period: Period) -> Text {
  if is_prior {
    first = if period.has_known_start() { "{period.first}" } else { "" }
    return "{row_name(accident_year, is_prior)},,,{first},{period.last}"
  }

  first_age = period.first - accident_year + 1
  last_age = period.last - accident_year + 1
  "{accident_year},{first_age},{last_age},{period.first},{period.last}"
}
