import big
import ./helpers/editions { published }
import ./helpers/pairs { Restatement, Rounding, next_edition }
import ./models/books { Book, Style }
import ./models/printings { Printing }
import ./tolerance { exact }

fn whole(n: Int) -> Amount { big.Integer.from_int(n * 100) }

test "a movement is the book's own, however each edition is arranged" (
  book: Book,
  has_new_year: Bool,
  restatements: List<Restatement>,
  old_style: Style,
  new_style: Style,
) {
  next = next_edition(book, has_new_year, restatements)
  earlier = published(Printing { book, style: old_style })
  years = compare(earlier, published(Printing { book: next, style: new_style }), exact())
  expect years.map(each => each.year)
    == List.filled_by(next.extra_accident_years + 1, i => books.first_year + i)

  cutoff = book.as_of()
  for AccidentYear { year, stretches, .. } in years {
    moved = movement(stretches)
    is_in_both = year <= book.last_accident_year()
    was = if is_in_both { book.paid(year, year, cutoff) } else { 0 }
    expect moved.earlier == whole(was)
    expect moved.later == whole(next.paid(year, year, next.as_of()))

    spans = books.spans(next, new_style, year).filter_map(span => span)
    is_lumped_across = spans.any(span => span.0 <= cutoff < span.1)
    expect stretches.any(each => each.status == :unseparated) == is_lumped_across
    if is_lumped_across { continue }

    restated = whole(next.paid(year, year, cutoff) - was)
    expect (moved.rewritten, moved.added_or_dropped)
      == if is_in_both { (restated, whole(0)) } else { (whole(0), restated) }
    expect moved.new_payments == whole(next.paid(year, max(year, cutoff + 1), next.as_of()))
  }
}

test "a mark is the book's own, however each edition is arranged" (
  book: Book,
  restatements: List<Restatement>,
  old_style: Style,
  new_style: Style,
  shown: Basis,
  rounding: Rounding,
) {
  next = next_edition(book, true, restatements)
  earlier = published(Printing { book, style: old_style })
  for row in published(Printing { book: next, style: new_style }).rows {
    year = row.accident_year
    old_spans = if year > book.last_accident_year() {
      List()
    } else {
      books.spans(book, old_style, year).filter_map(span => span)
    }

    for figure in row.figures {
      (first, last) = (figure.period.first, figure.period.last)
      from = if shown == :running { year } else { first }
      is_past_edition = last > book.as_of() or old_spans.is_empty()
      cuts_a_lump = old_spans.any(span => span.0 < from <= span.1 or span.0 <= last < span.1)
      expected: Mark = if first > book.as_of() {
        :new
      } else if is_past_edition or cuts_a_lump {
        :unmatched
      } else if book.paid(year, from, last) == next.paid(year, from, last) {
        :same
      } else if rounding.passes_over(next.paid(year, from, last) - book.paid(year, from, last)) {
        :rounding
      } else {
        :changed
      }

      expect mark(
        figure,
        year,
        earlier.figures_of(year),
        earlier.as_of,
        shown,
        rounding.tolerance(),
      ) == expected
    }
  }
}

test "rearranging an edition rewrites nothing" (
  book: Book,
  one: Style,
  other: Style,
  rounding: Rounding,
) {
  earlier = published(Printing { book, style: one })
  later = published(Printing { book, style: other })
  for year in compare(earlier, later, rounding.tolerance()) {
    expect year.stretches.all(stretch => stretch.status == :unchanged)
  }
}
