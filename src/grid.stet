// Splits a text into its titles and its table's lines, without the rules and margins around them.
import ./cell_text { is_blank }
import ./spacing
import ./splitting { Caption, SplitLine }
import ./table_lines { Entry, Line }
import ./title_lines { Boundary }

pub data Grid {
  titles: List<Text>,  // those above the table, in the order that they were written
  footnotes: List<Text>,
  boundary: Boundary,
  lines: List<Line>,
  dropped_blanks: List<Int>,  // the lines that lost blanks from above or left of a figure
}

const rule_characters = ascii_set("-=_+|: \t")

pub fn parse(text: Str) -> Grid {
  split = splitting.split(text)
  filled = split.lines.filter(line => not is_rule(line) and not line.filled().is_empty())
  boundary = Boundary(filled)
  top = boundary.first_line
  count = filled.count(line => line.number < top)
  (above, body) = (filled[..count], filled[count..])

  var titles = split.comments.filter(comment => comment.number < top)
  titles.append(above.map(line => Caption { number: line.number, text: line.text }))
  titles.sort_by_int(title => title.number)

  (last_title, bottom) = (above.last()?.number else 0, body[body.size - 1].number)
  blank_rows =
    split.lines.filter(line => last_title < line.number < bottom and is_blank_row(line, top))
  (lines, blank_margins) = without_margin(body, split.is_spaced)
  Grid {
    titles: titles.map(title => copy title.text),
    footnotes: split.comments.filter(comment => comment.number > top).map(note => copy note.text),
    boundary,
    lines,
    dropped_blanks: blank_rows.map(line => line.number) + blank_margins,
  }
}

fn is_rule(line: SplitLine) -> Bool { line.text.trim_chars(rule_characters).is_empty() }

// Above the table's `top` line, empty cells are only a margin. Just below it, `|-|-|` is a rule.
fn is_blank_row(line: SplitLine, top: Int) -> Bool {
  is_written = line.pieces.any(piece => not piece.text.is_empty())
  line.filled().is_empty()
    and (is_written or (line.number > top and line.pieces.size > 1))
    and not (line.number == top + 1 and line.text.starts_with("|-"))
}

// Gives each piece a column, counting from the first that isn't blank all the way down. Also
// returns the numbers of the lines that had written blanks left of that.
fn without_margin(lines: [SplitLine], is_spaced: Bool) -> (List<Line>, List<Int>) {
  spans = lines.map(line => line.pieces.map(piece => piece.span))
  columns = if is_spaced { spacing.line_up(spans) } else { spans.map(row => spacing.in_order(row)) }
  margin = List.filled_by(lines.size, i => columns[i][lines[i].first_filled()]).min()
    else panic("a table has a line")

  var kept = List<Line>(), blank_margins = List<Int>()
  for i, line in lines {
    skipped = columns[i].count(column => column < margin)
    if line.pieces[..skipped].any(piece => not piece.text.is_empty()) {
      blank_margins.push(line.number)
    }

    entries = List.filled_by(line.pieces.size - skipped, at => {
      piece = line.pieces[skipped + at]
      text = if is_blank(piece.text) { Text() } else { copy piece.text }
      Entry { text, span: piece.span, column: columns[i][skipped + at] - margin }
    })

    kept.push(Line { number: line.number, entries, is_spaced })
  }

  (kept, blank_margins)
}
