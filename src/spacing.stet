// Finds the cells and columns of a table that's laid out with spaces.
import unicode

// Where something lies on its line.
pub data Span { start: Int, end: Int }

pub fn Span.overlaps(self, other: Span) -> Bool { @start < other.end and other.start < @end }

pub fn Span.lines_up_with(self, other: Span) -> Bool { @start == other.start or @end == other.end }

// How many spaces there are between each span and the next.
pub fn gaps(spans: [Span]) -> List<Int> {
  List.filled_by(spans.size - 1, i => spans[i + 1].start - spans[i].end)
}

// A cell that isn't yet in a column.
pub data Piece { text: Text, span: Span }

// Lines whose pieces stand in columns.
pub data Table { columns: List<Span>, cells: List<List<Text>> }

const tab_width = 8
const most_words_in_a_heading = 5  // as in "calendar year 2019 and prior"

// Words that are one space apart stay together if they make a value, such as `Age 1` or
// `2019 & prior`, or if none of them is a value.
pub fn split(line: Str, is_value: fn(Str) -> Bool) -> List<Piece> {
  words = words_of(line)
  var pieces = List<Piece>(), at = 0, is_after_text = false
  while at < words.size {
    if longest_value(words[at..], is_value) is some((value, count)) {
      pieces.push(value)
      at += count
      is_after_text = false
      continue
    }

    if is_after_text and is_next(words[at - 1], words[at]) {
      pieces[pieces.size - 1].add(words[at])
    } else {
      pieces.push(words[at])
    }

    at += 1
    is_after_text = true
  }

  pieces
}

// Returns the longest value that the words start with, and how many of them it takes.
fn longest_value(words: [Piece], is_value: fn(Str) -> Bool) -> (Piece, Int)? {
  var joined = copy words[0], longest: (Piece, Int)? = none
  for i, word in words.first_items(most_words_in_a_heading) {
    if i > 0 {
      if not is_next(joined, word) { break }
      joined.add(word)
    }

    if is_value(joined.text) { longest = (copy joined, i + 1) }
  }

  longest
}

fn is_next(left: Piece, right: Piece) -> Bool { right.span.start == left.span.end + 1 }

fn Piece.add(edit self, word: Piece) {
  @text.add(" {word.text}")
  @span.end = word.span.end
}

fn words_of(line: Str) -> List<Piece> {
  var words = List<Piece>(), position = 0, is_in_word = false
  for character in line.chars {
    start = position
    position = if character == '\t' {
      (start + 1).round_up(tab_width)
    } else {
      start + unicode.char_width(character)
    }

    if character.is_space() or character == '\u{a0}' {
      is_in_word = false
      continue
    }

    if not is_in_word {
      words.push(Piece { text: "", span: Span { start, end: start } })
    }

    edit word = words[words.size - 1]
    word.text.push_char(character)
    word.span.end = position
    is_in_word = true
  }

  words
}

// Puts each piece in its column, with empty cells for the gaps. Headings often don't line up with
// their figures, so the first line may be taken in order. If the others don't line up either, they
// all are.
pub fn line_up(lines: [List<Piece>]) -> List<List<Text>> {
  if by_position(lines) is some(table) { return table.cells }

  rest = lines[1..]
  [in_order(lines[0])] + (by_position(rest)?.cells else rest.map(line => in_order(line)))
}

pub fn in_order(line: [Piece]) -> List<Text> { line.map(piece => copy piece.text) }

// Pieces that overlap share a column. Returns none unless that gives as many columns as the longest
// line has pieces, and keeps each line's pieces apart, with no column inside a single space.
pub fn by_position(lines: [List<Piece>]) -> Table? {
  columns = find_columns(lines)
  if columns.size != lines.map(line => line.size).max() { return none }

  var rows = List<List<Text>>()
  for line in lines {
    var cells = List<Text>()
    for i, piece in line {
      column = columns.partition_point(each => each.start <= piece.span.start) - 1
      if column < cells.size { return none }
      if column > cells.size and i > 0 and is_next(line[i - 1], piece) { return none }

      cells.grow_to(column, "")
      cells.push(piece.text)
    }

    rows.push(cells)
  }

  Table { columns, cells: rows }
}

fn find_columns(lines: [List<Piece>]) -> List<Span> {
  var spans = lines.flat_map(line => line.map(piece => piece.span))
  spans.sort_by_int(span => span.start)

  var columns = List<Span>()
  for span in spans {
    if edit columns.last() is some(last) and span.start < last.end {
      last.end = max(last.end, span.end)
    } else {
      columns.push(span)
    }
  }

  columns
}
