// Finds the cells and columns of a table that's laid out with spaces.
import unicode

// Where something lies on its line.
pub data Span { start: Int, end: Int }

pub fn Span.overlaps(self, other: Span) -> Bool { @start < other.end and other.start < @end }

pub fn Span.lines_up_with(self, other: Span) -> Bool { @start == other.start or @end == other.end }

// How many spaces there are between each span and the next.
pub fn gaps(spans: [Span]) -> List<Int> {
  List.filled_by(spans.size - 1, i => spans[i + 1].start - spans[i].end)
}

// A cell that isn't yet in a column.
pub data Piece { text: Text, span: Span }

// The columns that some lines make, and which of them each piece of each line is in.
pub data Table { columns: List<Span>, places: List<List<Int>> }

const tab_width = 8
const most_words_in_a_heading = 5  // as in "calendar year 2019 and prior"

// Words that are one space apart stay together if they make a value, such as `Age 1` or
// `2019 & prior`, or if none of them is a value.
pub fn split(line: Str, is_value: fn(Str) -> Bool) -> List<Piece> {
  words = words_of(line)
  var pieces = List<Piece>(), at = 0, is_after_text = false
  while at < words.size {
    if longest_value(words[at..], is_value) is some((value, count)) {
      pieces.push(value)
      at += count
      is_after_text = false
      continue
    }

    if is_after_text and is_next(words[at - 1].span, words[at].span) {
      pieces[pieces.size - 1].add(words[at])
    } else {
      pieces.push(words[at])
    }

    at += 1
    is_after_text = true
  }

  pieces
}

// Returns the longest value that the words start with, and how many of them it takes.
fn longest_value(words: [Piece], is_value: fn(Str) -> Bool) -> (Piece, Int)? {
  var joined = copy words[0], longest: (Piece, Int)? = none
  for i, word in words.first_items(most_words_in_a_heading) {
    if i > 0 {
      if not is_next(joined.span, word.span) { break }
      joined.add(word)
    }

    if is_value(joined.text) { longest = (copy joined, i + 1) }
  }

  longest
}

fn is_next(left: Span, right: Span) -> Bool { right.start == left.end + 1 }

fn Piece.add(edit self, word: Piece) {
  @text.add(" {word.text}")
  @span.end = word.span.end
}

fn words_of(line: Str) -> List<Piece> {
  var words = List<Piece>(), position = 0, is_in_word = false
  for character in line.chars {
    start = position
    position = if character == '\t' {
      (start + 1).round_up(tab_width)
    } else {
      start + unicode.char_width(character)
    }

    if character.is_space() or character == '\u{a0}' {
      is_in_word = false
      continue
    }

    if not is_in_word {
      words.push(Piece { text: "", span: Span { start, end: start } })
    }

    edit word = words[words.size - 1]
    word.text.push_char(character)
    word.span.end = position
    is_in_word = true
  }

  words
}

// Returns each piece's column, from how the lines stand to one another. Headings often don't line
// up with their figures, so the first line may be taken in order. If the others don't line up
// either, they all are.
pub fn line_up(lines: [List<Span>]) -> List<List<Int>> {
  if by_position(lines) is some(table) { return table.places }

  rest = lines[1..]
  [in_order(lines[0])] + (by_position(rest)?.places else rest.map(line => in_order(line)))
}

pub fn in_order(line: [Span]) -> List<Int> { List.filled_by(line.size, i => i) }

// Pieces that overlap share a column. Returns none unless that gives as many columns as the longest
// line has pieces, and keeps each line's pieces apart, with no column inside a single space.
pub fn by_position(lines: [List<Span>]) -> Table? {
  columns = find_columns(lines)
  if columns.size != lines.map(line => line.size).max() { return none }

  var rows = List<List<Int>>()
  for line in lines {
    var places = List<Int>(), free = 0
    for i, span in line {
      column = columns.partition_point(each => each.start <= span.start) - 1
      if column < free { return none }
      if column > free and i > 0 and is_next(line[i - 1], span) { return none }

      places.push(column)
      free = column + 1
    }

    rows.push(places)
  }

  Table { columns, places: rows }
}

fn find_columns(lines: [List<Span>]) -> List<Span> {
  var spans = lines.flat_map(line => copy line)
  spans.sort_by_int(span => span.start)

  var columns = List<Span>()
  for span in spans {
    if edit columns.last() is some(last) and span.start < last.end {
      last.end = max(last.end, span.end)
    } else {
      columns.push(span)
    }
  }

  columns
}
