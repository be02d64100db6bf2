// A table's lines, as what was written on them and where.
import ./spacing { Span }

// What was written for one cell. A blank's text is empty, and a gap among spaces has no entry.
pub data Entry { text: Text, span: Span, column: Int }

// The entries' columns rise, and at least one entry isn't blank.
pub data Line {
  number: Int,
  entries: List<Entry>,
  is_spaced: Bool,  // only spaces separate the entries, so their spans show where they stand
}

// The entries, without the blanks that end the line.
pub fn Line.up_to_last_filled(self) -> [Entry] {
  last = @entries.find_last_where(entry => not entry.text.is_empty())
    else panic("blank lines were dropped")
  @entries[..last + 1]
}

// How many columns it takes, up to its last cell that isn't blank.
pub fn Line.width(self) -> Int { @entries[@up_to_last_filled().size - 1].column + 1 }

// The text in each of those columns.
pub fn Line.cells(self) -> List<Text> {
  var cells = List<Text>()
  for entry in @up_to_last_filled() {
    cells.grow_to(entry.column, "")
    cells.push(entry.text)
  }

  cells
}

pub fn Line.first_cell(self) -> Str {
  if @entries[0].column == 0 { @entries[0].text } else { "" }
}

pub fn Line.spans(self) -> List<Span> { @entries.map(entry => entry.span) }

pub fn widest(lines: [Line]) -> Int { lines.map(line => line.width()).max() else 0 }

pub fn first_column(lines: [Line]) -> List<Text> { lines.map(line => copy line.first_cell()) }
