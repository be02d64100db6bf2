// Reads the small tables that tests write out, and shows in a line what was read.
import ../amounts
import ../bad_table { BadTable }
import ../edition { Choices, Edition }
import ../grid
import ../sheet { Sheet }

pub fn read(text: Str, choices: Choices = Choices {}) -> Edition { edition.parse(text, choices) }

// Each figure's years and running total, with a slash between accident years.
pub fn totals(source: Edition) -> Text {
  source.triangle.rows
    .map(row => row.figures.map(each => "{each.period}:{amounts.format(each.total)}").join(" "))
    .join("/")
}

pub fn why_refused(text: Str, choices: Choices = Choices {}) -> Text {
  read(text, choices).layout.word catch BadTable(bad) { bad.reason }
}

pub fn sheet_of(text: Str) -> Sheet { Sheet(grid.parse(text)) }

// The cells with their headings rising, with a dash for a blank and a slash between rows.
pub fn figures(source: Sheet) -> Text {
  source.cells
    .map(row => row.map(cell => cell.amount.map(a => amounts.format(a)) else "-").join(","))
    .join("/")
}

// Writes the cells with a comma between them, and a slash between lines.
pub fn cells_of(text: Str) -> Text {
  grid.parse(text).lines.map(line => line.cells().join(",")).join("/")
}

// Spaces, and punctuation from ASCII and beyond.
pub fn marks() -> List<Text> {
  " \u{a0}\u{202f}-‑–—*_'’\"“«()[],;:.…!/|†".char_list().map(mark => "{mark}") + ["--", " - "]
}
