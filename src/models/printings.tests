// A plain model of tables that may have a Prior row. It calls none of the program's code.
import ./books { Book, Few, Omissions, Style, first_year }

// A star stands for the year.
pub table Spelling | pattern: Str {
  word             | "Prior"
  capitals         | "PRIOR"
  ampersand        | "* & prior"
  earlier          | "* and earlier"
  before           | "* & Before"
  at_most          | "<=*"
  sign             | "≤*"
}

pub table Zero | text: Str {
  statutory    | "000"
  plain        | "0"
  cents        | "(0.00)"
}

pub type Corner = named | empty | left_out

pub data Prior {
  years: Few,  // how many accident years it holds besides the book's first, if there are so many
  spelling: Spelling,
  restart: Zero?,
  is_lump_headed: Bool,  // the first column has `& prior`, even if it needn't
  corner: Corner,
}

// An edition of a book.
pub data Printing {
  book: Book,
  style: Style,
  prior: Prior? = none,
  ages_shown: Few? = none,  // a left-aligned table stops after this column, counted from 0
}

// A row holds the accident years from `oldest` to `newest`. A span that isn't known to start in any
// year starts in 0.
pub data Line { oldest: Int, newest: Int, is_prior: Bool, spans: List<(Int, Int)> }

pub fn Line.name(self) -> Text {
  if @is_prior { "{@newest} & prior" } else { "{@newest}" }
}

pub fn Line.paid(self, book: Book, from: Int, to: Int) -> Int {
  var sum = 0
  for year in @oldest..=@newest { sum += book.paid(year, max(year, from), to) }
  sum
}

pub fn Line.total(self, book: Book, to: Int) -> Int { @paid(book, @spans[0].0, to) }

// A record's first five fields.
pub fn Line.place(self, from: Int, to: Int) -> Text {
  ages = if @is_prior { "," } else { "{from - @newest + 1},{to - @newest + 1}" }
  first = if from == 0 { "" } else { "{from}" }
  "{@name()},{ages},{first},{to}"
}

// A book of one accident year has no Prior row.
pub fn Printing.prior_year(self) -> Int? {
  year = min(first_year + (try @prior).years, @book.last_accident_year() - 1)
  if year >= first_year { year } else { none }
}

// The style with the accident years down the side, and both sides rising.
fn Printing.upright(self) -> Style {
  Style {
    ..@style,
    across: if @prior_year() is not none { :calendar_years } else { @style.across },
    is_transposed: false,
    is_newest_first: false,
    is_mirrored: false,
  }
}

fn Printing.width(self) -> Int {
  all = books.spans(@book, @upright(), first_year).size
  is_left = @upright().across is :ages_from_0 | :ages_from_1 | :months
  if is_left and @ages_shown is some(last) { min(last + 1, all) } else { all }
}

fn Printing.spans(self, year: Int) -> List<(Int, Int)> {
  books.spans(@book, @upright(), year)[..@width()].filter_map(span => span)
}

// A first figure that happens to be zero is a restart too.
pub fn Printing.restarts(self) -> Bool {
  newest = @prior_year() else return false
  row = Line { oldest: first_year, newest, is_prior: true, spans: [] }
  @prior?.restart is not none or row.paid(@book, 0, @spans(first_year)[0].1) == 0
}

// The last year that the Prior row leaves out, or 0.
pub fn Printing.restart_year(self) -> Int {
  if @restarts() { @spans(first_year)[0].1 } else { 0 }
}

pub fn Printing.lines(self) -> List<Line> {
  var lines = List<Line>()
  if @prior_year() is some(newest) {
    var spans = @spans(first_year)
    if @restarts() { _ = spans.remove(0) } else { spans[0].0 = 0 }
    lines.push(Line { oldest: first_year, newest, is_prior: true, spans })
  }

  for year in (@prior_year() else first_year - 1) + 1..=@book.last_accident_year() {
    lines.push(Line { oldest: year, newest: year, is_prior: false, spans: @spans(year) })
  }

  lines
}

fn Printing.upright_rows(self) -> List<List<Text>> {
  plain = books.table_of(@book, @upright(), Omissions {}).map(row => copy row[..@width() + 1])
  (some(prior), some(year)) = (@prior, @prior_year()) else return plain
  line = copy @lines()[0]
  var figures = line.spans.map(((from, to)) => {
    amount = if @style.is_running { line.total(@book, to) } else { line.paid(@book, from, to) }
    books.noted(amount, @style.notation)
  })

  if @restarts() { figures.insert(0, prior.restart?.text else "0") }

  var rows: List<List<Text>> = [plain[0], [prior.spelling.pattern.replace("*", "{year}")] + figures]
  rows.extend(plain[2 + year - first_year..])

  end = @spans(first_year)[0].1
  needs_lump = not @style.is_running and (not @restarts() or end > year + 1)
  rows[0][1] = "{end}{if prior.is_lump_headed or needs_lump { " & prior" } else { "" }}"
  rows
}

pub fn Printing.text(self) -> Text {
  var rows = @upright_rows()
  if @style.is_newest_first { rows[1..].reverse() }
  if @style.is_mirrored {
    for edit row in rows { row[1..].reverse() }
  }

  if @style.is_transposed {
    rows = List.filled_by(rows[0].size, i => rows.map(row => copy row[i]))
  }

  match if @prior_year() is none { Corner.named } else { @prior?.corner else :named } {
    :named => {}
    :empty => rows[0][0] = ""
    // One plain number can't be told from a figure.
    // Among spaces, each heading has to stay over its column.
    :left_out => if rows[0].size > 2 {
      if @style.separator == :padding { rows[0][0] = "" } else { rows[0].remove(0) }
    }
  }

  kind = if @style.is_running { "Cumulative" } else { "Incremental" }
  "{kind} claims as of {@book.as_of()}\n{books.laid_out(rows, @style)}"
}
