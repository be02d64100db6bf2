// What titles say, tried on whole tables.
import ./bad_table { BadTable }
import ./drawing
import ./edition { Choices, Question, Year }
import ./models/books { Book, Omissions, Style }

// Spaces, and punctuation from ASCII and beyond.
fn marks() -> List<Text> {
  " \u{a0}\u{202f}-‑–—*_'’\"“«()[],;:.…!/|†".char_list().map(mark => "{mark}") + ["--", " - "]
}

const names: List<(Text, Basis)> = [
  ("cumulative", :running),
  ("Running totals", :running),
  ("INCREMENTAL", :yearly),
  ("yearly payments", :yearly),
]

// No figures go against either kind here, so only the titles count.
const level = "AY,1,2\n2021,5,5\n2022,6\n"

fn kind_read(text: Str, choices: Choices = Choices {}) -> Basis {
  edition.parse(text, choices).basis
}

test "whatever touches not or non, the kind after it is denied" {
  (name, kind) = each(names)
  for before in marks() {
    for after in marks() {
      for denial in ["not", "Non"] {
        title = "# Paid{before}{denial}{after}{name}{after}"
        read = edition.parse("{title}\n{level}", Choices {})
        expect (title, read.basis == kind, read.is_basis_assumed) == (title, false, false)
      }
    }
  }
}

test "non- may end its line, whichever lines start with #" {
  (name, kind) = each(names)
  (first, second) = ("{each("", "# ")}Figures are non-{each("", " ", ",,")}", each("", "# "))
  expect kind_read("{first}\n{second}{name}\n{level}") != kind
  expect kind_read("{first}\n{level.replace("AY", name)}# Unaudited\n") != kind
}

// The kind goes in place of the star.
table Wording | pattern: Str                        | is_plain: Bool {
  bare        | "*"                                 | true
  paid        | "Paid claims (*)"                   | true
  dated       | "* paid, as of 2099"                | true
  year_end    | "* as at 31 December 2099"          | true
  among       | "Motor\n# * claims\n# In thousands" | true
  change      | "Change in * paid claims"           | false
  symbol      | "∆ * paid"                          | false
  answered    | "*: N"                              | false
  setting     | "*: no, Currency: USD"              | false
  in_units    | "* paid as of 2099 (000 omitted)"   | false
  wrapped     | "Audited: not\n# * paid"            | false
}

// The change from each figure to the next of its accident year.
fn steps_of(book: Book, style: Style) -> List<Int> {
  var steps = List<Int>()
  for year in books.first_year..=book.last_accident_year() {
    figures = books.spans(book, style, year).filter_map(span => span).map(((from, to)) => {
      book.paid(year, if style.is_running { year } else { from }, to)
    })

    for i in 1..figures.size { steps.push(figures[i] - figures[i - 1]) }
  }

  steps
}

test "a title is believed unless it says more than the kind and the figures go against it" (
  book: Book,
  style: Style,
  wording: Wording,
  pick: u8,
) {
  if books.is_ambiguous(book, style) { return }

  (name, kind) = names[Int(pick) % names.size]
  title = wording.pattern.replace("*", name).replace("2099", "{book.as_of()}")
  text = "# {title}\n{books.written(book, style, Omissions { title: true })}"
  choices = Choices { as_of: Year(book.as_of()) }

  steps = steps_of(book, style)
  (rises, falls) = (steps.count(step => step > 0), steps.count(step => step < 0))
  is_against = if kind == :running { falls > rises } else { rises > 0 and falls == 0 }
  if is_against and not wording.is_plain {
    expect kind_read(text, choices) fails Question { topic: :amounts, .. }
  } else {
    expect kind_read(text, choices) == kind
  }

  expect kind_read(text, Choices { ..choices, amounts: kind }) == kind
}

test "level figures and ties go against no title, and a restart makes no step" {
  expect kind_read("Motor, cumulative\nAY,1,2,3\n2021,5,{each(5, 7)},5\n2022,6,6") == :running
  expect kind_read("Motor, incremental\nAY,1,2,3\n2021,5,{each(5, 7)},5\n2022,6,6") == :yearly
  expect kind_read("Motor, incremental\nAY,2021,2022\nPrior,000,4\n2021,5,5") == :yearly
}

test "a plain denial is believed, though the figures go against it" {
  title = each("Paid claims—not cumulative", "Non-\ncumulative", "Incremental, not cumulative")
  expect kind_read("{title}\nAY,1,2\n2021,5,7\n2022,6") == :yearly
}

test "zeros after the title's year are refused, however many falls they make" {
  expect kind_read("Motor, cumulative as of 2021\nAY,1,2\n2021,5,0") fails BadTable { .. }
}

// Each gives the year 2023. A tilde stands for any mark.
const datings: List<Text> = [
  "as of~2023",
  "AS~AT 2023",
  "as of year-end~2023",
  "as at~year end 2023",
  "as of December 31,~2023",
  "as at~31 December 2023",
]

const sequels: List<Text> = [
  "",
  "unaudited",
  "000 omitted",
  "000",
  " 3 accident years",
  " 12 months",
  " 1,000s",
  " 2022 restated",
  "\n# 24",
  "as of 2023",
  "\n# Printed as of 15 March 2024",
]

test "the year counts whatever touches or follows it, and however often it's given" {
  (dating, sequel) = (each(datings), each(sequels))
  for inner in marks() {
    for outer in marks() {
      title = "Paid{outer}{dating.replace("~", inner)}{outer}{sequel}"
      expect (title, as_of(title.lines().map(line => copy line))) == (title, 2023)
    }
  }
}

test "a 0 after the titles' year is a figure only if a choice moves the year" (
  book: Book,
  any_style: Style,
  picks: [u8; 3],
) {
  // The edition that follows the book's, with nothing paid in its last year.
  style = Style { ..any_style, is_running: false, lumped_columns: 0, paired_column: none }
  year = book.last_accident_year()
  var next = Book { ..book, runs_off: true }
  for edit row in next.payments { row[year + 1 - books.first_year] = 0 }

  mark = marks()[Int(picks[0]) % marks().size]
  dating = datings[Int(picks[1]) % datings.size].replace("~", mark)
  sequel = sequels[Int(picks[2]) % sequels.size]
  title = "# Incremental {dating}{mark}{sequel}".replace("2023", "{year}")
  text = "{title}\n{books.written(next, style, Omissions { title: true })}"

  expect edition.parse(text, Choices { amounts: :yearly, as_of: Year(year + 1) }).triangle.as_of
    == year + 1
  _ = edition.parse(text, Choices { amounts: :yearly }) catch BadTable(bad) {
    expect bad.reason.starts_with("as of {year}") and bad.reason.ends_with("is in the future")
    return
  }

  panic("the zeros were read")
}

test "what convert writes is read with no question, even after the year 9999" {
  read = edition.parse("AY,1,2\n{each(2023, 9999)},5,{each(1, 15)}", Choices { amounts: :running })
  for kind in Basis.all {
    expect kind_read(drawing.table(read.triangle, kind, each(false, true))) == kind
  }
}
