// What titles say, tried on whole tables.
import ./books { Book, Omissions, Style }
import ./edition { Choices, Question, Year }
import ./grid { BadTable }

// Spaces, and punctuation from ASCII and beyond.
fn marks() -> List<Text> {
  " \u{a0}\u{202f}-‑–—*_'’\"“«()[],;:.…!/|†".char_list().map(mark => "{mark}") + ["--", " - "]
}

const names: List<(Text, Basis)> = [
  ("cumulative", :running),
  ("Running totals", :running),
  ("INCREMENTAL", :yearly),
  ("yearly payments", :yearly),
]

// No figures go against either kind here, so only the titles count.
const level = "AY,1,2\n2021,5,5\n2022,6\n"

fn kind_read(text: Str, choices: Choices = Choices {}) -> Basis {
  edition.parse(text, choices).basis
}

test "whatever touches not or non, the kind after it is denied" {
  (name, kind) = each(names)
  for before in marks() {
    for after in marks() {
      for denial in ["not", "Non"] {
        title = "# Paid{before}{denial}{after}{name}{after}"
        read = edition.parse("{title}\n{level}", Choices {})
        expect (title, read.basis == kind, read.is_basis_assumed) == (title, false, false)
      }
    }
  }
}

test "non- may end its line, whichever lines start with #" {
  (name, kind) = each(names)
  (first, second) = ("{each("", "# ")}Figures are non-{each("", " ", ",,")}", each("", "# "))
  expect kind_read("{first}\n{second}{name}\n{level}") != kind
  expect kind_read("{first}\n{level.replace("AY", name)}# Unaudited\n") != kind
}

// The kind goes in place of the star.
table Wording | pattern: Str                        | is_plain: Bool {
  bare        | "*"                                 | true
  paid        | "Paid claims (*)"                   | true
  dated       | "* paid, as of 2099"                | true
  among       | "Motor\n# * claims\n# In thousands" | true
  change      | "Change in * paid claims"           | false
  symbol      | "∆ * paid"                          | false
  answered    | "*: N"                              | false
  setting     | "*: no, Currency: USD"              | false
  in_units    | "* paid as of 2099 (000 omitted)"   | false
  wrapped     | "Audited: not\n# * paid"            | false
}

// The change from each figure to the next of its accident year.
fn steps_of(book: Book, style: Style) -> List<Int> {
  var steps = List<Int>()
  for year in books.first_year..=book.last_accident_year() {
    figures = books.spans(book, style, year).filter_map(span => span).map(((from, to)) => {
      book.paid(year, if style.is_running { year } else { from }, to)
    })

    for i in 1..figures.size { steps.push(figures[i] - figures[i - 1]) }
  }

  steps
}

test "a title is believed unless it says more than the kind and the figures go against it" (
  book: Book,
  style: Style,
  wording: Wording,
  pick: u8,
) {
  if books.is_ambiguous(book, style) { return }

  (name, kind) = names[Int(pick) % names.size]
  title = wording.pattern.replace("*", name).replace("2099", "{book.as_of()}")
  text = "# {title}\n{books.written(book, style, Omissions { title: true })}"
  choices = Choices { as_of: Year(book.as_of()) }

  steps = steps_of(book, style)
  (rises, falls) = (steps.count(step => step > 0), steps.count(step => step < 0))
  is_against = if kind == :running { falls > rises } else { rises > 0 and falls == 0 }
  if is_against and not wording.is_plain {
    expect kind_read(text, choices) fails Question { topic: :amounts, .. }
  } else {
    expect kind_read(text, choices) == kind
  }

  expect kind_read(text, Choices { ..choices, amounts: kind }) == kind
}

test "level figures and ties go against no title, and a restart makes no step" {
  expect kind_read("Motor, cumulative\nAY,1,2,3\n2021,5,{each(5, 7)},5\n2022,6,6") == :running
  expect kind_read("Motor, incremental\nAY,1,2,3\n2021,5,{each(5, 7)},5\n2022,6,6") == :yearly
  expect kind_read("Motor, incremental\nAY,2021,2022\nPrior,000,4\n2021,5,5") == :yearly
}

test "a plain denial is believed, though the figures go against it" {
  title = each("Paid claims—not cumulative", "Non-\ncumulative", "Incremental, not cumulative")
  expect kind_read("{title}\nAY,1,2\n2021,5,7\n2022,6") == :yearly
}

test "zeros after the title's year are refused, however many falls they make" {
  expect kind_read("Motor, cumulative as of 2021\nAY,1,2\n2021,5,0") fails BadTable { .. }
}
