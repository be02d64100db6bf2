// Which kind of figure a table holds, by its titles and by its figures.
import server/scenarios
import ./edition { Choices, Question, Year }
import ./helpers/command { expect_output, expect_stop }
import ./helpers/reading { marks, read, totals }
import ./helpers/samples { rising }
import ./models/books { Book, Omissions, Style }

const names: List<(Text, Basis)> = [
  ("cumulative", :running),
  ("Running totals", :running),
  ("INCREMENTAL", :yearly),
  ("yearly payments", :yearly),
]

const falling = "AY,1,2,3\n2021,100,50,25\n2022,110,50\n2023,120\n"

// No figures go against either kind here, so only the titles count.
const level = "AY,1,2\n2021,5,5\n2022,6\n"

// The kind goes in place of the star.
table Wording | pattern: Str                        | is_plain: Bool {
  bare        | "*"                                 | true
  paid        | "Paid claims (*)"                   | true
  dated       | "* paid, as of 2099"                | true
  year_end    | "* as at 31 December 2099"          | true
  among       | "Motor\n# * claims\n# In thousands" | true
  change      | "Change in * paid claims"           | false
  symbol      | "∆ * paid"                          | false
  answered    | "*: N"                              | false
  setting     | "*: no, Currency: USD"              | false
  in_units    | "* paid as of 2099 (000 omitted)"   | false
  wrapped     | "Audited: not\n# * paid"            | false
}

fn kind_read(text: Str, choices: Choices = Choices {}) -> Basis { read(text, choices).basis }

// The change from each figure to the next of its accident year.
fn steps_of(book: Book, style: Style) -> List<Int> {
  var steps = List<Int>()
  for year in books.first_year..=book.last_accident_year() {
    figures = books.spans(book, style, year).filter_map(span => span).map(((from, to)) => {
      book.paid(year, if style.is_running { year } else { from }, to)
    })

    for i in 1..figures.size { steps.push(figures[i] - figures[i - 1]) }
  }

  steps
}

test "titles say what the figures are" {
  expect basis([each("Paid (CUMULATIVE)", "Running totals")]) == :running
  expect basis([each("Incremental, paid", "Yearly payments", "Non-cumulative", "not cumulative")])
    == :yearly
  expect basis([
    each(
      "Non-life cumulative",
      "Cumulative from 2021",
      "Not audited: cumulative",
      "No-fault cumulative",
      "Closed or not, cumulative",
      "Cumulative, not incremental",
    ),
  ]) == :running
  expect basis([each("Paid", "Decumulative", "De-cumulative", "Cumulative, from incremental")])
    is none
}

test "figures that fall need to be named" {
  expect read(",1,2\n2021,5,3\n2022,6") fails Question { topic: :amounts, .. }
  expect totals(read("Incremental\n,1,2\n2021,5,3\n2022,6")) == "2021:5 2022:8/2022:6"
  expect totals(read("Incremental\n,1,2\n2021,5,3\n2022,6", Choices { amounts: :running }))
    == "2021:5 2022:3/2022:6"
  expect read(",1,2\n2021,5,7\n2022,6").is_basis_assumed
}

test "a title that denies running totals doesn't give them" {
  expect totals(read("Paid (not running totals)\n,1,2\n2021,100,50\n2022,110"))
    == "2021:100 2022:150/2022:110"
}

test "figures that a title denies or only mentions are never assumed" {
  (name, kind): (Str, Basis) = each(
    ("cumulative", :running),
    ("Running totals", :running),
    ("INCREMENTAL", :yearly),
    ("yearly payments", :yearly),
  )
  title = each(
    "Paid (not _)",
    "Non-_",
    "Non - _",
    "These aren't _",
    "Not yet _",
    "No longer _",
    "Derived from _ data",
    "Paid rather than _",
    "Paid instead of _",
    "_: no",
  ).replace("_", name)
  found = read("# {title}\n,1,2\n2021,5,{each(3, 7)}\n2022,6") catch Question(question) {
    expect question.topic == :amounts
    return
  }

  expect found.basis != kind and not found.is_basis_assumed
}

test "whatever touches not or non, the kind after it is denied" {
  (name, kind) = each(names)
  for before in marks() {
    for after in marks() {
      for denial in ["not", "Non"] {
        title = "# Paid{before}{denial}{after}{name}{after}"
        found = read("{title}\n{level}")
        expect (title, found.basis == kind, found.is_basis_assumed) == (title, false, false)
      }
    }
  }
}

test "non- may end its line, whichever lines start with #" {
  (name, kind) = each(names)
  (first, second) = ("{each("", "# ")}Figures are non-{each("", " ", ",,")}", each("", "# "))
  expect kind_read("{first}\n{second}{name}\n{level}") != kind
  expect kind_read("{first}\n{level.replace("AY", name)}# Unaudited\n") != kind
}

test "a dash, a star, a no-break space or a line break doesn't hide a not" with scenarios {
  title = each(
    "Paid claims—not cumulative",
    "Paid claims--not cumulative",
    "# *Not cumulative",
    "Paid claims\u{a0}not cumulative",
    "# Figures are non-\n# cumulative",
  )
  running = "# Running totals as of 2023\nAccident year\\Age,1,2,3\n2021,100,150,175\n2022,110,160,\n2023,120,,\n"
  expect_output("{title}\n{falling}", "convert - --to running --csv", running)
}

test "a title is believed unless it says more than the kind and the figures go against it" (
  book: Book,
  style: Style,
  wording: Wording,
  pick: u8,
) {
  if books.is_ambiguous(book, style) { return }

  (name, kind) = names[Int(pick) % names.size]
  title = wording.pattern.replace("*", name).replace("2099", "{book.as_of()}")
  text = "# {title}\n{books.written(book, style, Omissions { title: true })}"
  choices = Choices { as_of: Year(book.as_of()) }

  steps = steps_of(book, style)
  (rises, falls) = (steps.count(step => step > 0), steps.count(step => step < 0))
  is_against = if kind == :running { falls > rises } else { rises > 0 and falls == 0 }
  if is_against and not wording.is_plain {
    expect kind_read(text, choices) fails Question { topic: :amounts, .. }
  } else {
    expect kind_read(text, choices) == kind
  }

  expect kind_read(text, Choices { ..choices, amounts: kind }) == kind
}

test "level figures and ties go against no title, and a restart makes no step" {
  expect kind_read("Motor, cumulative\nAY,1,2,3\n2021,5,{each(5, 7)},5\n2022,6,6") == :running
  expect kind_read("Motor, incremental\nAY,1,2,3\n2021,5,{each(5, 7)},5\n2022,6,6") == :yearly
  expect kind_read("Motor, incremental\nAY,2021,2022\nPrior,000,4\n2021,5,5") == :yearly
}

test "a plain denial is believed, though the figures go against it" {
  title = each("Paid claims—not cumulative", "Non-\ncumulative", "Incremental, not cumulative")
  expect kind_read("{title}\nAY,1,2\n2021,5,7\n2022,6") == :yearly
}

test "figures that go against their title get a question" with scenarios {
  table = each(
    "# Cumulative: no, Currency: USD\n{falling}",
    "Change in cumulative paid claims\n{falling}",
    "Accumulated yearly payments\n{rising}",
    "All claims, closed or not - cumulative\n{rising}",
  )
  expect_stop(table, 3, "--amounts")
}
