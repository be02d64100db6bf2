// What a table's titles say about its figures.
import ./basis { Basis }
import ./dating
import ./wording { Word }

const basis_names: List<(Text, Basis)> = [
  ("cumulative", :running),
  ("running total", :running),
  ("running totals", :running),
  ("incremental", :yearly),
  ("yearly payment", :yearly),
  ("yearly payments", :yearly),
  ("noncumulative", :yearly),
]

// Returns none unless they name a kind of figure, and leave no doubt about it.
pub fn basis(titles: [Text]) -> Basis? {
  said = mentions(titles)
  first = try said.first()
  if said.all(each => each == first) { first } else { none }
}

pub fn mention_basis(titles: [Text]) -> Bool { not mentions(titles).is_empty() }

// What each name of a kind of figure says that the table holds, or none where that's in doubt.
fn mentions(titles: [Text]) -> List<Basis?> {
  var said = List<Basis?>()
  for title in unwrapped(titles) {
    words = wording.words(title)
    is_answered_no = words.last() is some(last) and last.text is "no" | "false"
    for clause in clauses(words) {
      said.extend(mentions_in(clause).map(kind => if is_answered_no { none } else { kind }))
    }
  }

  said
}

// The kind of figure whose name the words start with, and how many of them it takes.
fn name_at(words: [Word]) -> (Basis, Int)? {
  (name, kind) = try basis_names.first_where(entry => wording.starts_with(words, entry.0))
  (kind, name.words().count())
}

// Whether one of them gives the kind and adds nothing but `paid`, `claims` or an "as of" year.
pub fn state_basis_plainly(titles: [Text]) -> Bool {
  unwrapped(titles).any(title => {
    basis([title]) is not none and not wording.has_symbol(title) and is_plain(wording.words(title))
  })
}

fn is_plain(words: [Word]) -> Bool {
  var at = 0
  while at < words.size {
    if at + 1 < words.size
        and is_denied_across_gap(words, at + 1)
        and name_at(words[at + 1..]) is not none {
      at += 1
    }

    if name_at(words[at..]) is some((_, size)) {
      at += size
    } else if words[at].text is "paid" | "claims" {
      at += 1
    } else if dating.phrase_at(words[at..]) is some(phrase) {
      at += phrase.size
    } else {
      return false
    }
  }

  true
}

fn is_denial(word: Word) -> Bool { word.text is "not" | "non" }

// A title that ends in `not` or `non` goes on in the next.
fn unwrapped(titles: [Text]) -> List<Text> {
  var whole = List<Text>(), goes_on = false
  for title in titles {
    if goes_on { whole[whole.size - 1].add("\n{title}") } else { whole.push(title) }
    goes_on = wording.words(title).last() is some(last) and is_denial(last)
  }

  whole
}

fn clauses(words: [Word]) -> List<[Word]> {
  var found = List<[Word]>(), start = 0
  for at in 1..words.size {
    if words[at].starts_clause() and not is_denied_across_gap(words, at) {
      found.push(words[start..at])
      start = at
    }
  }

  found.push(words[start..])
  found
}

// Punctuation doesn't part a denial from the next word, as in "(not) cumulative". But `not` may
// close a phrase of its own, in "closed or not, cumulative" or at the end of a line.
fn is_denied_across_gap(words: [Word], at: Int) -> Bool {
  may_close = words[at].gap.has('\n') or (at >= 2 and words[at - 2].text == "or")
  words[at - 1].text == "non" or (words[at - 1].text == "not" and not may_close)
}

// A name's meaning depends on the words before it. "Non-life cumulative" is still cumulative.
fn mentions_in(clause: [Word]) -> List<Basis?> {
  var said = List<Basis?>(), is_in_doubt = false
  for at, word in clause {
    named = name_at(clause[at..])?.0
    if at > 0 and casts_doubt(clause[at - 1], word, is_next_a_name: named is not none) {
      is_in_doubt = true
    }

    kind = named else continue
    if at > 0 and is_denial(clause[at - 1]) {
      said.push(if kind == :running { :yearly } else { :running })
    } else {
      said.push(if is_in_doubt { none } else { kind })
    }
  }

  said
}

// "No-fault cumulative" is cumulative too, though "de-cumulative" isn't.
fn casts_doubt(word: Word, next: Word, is_next_a_name: Bool) -> Bool {
  if next.is_hyphenated() {
    if not is_next_a_name { return false }
    if word.text is "de" | "un" { return true }
  }

  word.text is "not" | "no" | "never" | "neither" | "nor" | "from" | "than" | "instead"
    or (word.text.ends_with("n") and next.gap is "'" | "’" and next.text == "t")
}

// The year that the titles give, as in "as of 2024". Two different years give none.
pub fn as_of(titles: [Text]) -> Int? {
  words = wording.words(titles.join("\n"))
  var years = List<Int>()
  for at in 0..words.size {
    // `convert` may write a year after 9999, but nobody else means five digits as one.
    if dating.phrase_at(words[at..]) is some(phrase) and phrase.year <= 9999 {
      years.push_unique(phrase.year)
    }
  }

  [year] = years else return none
  year
}
