// Cuts titles into words and clauses, whatever spaces and punctuation they use.
import unicode

// A run of letters and digits in lower case, and all that stands between it and the word before.
pub data Word { text: Text, gap: Text }

const clause_ends = ascii_set("\n\t,;|:.()[]")

pub fn words(text: Str) -> List<Word> {
  var found = List<Word>(), gap = ""
  for character in text.chars {
    if not unicode.is_letter(character) and not character.is_digit() {
      gap.push_char(character)
      continue
    }

    if found.is_empty() or not gap.is_empty() {
      found.push(Word { text: "", gap: replace(edit gap, "") })
    }

    found[found.size - 1].text.push_char(character.lower_ascii())
  }

  found
}

pub fn Word.starts_clause(self) -> Bool { @gap.find_in(clause_ends) is not none }

// Whether it's one with the word before it, as in "no-fault".
pub fn Word.is_hyphenated(self) -> Bool { @gap is "-" | "‐" | "‑" }

// Whether the words start with those of the phrase, which has one space between them.
pub fn starts_with(words: [Word], phrase: Str) -> Bool {
  wanted = phrase.split(' ').list()
  words.first_items(wanted.size).map(word => word.text[..]) == wanted
}

// A sign such as $, % or ∆ says something, where stars, bars and rules only decorate.
pub fn has_symbol(text: Str) -> Bool {
  text.char_list().any(character => {
    character is '$' | '%'
      or (Int(character) > 127
        and unicode.category(character) is :currency_symbol | :math_symbol | :other_symbol)
  })
}

test "a word keeps what stands before it" {
  expect words("*Not\u{a0}payé—2023.") == [
    Word { text: "not", gap: "*" },
    Word { text: "payé", gap: "\u{a0}" },
    Word { text: "2023", gap: "—" },
  ]
}
