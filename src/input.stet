// Reads an edition from a file or standard input.
import cli
import io
import system
import ./bad_table { BadTable }
import ./edition { Choices, Edition, Question, Topic }

// Why a command stopped, with the message for the user.
pub type Stop = bad_table(Text) | bad_file(Text) | needs_choice(Text)

// An edition's text, and what messages call it.
pub data Source { name: Text, text: Text }

pub fn read(file: cli.FileOrDash) -> Source {
  name = if file.path() is none { "standard input" } else { file.text() }
  bytes = io.reader_or_stdin(file.path()).read_all() catch e { fail Stop.bad_file(e.unquoted()) }
  text = bytes.into_text() else fail Stop.bad_table("{name}: it isn't UTF-8 text")
  Source { name, text }
}

// Names can't tell which file was piped or redirected to standard input, so this goes by the text.
pub fn Source.is_stored_at(self, path: Path) -> Bool {
  found = io.stat(path) else return false
  found.kind == :file and found.size == @text.size and io.read(path) == @text.bytes
}

// `prefix` starts the names of the options that hold the choices, as in `--earlier-`.
pub fn load(source: Source, choices: Choices, prefix: Str) -> Edition {
  // A layout is chosen only by its option, or by an answer when the user is asked for one.
  claim before edition.parse(_, used) {
    used.layout == choices.layout or any ask(topic, _) returned some(answered) {
      topic == :layout and answered.layout == used.layout
    }
  }

  claim if succeeds { last edition.parse returned parsed and parsed == result }

  loaded = parse_asking(source.name, source.text, choices, prefix)
  if loaded.headings_note() is some(note) { tell("{source.name}: {note}") }
  if loaded.is_basis_assumed {
    tell(
      "{source.name}: read as running totals, since no figure falls. If that's wrong, add {prefix}amounts yearly."
    )
  }

  loaded
}

// At a terminal, a question is put to the user. Otherwise it stops the command.
fn parse_asking(name: Str, text: Str, given: Choices, prefix: Str) -> Edition {
  var choices = given
  loop {
    return edition.parse(text, choices) catch e {
      match e {
        BadTable(bad) => fail Stop.bad_table("{name}: {bad.reason}")
        Question(question) => {
          advice = "Choose with {prefix}{question.topic.option} {question.topic.placeholder}."
          if not Terminal.is_terminal(:input) or not Terminal.is_terminal(:error) {
            fail Stop.needs_choice("{name}: {question.text}\n{advice}")
          }

          tell("{name}: {question.text}")
          choices =
            ask(question.topic, choices) else fail Stop.needs_choice("Nothing was chosen. {advice}")
          continue
        }
      }
    }
  }
}

// Asks until there's a valid answer. Returns none if the user ends the input or gives an empty
// line.
fn ask(topic: Topic, choices: Choices) -> Choices? {
  loop {
    io.print_error("Type {topic.placeholder}, or nothing to stop:")
    line = try (io.read_stdin_line(system.no_limit) catch e { fail Stop.bad_file(e.unquoted()) })
    answer = line.utf8_lossy().trim().lower_ascii()
    if answer.is_empty() { return none }
    if choices.answered(topic, answer) is some(updated) { return updated }
  }
}

pub fn tell(message: Str) { io.print_error("triangle: {message}") }
