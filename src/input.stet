// Reads an edition from a file or standard input.
import cli
import io
import ./edition { Choices, Edition, Question }
import ./grid { BadTable }

// Why a command stopped, with the message for the user.
pub type Stop = bad_table(Text) | bad_file(Text) | needs_choice(Text)

// `prefix` starts the names of the options that hold the choices, as in `--old-`.
pub fn load(file: cli.FileOrDash, choices: Choices, prefix: Str) -> Edition {
  name = if file.path() is none { "standard input" } else { file.text() }
  bytes = io.reader_or_stdin(file.path()).read_all() catch e { fail Stop.bad_file(e.unquoted()) }
  text = bytes.utf8() else fail Stop.bad_table("{name}: it isn't UTF-8 text")

  loaded = edition.parse(text, choices) catch e {
    match e {
      BadTable(bad) => fail Stop.bad_table("{name}: {bad.reason}")
      Question(question) => {
        option = "{prefix}{question.topic.option} {question.topic.placeholder}"
        fail Stop.needs_choice("{name}: {question.text}\nChoose with {option}.")
      }
    }
  }

  if loaded.is_basis_assumed {
    tell(
      "{name}: read as running totals, since no figure falls. If that's wrong, add {prefix}amounts yearly."
    )
  }

  loaded
}

pub fn tell(message: Str) { io.print_error("triangle: {message}") }
