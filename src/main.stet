import cli
import io
import ./basis { Basis }
import ./drawing
import ./edition { Choices, Year }
import ./input { Stop }
import ./layout { Layout }
import ./records

// Reads triangles of insurance claim payments. For standard input, give - as a file.
type Command =
  | records(file: cli.FileOrDash, Hints)  // write a CSV record for each figure
  // write running totals or yearly payments as a triangle
  | convert(file: cli.FileOrDash, Convert, Hints)

data Convert {
  to: Basis,  // which figures to write
  csv: Bool,  // separate the cells with commas
}

data Hints {
  layout: Layout?,    // how the table is arranged
  amounts: Basis?,    // whether its figures are running totals or yearly payments
  first_year: Year?,  // its oldest accident year, if the headings don't give it
  as_of: Year?,       // its latest calendar year, if its shape doesn't show it
}

Command is cli.Cli
Convert is cli.Cli { to as "--to" }

Hints is cli.Cli {
  layout as "--layout",
  amounts as "--amounts",
  first_year as "--first-year YEAR",
  as_of as "--as-of YEAR"
}

fn Hints.choices(self) -> Choices {
  Choices { layout: @layout, amounts: @amounts, first_year: @first_year, as_of: @as_of }
}

// Returns all that the command prints, so that one that stops has printed nothing.
fn run(command: Command) -> Text {
  match command {
    :records(file, hints) => records.of_triangle(input.load(file, hints.choices(), "--").triangle)
    :convert(file, convert, hints) =>
      drawing.table(input.load(file, hints.choices(), "--").triangle, convert.to, convert.csv)
  }
}

fn report(stop: Stop) -> u8 {
  (exit_code, message): (u8, Text) = match stop {
    :bad_table(text) => (1, text)
    :bad_file(text) => (2, text)
    :needs_choice(text) => (3, text)
  }

  input.tell(message)
  exit_code
}

fn main() -> u8 {
  command = cli.read<Command>("triangle") catch e { return cli.report(e) }
  output = run(command) catch stop { return report(stop) }
  io.with_stdout(add => add(output)) catch e {
    return report(:bad_file("the output is incomplete: {e.unquoted()}"))
  }

  0
}
