import cli
import io
import ./basis { Basis }
import ./comparison
import ./drawing
import ./edition { Choices, Edition, Year }
import ./input { Source, Stop }
import ./inspection
import ./layout { Layout }
import ./prior
import ./records
import ./report
import ./tolerance { Tolerance, exact }

// Reads triangles of insurance claim payments. For standard input, give - as a file.
type Command =
  | inspect(file: cli.FileOrDash, Hints)  // say how a table is read
  | records(file: cli.FileOrDash, Hints)  // write a CSV record for each figure
  // write running totals or yearly payments as a triangle
  | convert(file: cli.FileOrDash, Convert, Hints)
  // separate new payments from rewritten history
  | compare(earlier: cli.FileOrDash, later: cli.FileOrDash, Compare)

data Convert {
  to: Basis,  // which figures to write
  csv: Bool,  // separate the cells with commas
}

data Hints {
  layout: Layout?,    // how the table is arranged
  amounts: Basis?,    // whether its figures are running totals or yearly payments
  first_year: Year?,  // its oldest accident year, if the headings don't give it
  as_of: Year?,       // its latest calendar year, if its shape doesn't show it
}

data Compare {
  records: cli.FileOrDash?,   // also save CSV records, or with - print only them
  show: Basis?,               // which figures to mark (by default, those that LATER holds)
  rounding: Tolerance?,       // pass over changes of at most this much, in the tables' own units
  earlier_layout: Layout?,    // how EARLIER is arranged
  earlier_amounts: Basis?,    // what EARLIER's figures are
  earlier_first_year: Year?,  // EARLIER's oldest accident year
  earlier_as_of: Year?,       // EARLIER's latest calendar year
  later_layout: Layout?,      // how LATER is arranged
  later_amounts: Basis?,      // what LATER's figures are
  later_first_year: Year?,    // LATER's oldest accident year
  later_as_of: Year?,         // LATER's latest calendar year
}

Command is cli.Cli
Convert is cli.Cli { to as "--to" }

Hints is cli.Cli {
  layout as "--layout",
  amounts as "--amounts",
  first_year as "--first-year YEAR",
  as_of as "--as-of YEAR"
}

Compare is cli.Cli {
  records as "--records FILE",
  show as "--show",
  rounding as "--rounding AMOUNT",
  earlier_layout as "--earlier-layout",
  earlier_amounts as "--earlier-amounts",
  earlier_first_year as "--earlier-first-year YEAR",
  earlier_as_of as "--earlier-as-of YEAR",
  later_layout as "--later-layout",
  later_amounts as "--later-amounts",
  later_first_year as "--later-first-year YEAR",
  later_as_of as "--later-as-of YEAR"
}

fn Hints.choices(self) -> Choices {
  Choices { layout: @layout, amounts: @amounts, first_year: @first_year, as_of: @as_of }
}

fn Compare.earlier_choices(self) -> Choices {
  Choices {
    layout: @earlier_layout,
    amounts: @earlier_amounts,
    first_year: @earlier_first_year,
    as_of: @earlier_as_of,
  }
}

fn Compare.later_choices(self) -> Choices {
  Choices {
    layout: @later_layout,
    amounts: @later_amounts,
    first_year: @later_first_year,
    as_of: @later_as_of,
  }
}

fn compare(earlier_file: cli.FileOrDash, later_file: cli.FileOrDash, options: Compare) -> Text {
  // The report's marks and its sums come from the same two editions, in the same order.
  claim before report.write(was, now, years, _, stated) {
    any comparison.compare(first, second, used) returned compared {
      first == was and second == now and compared == years and used == stated
    }
  }

  // No more is passed over than the option says, and without it nothing is.
  claim before comparison.compare(_, _, used) {
    used.limit.value() == (options.rounding?.limit.value() else 0)
  }

  if earlier_file.path() is none and later_file.path() is none {
    fail Stop.bad_file("only one edition can come from standard input")
  }

  earlier_source = input.read(earlier_file)
  earlier = input.load(earlier_source, options.earlier_choices(), "--earlier-").triangle
  later_source = input.read(later_file)
  later = input.load(later_source, options.later_choices(), "--later-")
  tolerance = options.rounding else exact()
  years = comparison.compare(earlier, later.triangle, tolerance) catch e {
    fail Stop.bad_table(match e {
      comparison.Backward(_) =>
        "give the earlier edition first: these are as of {earlier.as_of} and {later.triangle.as_of}"
      prior.TakenApart(row) => row.reason
    })
  }

  if options.records is some(target) {
    path = target.path() else return records.of_comparison(years)
    save(path, records.of_comparison(years), [earlier_source, later_source]) catch io.Error(e) {
      fail Stop.bad_file(e.unquoted())
    }
  }

  report.write(earlier, later.triangle, years, options.show else later.basis, tolerance)
}

fn save(path: Path, text: Str, editions: [Source]) {
  for source in editions {
    if source.is_stored_at(path) {
      fail Stop.bad_file("--records would overwrite the edition in {source.name}")
    }
  }

  io.save_or_print(path, add => add(text))
}

fn load(file: cli.FileOrDash, hints: Hints) -> Edition {
  input.load(input.read(file), hints.choices(), "--")
}

// Returns all that the command prints, so that one that stops has printed nothing.
fn run(command: Command) -> Text {
  match command {
    :inspect(file, hints) => inspection.describe(load(file, hints))
    :records(file, hints) => records.of_triangle(load(file, hints).triangle)
    :convert(file, convert, hints) =>
      drawing.table(load(file, hints).triangle, convert.to, convert.csv)
    :compare(earlier, later, options) => compare(earlier, later, options)
  }
}

fn explain(stop: Stop) -> u8 {
  (exit_code, message): (u8, Text) = match stop {
    :bad_table(text) => (1, text)
    :bad_file(text) => (2, text)
    :needs_choice(text) => (3, text)
  }

  input.tell(message)
  exit_code
}

fn main() -> u8 {
  // Nothing is printed or saved until every table has been read, with no question left open.
  claim before io.with_stdout(_) { input.load returned _ and input.load never failed }
  claim before io.save_or_print(_, _) { input.load.calls.size == 2 and input.load never failed }
  claim never uses Stdout except [io.with_stdout, io.save_or_print, cli.read, cli.report]
  claim never uses files except [files.read, io.save_or_print]

  command = cli.read<Command>("triangle") catch e { return cli.report(e) }
  output = run(command) catch stop { return explain(stop) }
  io.with_stdout(add => add(output)) catch e {
    return explain(:bad_file("the output is incomplete: {e.unquoted()}"))
  }

  0
}
