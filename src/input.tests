// Questions, and the options and answers that settle them.
import server/scenarios {
  CommandResult, HostProcess, becomes_true, read_file, run_command, start_command, write_file,
}
import ./helpers/command { expect_stop, with_tool }
import ./helpers/editions { expect_records, read_answering }
import ./helpers/reading { totals }
import ./helpers/samples { bare, bare_note, records_2023 }
import ./models/books { Book, Omissions, Style, has_lone_heading, writable }

// Yearly payments with no headings, and no blank to show where the future starts.
const rectangle = "50 30\n70 20\n"

fn reply(tool: HostProcess, question: Str, answer: Str) {
  expect becomes_true(1s, () => tool.terminal_output().contains(question))
  expect tool.stdout() == ""
  tool.type_text("{answer}\r")
}

test "two orientations need a choice, and each gives its own figures" {
  expect reading.read("5,7\n6", Choices { first_year: 2021 }) fails Question { topic: :layout, .. }
  expect totals(reading.read("5,7\n6", Choices { layout: :left, first_year: 2021 }))
    == "2021:5 2022:7/2022:6"
  expect totals(reading.read("5,7\n6", Choices { layout: :transposed_left, first_year: 2021 }))
    == "2021:5 2022:6/2022:7"
}

test "a choice that the table rules out is refused" {
  expect reading.read(",1,2\n2021,5,7\n2022,6", Choices {
    layout: :transposed_left,
  }) fails BadTable { .. }

  expect reading.read(",1,2\n2021,5,7\n2022,6", Choices { first_year: 2020 }) fails BadTable { .. }
}

test "numbered accident years need their first year" {
  expect reading.read(",12,24\n1,5,7\n2,6") fails Question { topic: :first_year, .. }
}

test "no record is written until the layout is chosen" with scenarios {
  question = """
    triangle: bare: Its shape and headings allow more than one layout. Which is it?
      left: accident years down, ages across; the oldest accident year has 100, 150, 175
      transposed-left: accident years across, ages down; the oldest accident year has 100, 110, 120
    Choose with --layout LAYOUT.

    """
  with_tool(() => {
    expect run_command("records bare --first-year 2021")
      == CommandResult { exit_code: 3, stderr: question }
    expect run_command("records bare --first-year 2021 --layout left --amounts running")
      == CommandResult { stdout: records_2023, stderr: "triangle: bare: {bare_note}" }
    expect run_command(
      "records - --first-year 2021 --layout transposed-left --amounts running",
      input: "100 110 120\n150 160\n175",
    ) == CommandResult { stdout: records_2023, stderr: "triangle: standard input: {bare_note}" }
  })
}

test "the layout is asked for, though every other choice is made" with scenarios {
  expect_stop(bare, 3, "--layout", "--first-year 2021 --amounts running")
}

test "an assumption is reported" with scenarios {
  note = "triangle: bare: read as running totals, since no figure falls. If that's wrong, add --amounts yearly.\n"
  with_tool(() => {
    expect run_command("records bare --first-year 2021 --layout left")
      == CommandResult { stdout: records_2023, stderr: "triangle: bare: {bare_note}{note}" }
  })
}

test "at a terminal, the command asks and then goes on" with scenarios {
  with_tool(() => {
    tool = start_command("records bare", has_piped_output: true, has_terminal: true)
    reply(tool, "Which is it?", "sideways")
    reply(tool, "Which is it?", "left")
    reply(tool, "Which is the oldest?", "2021")
    expect tool.wait_for_exit(1s) == 0
    expect tool.stdout() == records_2023
    expect tool.terminal_output().count("read with no headings") == 1
  })
}

test "an empty answer stops the command" with scenarios {
  with_tool(() => {
    tool = start_command("records bare", has_piped_output: true, has_terminal: true)
    reply(tool, "Which is it?", "")
    expect tool.wait_for_exit(1s) == 3
    expect tool.stdout() == ""
  })
}

test "at a terminal, each kind of question can be answered" with scenarios {
  with_tool(() => {
    write_file("rectangle", rectangle)
    tool = start_command(
      "convert rectangle --to running --csv",
      has_piped_output: true,
      has_terminal: true,
    )
    reply(tool, "Which is it?", "Transposed-Left")
    reply(tool, "Which is the oldest?", "2021")
    reply(tool, "What is its latest calendar year?", "2024")
    reply(tool, "running totals or yearly payments?", "yearly")
    expect tool.wait_for_exit(1s) == 0
    expect tool.stdout()
      == "# Running totals as of 2024\nAccident year\\Age,1,2\n2021,50,120\n2022,30,50\n"
  })
}

test "each edition is read by its own options" with scenarios {
  earlier =
    "--earlier-layout left --earlier-amounts yearly --earlier-first-year 2021 --earlier-as-of 2023"
  later = "--later-layout transposed-left --later-amounts running --later-first-year 2022 --later-as-of 2025"
  with_tool(() => {
    write_file("rectangle", rectangle)
    compared = run_command("compare rectangle rectangle --records - {earlier} {later}")
    expect compared.stdout.lines()[1..] == [
      "2021,1,2,2021,2022,dropped,80,80,,,-80",
      "2022,1,1,2022,2022,rewritten,70,70,50,50,-20",
      "2022,2,2,2023,2023,unchanged,20,90,20,70,0",
      "2023,1,1,2023,2023,added,,,30,30,30",
      "2023,2,2,2024,2024,new,,,-10,20,-10",
    ]
  })
}

test "a question about the later edition stops compare too" with scenarios {
  with_tool(() => {
    stopped = run_command("compare 2023 bare --records {each("out", "-")}")
    expect (stopped.exit_code, stopped.stdout) == (3, "")
    expect stopped.stderr.ends_with("Choose with --later-layout LAYOUT.\n")
    expect read_file("out") is none
  })
}

test "whatever a table leaves out is worked out rightly or asked for" (
  book: Book,
  any_style: Style,
  omitted: Omissions,
) {
  style = writable(any_style, omitted)
  text = books.written(book, style, omitted)
  if has_lone_heading(book, style, omitted) {
    expect reading.read(text) fails
    return
  }

  source = read_answering(text, book, style, omitted)
  expect source.as_of == book.as_of()
  expect_records(source, book, style)
}
