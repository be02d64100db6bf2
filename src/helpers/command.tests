// Runs the real main on a simulated machine.
import server/scenarios { CommandResult, run_command, write_file }
import ../main

pub const paid_2023 = """
  Cumulative paid claims
  Accident year    1    2    3
  2021           100  150  175
  2022           110  160
  2023           120
  """

pub const records_2023 = """
  accident_year,first_age,last_age,first_calendar_year,last_calendar_year,paid,running_total
  2021,1,1,2021,2021,100,100
  2021,2,2,2022,2022,50,150
  2021,3,3,2023,2023,25,175
  2022,1,1,2022,2022,110,110
  2022,2,2,2023,2023,50,160
  2023,1,1,2023,2023,120,120

  """

// Transposed, and with 10 of accident year 2021's payments moved from 2023 to 2022, and 5 added to
// accident year 2023's.
pub const paid_2024 = """
  Incremental,2021,2022,2023,2024
  12,100,110,125,130
  24,60,50,70,
  36,15,30,,
  48,5,,,
  """

pub const bare = "100 150 175\n110 160\n120\n"

pub fn with_tool(scene: fn()) {
  scenarios.run(
    main.main,
    autostart: false,
    files: [("2023", paid_2023), ("2024", paid_2024), ("bare", bare)],
    scene,
  )
}

// Expects that the command prints just this, with no note, when it's given the table as its input.
pub fn expect_output(table: Str, command: Str, expected: Str) {
  with_tool(() => {
    expect run_command(command, input: table) == CommandResult { stdout: expected }
  })
}

pub fn expect_comparison(earlier: Str, later: Str, options: Str, expected: Str) {
  with_tool(() => {
    write_file("earlier", earlier)
    write_file("later", later)
    expect run_command("compare earlier later {options}") == CommandResult { stdout: expected }
  })
}

// Expects that the command writes no records, and that its message has these words.
pub fn expect_stop(table: Str, exit_code: u8, words: Str, options: Str = "") {
  with_tool(() => {
    stopped = run_command("records - {options}", input: table)
    expect stopped.exit_code == exit_code and stopped.stdout == ""
    expect stopped.stderr.contains(words)
  })
}

// The same for a table that's refused, but with the whole message.
pub fn expect_refusal(table: Str, reason: Str, options: Str = "") {
  with_tool(() => {
    expect run_command("records - {options}", input: table)
      == CommandResult { exit_code: 1, stderr: "triangle: standard input: {reason}\n" }
  })
}
