// Runs the real main on a simulated machine.
import server/scenarios { CommandResult, run_command, write_file }
import ../main
import ./samples { bare, paid_2023, paid_2024 }

pub fn with_tool(scene: fn()) {
  scenarios.run(
    main.main,
    autostart: false,
    files: [("2023", paid_2023), ("2024", paid_2024), ("bare", bare)],
    scene,
  )
}

// Expects that the command prints just this, with no note, when it's given the table as its input.
pub fn expect_output(table: Str, command: Str, expected: Str) {
  with_tool(() => {
    expect run_command(command, input: table) == CommandResult { stdout: expected }
  })
}

pub fn expect_comparison(earlier: Str, later: Str, options: Str, expected: Str) {
  with_tool(() => {
    write_file("earlier", earlier)
    write_file("later", later)
    expect run_command("compare earlier later {options}") == CommandResult { stdout: expected }
  })
}

// Expects that the command writes no records, and that its message has these words.
pub fn expect_stop(table: Str, exit_code: u8, words: Str, options: Str = "") {
  with_tool(() => {
    stopped = run_command("records - {options}", input: table)
    expect stopped.exit_code == exit_code and stopped.stdout == ""
    expect stopped.stderr.contains(words)
  })
}

// The same for a table that's refused, but with the whole message.
pub fn expect_refusal(table: Str, reason: Str, options: Str = "") {
  with_tool(() => {
    expect run_command("records - {options}", input: table)
      == CommandResult { exit_code: 1, stderr: "triangle: standard input: {reason}\n" }
  })
}
