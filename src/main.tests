// The command's exit codes, and which files it reads and saves.
import server/scenarios { CommandResult, read_file, run_command, write_file }
import ./helpers/command { with_tool }
import ./helpers/samples { lumped_2024, paid_2023, paid_2024 }

test "bad input has its own exit codes" with scenarios {
  hole = """
    triangle: standard input: it isn't a claim triangle
      as left: line 4, column 3 is blank, but isn't in the future (write 0 for a zero)

    """
  with_tool(() => {
    expect run_command("records -", input: paid_2023.replace("160", ""))
      == CommandResult { exit_code: 1, stderr: hole }
    expect run_command("records -", input: [0xff])
      == CommandResult { exit_code: 1, stderr: "triangle: standard input: it isn't UTF-8 text\n" }
    expect run_command("records missing")
      == CommandResult { exit_code: 2, stderr: "triangle: missing: no such file or folder\n" }
    expect run_command("records 2023 --as-of 23").exit_code == 2
  })
}

test "compare needs two editions, in order" with scenarios {
  with_tool(() => {
    expect run_command("compare - 2023", input: lumped_2024) == CommandResult {
      exit_code: 1,
      stderr: "triangle: give the earlier edition first: these are as of 2024 and 2023\n",
    }

    expect run_command("compare - -").exit_code == 2
    expect run_command("compare bare 2023").stderr
      .ends_with("Choose with --earlier-layout LAYOUT.\n")
  })
}

test "records are saved neither over an edition nor before a choice" with scenarios {
  with_tool(() => {
    expect run_command("compare 2023 2024 --records ./2023") == CommandResult {
      exit_code: 2,
      stderr: "triangle: --records would overwrite the edition in 2023\n",
    }

    expect read_file("2023") == paid_2023
    expect run_command("compare bare 2024 --records out").exit_code == 3
    expect read_file("out") is none
  })
}

test "records aren't saved over the edition on standard input" with scenarios {
  with_tool(() => {
    expect run_command("compare 2023 - --records 2024", input: paid_2024) == CommandResult {
      exit_code: 2,
      stderr: "triangle: --records would overwrite the edition in standard input\n",
    }

    expect read_file("2024") == paid_2024
  })
}

test "however the editions are given, records replace any file but theirs" with scenarios {
  (editions, input) =
    each(("2023 2024", ""), ("./2023 ./2024", ""), ("- 2024", paid_2023), ("2023 -", paid_2024))
  target = each("2023", "2024", "other")
  with_tool(() => {
    write_file("other", "x".repeat(input.size))
    expect run_command("compare {editions} --records {target}", input).exit_code
      == if target == "other" { 0 } else { 2 }
    expect read_file("2023") == paid_2023 and read_file("2024") == paid_2024
    expect read_file("other")?.starts_with("accident_year,") == (target == "other")
  })
}

test "records aren't saved over the earlier edition under its own name" with scenarios {
  earlier = "Cumulative paid\nAY,1,2\n2022,100,150\n2023,120,\n"
  with_tool(() => {
    write_file("a.csv", earlier)
    write_file("b.csv", "Cumulative paid\nAY,1,2,3\n2022,100,150,170\n2023,120,190,\n2024,130,,\n")
    stopped = run_command("compare a.csv b.csv --records a.csv")
    expect (stopped.exit_code, stopped.stdout) == (2, "")
    expect stopped.stderr.contains("overwrite")
    expect read_file("a.csv") == earlier
  })
}

test "records that can't be saved stop the report" with scenarios {
  with_tool(() => {
    stopped = run_command("compare 2023 2024 --records missing/out")
    expect (stopped.exit_code, stopped.stdout) == (2, "")
  })
}
