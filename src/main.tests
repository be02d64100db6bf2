// These tests run the real main on a simulated machine.
import server/scenarios { CommandResult, read_file, run_command, write_file }
import ./helpers/command { expect_comparison, expect_output, with_tool }
import ./helpers/samples { lumped_2024, paid_2023, paid_2024, records_2023 }

test "records has a line for each figure, and none for the future" with scenarios {
  with_tool(() => {
    expect run_command("records 2023") == CommandResult { stdout: records_2023 }
    expect run_command("records -", input: paid_2023) == CommandResult { stdout: records_2023 }
  })
}

test "bad input has its own exit codes" with scenarios {
  hole = """
    triangle: standard input: it isn't a claim triangle
      as left: line 4, column 3 is blank, but isn't in the future (write 0 for a zero)

    """
  with_tool(() => {
    expect run_command("records -", input: paid_2023.replace("160", ""))
      == CommandResult { exit_code: 1, stderr: hole }
    expect run_command("records -", input: [0xff])
      == CommandResult { exit_code: 1, stderr: "triangle: standard input: it isn't UTF-8 text\n" }
    expect run_command("records missing")
      == CommandResult { exit_code: 2, stderr: "triangle: missing: no such file or folder\n" }
    expect run_command("records 2023 --as-of 23").exit_code == 2
  })
}

test "convert writes a triangle that converts back" with scenarios {
  yearly = """
    # Yearly payments as of 2023
    Accident year\\Age    1   2   3
    2021               100  50  25
    2022               110  50
    2023               120

    """
  running = """
    # Running totals as of 2023
    Accident year\\Age,1,2,3
    2021,100,150,175
    2022,110,160,
    2023,120,,

    """
  with_tool(() => {
    expect run_command("convert 2023 --to yearly") == CommandResult { stdout: yearly }
    expect run_command("convert - --to running --csv", input: yearly)
      == CommandResult { stdout: running }
  })
}

test "compare marks what changed, and separates it from new payments" with scenarios {
  expected = """
    Running totals as of 2024, against the edition of 2023
    Accident year\\Age    1     2     3     4
    2021               100   160*  175   180+
    2022               110   160   190+
    2023               125*  195+
    2024               130+
    * changed   + new   ? no earlier figure for the same years

    Earlier payments that differ
    Accident year  Paid in  Earlier  Later  Change     Status
    2021              2022       50     60     +10  rewritten
    2021              2023       25     15     -10  rewritten
    2023              2023      120    125      +5  rewritten

    Total paid
    Accident year  Earlier  Rewritten  New payments  Later
    2021               175          0            +5    180
    2022               160          0           +30    190
    2023               120         +5           +70    195
    2024                            0          +130    130
    All                455         +5          +235    695

    """
  with_tool(() => {
    expect run_command("compare 2023 2024 --show running") == CommandResult { stdout: expected }
    expect run_command("compare 2023 2024").stdout.contains("100   60*  15*  5+\n")
    expect run_command("compare 2023 2023").stdout.contains("\nNo earlier payment changed.\n")
  })
}

test "compare shows what a lump or a dropped year hides" with scenarios {
  expected = """
    Running totals as of 2024, against the edition of 2023
    Accident year\\Age    1    2+
    2022               110   190?
    2023               120   200+
    2024               130+
    * changed   + new   ? no earlier figure for the same years

    Earlier payments that differ
    Accident year    Paid in  Earlier  Later  Change       Status
    2021           2021-2023      175           -175      dropped
    2022           2023-2024       50     80     +30  unseparated

    Total paid
    Accident year  Earlier  Rewritten  New payments  Unseparated  Added or dropped  Later
    2021               175          0             0            0              -175
    2022               160          0             0          +30                 0    190
    2023               120          0           +80            0                 0    200
    2024                            0          +130            0                 0    130
    All                455          0          +210          +30              -175    520

    """
  expect_output(lumped_2024, "compare 2023 -", expected)
}

test "compare needs two editions, in order" with scenarios {
  with_tool(() => {
    expect run_command("compare - 2023", input: lumped_2024) == CommandResult {
      exit_code: 1,
      stderr: "triangle: give the earlier edition first: these are as of 2024 and 2023\n",
    }

    expect run_command("compare - -").exit_code == 2
    expect run_command("compare bare 2023").stderr
      .ends_with("Choose with --earlier-layout LAYOUT.\n")
  })
}

test "compare writes records" with scenarios {
  expected = """
    accident_year,first_age,last_age,first_calendar_year,last_calendar_year,status,earlier_paid,earlier_total,later_paid,later_total,change
    2021,1,1,2021,2021,unchanged,100,100,100,100,0
    2021,2,2,2022,2022,rewritten,50,150,60,160,10
    2021,3,3,2023,2023,rewritten,25,175,15,175,-10
    2021,4,4,2024,2024,new,,,5,180,5
    2022,1,1,2022,2022,unchanged,110,110,110,110,0
    2022,2,2,2023,2023,unchanged,50,160,50,160,0
    2022,3,3,2024,2024,new,,,30,190,30
    2023,1,1,2023,2023,rewritten,120,120,125,125,5
    2023,2,2,2024,2024,new,,,70,195,70
    2024,1,1,2024,2024,new,,,130,130,130

    """
  with_tool(() => {
    expect run_command("compare 2023 2024 --records -") == CommandResult { stdout: expected }
    expect run_command("compare 2023 2024 --records out") == run_command("compare 2023 2024")
    expect read_file("out") == expected
  })
}

test "records are saved neither over an edition nor before a choice" with scenarios {
  with_tool(() => {
    expect run_command("compare 2023 2024 --records ./2023") == CommandResult {
      exit_code: 2,
      stderr: "triangle: --records would overwrite the edition in 2023\n",
    }

    expect read_file("2023") == paid_2023
    expect run_command("compare bare 2024 --records out").exit_code == 3
    expect read_file("out") is none
  })
}

test "records aren't saved over the edition on standard input" with scenarios {
  with_tool(() => {
    expect run_command("compare 2023 - --records 2024", input: paid_2024) == CommandResult {
      exit_code: 2,
      stderr: "triangle: --records would overwrite the edition in standard input\n",
    }

    expect read_file("2024") == paid_2024
  })
}

test "however the editions are given, records replace any file but theirs" with scenarios {
  (editions, input) =
    each(("2023 2024", ""), ("./2023 ./2024", ""), ("- 2024", paid_2023), ("2023 -", paid_2024))
  target = each("2023", "2024", "other")
  with_tool(() => {
    write_file("other", "x".repeat(input.size))
    expect run_command("compare {editions} --records {target}", input).exit_code
      == if target == "other" { 0 } else { 2 }
    expect read_file("2023") == paid_2023 and read_file("2024") == paid_2024
    expect read_file("other")?.starts_with("accident_year,") == (target == "other")
  })
}

test "inspect says how a table is read" with scenarios {
  expected = """
    Layout:          transposed-left (accident years across, ages down)
    Amounts:         yearly payments
    Accident years:  2021-2024
    As of:           2024
    Lumped:          nothing
    Figures:         10

    """
  with_tool(() => {
    expect run_command("inspect 2024") == CommandResult { stdout: expected }
    expect run_command("inspect -", input: lumped_2024).stdout.contains(" ages 2+\n")
    expect run_command("inspect -", input: ",<=2021,2022\n2020,4,9\n2021,5,7\n2022,,6").stdout
      .contains(" calendar years 2021 & prior\n")
  })
}

test "records that can't be saved stop the report" with scenarios {
  with_tool(() => {
    stopped = run_command("compare 2023 2024 --records missing/out")
    expect (stopped.exit_code, stopped.stdout) == (2, "")
  })
}

test "a lump is marked by the sum of the earlier payments in it" with scenarios {
  earlier = """
    Incremental paid as of 2023
    AY,1,2,3,4
    2020,100,50,25,5
    2021,110,60,30
    2022,120,70
    2023,130
    """
  later = """
    Incremental paid as of 2024
    AY,1,2-3,4,5
    2020,100,80,5,2
    2021,110,90,6
    2022,120,100
    2023,130,75
    2024,140
    """
  expected = """
    Yearly payments as of 2024, against the edition of 2023
    Accident year\\Age    1   2-3   4   5
    2020               100    80*  5   2+
    2021               110    90   6+
    2022               120   100?
    2023               130    75+
    2024               140+
    * changed   + new   ? no earlier figure for the same years

    Earlier payments that differ
    Accident year    Paid in  Earlier  Later  Change       Status
    2020           2021-2022       75     80      +5    rewritten
    2022           2023-2024       70    100     +30  unseparated

    Total paid
    Accident year  Earlier  Rewritten  New payments  Unseparated  Later
    2020               180         +5            +2            0    187
    2021               200          0            +6            0    206
    2022               190          0             0          +30    220
    2023               130          0           +75            0    205
    2024                            0          +140            0    140
    All                700         +5          +223          +30    958

    """
  expect_comparison(earlier, later, "", expected)
}

test "a figure that starts or ends inside an earlier lump is marked ?" with scenarios {
  earlier = """
    Incremental paid as of 2023
    AY,1-2,3,4,5
    2019,150,25,5,3
    2020,170,30,6
    2021,190,35
    2022,200
    2023,130
    """
  later = """
    Incremental paid as of 2024
    AY,1,2,3-4,5,6
    2019,100,50,30,3,1
    2020,110,60,38,4
    2021,120,70,42
    2022,125,75,40
    2023,130,80
    2024,140
    """
  expected = """
    Yearly payments as of 2024, against the edition of 2023
    Accident year\\Age    1    2   3-4   5   6
    2019               100?  50?   30   3   1+
    2020               110?  60?   38*  4+
    2021               120?  70?   42?
    2022               125?  75?   40+
    2023               130   80+
    2024               140+
    * changed   + new   ? no earlier figure for the same years

    Earlier payments that differ
    Accident year    Paid in  Earlier  Later  Change       Status
    2020           2022-2023       36     38      +2    rewritten
    2021           2023-2024       35     42      +7  unseparated

    Total paid
    Accident year  Earlier  Rewritten  New payments  Unseparated  Later
    2019               183          0            +1            0    184
    2020               206         +2            +4            0    212
    2021               225          0             0           +7    232
    2022               200          0           +40            0    240
    2023               130          0           +80            0    210
    2024                            0          +140            0    140
    All                944         +2          +265           +7   1218

    """
  expect_comparison(earlier, later, "", expected)
}

test "inspect shows a restart and a lump of calendar years together" with scenarios {
  table = """
    Cumulative paid as at 31 December 2023
    Year;2021;2022;2023
    Prior;000;300;420
    2020;800;950;1,000
    2021;500;900;1,100
    2022;XXX;550;1,000
    2023;XXX;XXX;600
    """
  expected = """
    Layout:          right (accident years down, calendar years across)
    Amounts:         running totals
    Accident years:  2019 & prior, 2020-2023
    Restart:         2019 & prior restarts from 000 at the end of 2021
    As of:           2023
    Lumped:          calendar years 2021 & prior
    Figures:         11

    """
  expect_output(table, "inspect -", expected)
}

test "convert reads a Markdown table of months, newest first, and keeps its cents" with scenarios {
  table = """
    Incremental paid
    | Accident year\\Development month | 12 | 24 | 36 |
    |-|-|-|-|
    | 2023 | 1,200.50 | | |
    | 2022 | 1,100 | 500 | |
    | 2021 | 1,000 | 450.25 | (50) |
    """
  expected = """
    # Running totals as of 2023
    Accident year\\Age        1        2        3
    2021                  1000  1450.25  1400.25
    2022                  1100     1600
    2023               1200.50

    """
  expect_output(table, "convert - --to running", expected)
}

test "records aren't saved over the earlier edition under its own name" with scenarios {
  earlier = "Cumulative paid\nAY,1,2\n2022,100,150\n2023,120,\n"
  with_tool(() => {
    write_file("a.csv", earlier)
    write_file("b.csv", "Cumulative paid\nAY,1,2,3\n2022,100,150,170\n2023,120,190,\n2024,130,,\n")
    stopped = run_command("compare a.csv b.csv --records a.csv")
    expect (stopped.exit_code, stopped.stdout) == (2, "")
    expect stopped.stderr.contains("overwrite")
    expect read_file("a.csv") == earlier
  })
}
