// These tests run the real main on a simulated machine.
import server/scenarios { CommandResult, read_file, run_command, write_file }
import ./helpers/command { expect_comparison, expect_output, with_tool }
import ./helpers/samples { lumped_2024, paid_2023, paid_2024, records_2023 }

test "records has a line for each figure, and none for the future" with scenarios {
  with_tool(() => {
    expect run_command("records 2023") == CommandResult { stdout: records_2023 }
    expect run_command("records -", input: paid_2023) == CommandResult { stdout: records_2023 }
  })
}

test "bad input has its own exit codes" with scenarios {
  hole = """
    triangle: standard input: it isn't a claim triangle
      as left: line 4, column 3 is blank, but isn't in the future (write 0 for a zero)

    """
  with_tool(() => {
    expect run_command("records -", input: paid_2023.replace("160", ""))
      == CommandResult { exit_code: 1, stderr: hole }
    expect run_command("records -", input: [0xff])
      == CommandResult { exit_code: 1, stderr: "triangle: standard input: it isn't UTF-8 text\n" }
    expect run_command("records missing")
      == CommandResult { exit_code: 2, stderr: "triangle: missing: no such file or folder\n" }
    expect run_command("records 2023 --as-of 23").exit_code == 2
  })
}

test "convert writes a triangle that converts back" with scenarios {
  yearly = """
    # Yearly payments as of 2023
    Accident year\\Age    1   2   3
    2021               100  50  25
    2022               110  50
    2023               120

    """
  running = """
    # Running totals as of 2023
    Accident year\\Age,1,2,3
    2021,100,150,175
    2022,110,160,
    2023,120,,

    """
  with_tool(() => {
    expect run_command("convert 2023 --to yearly") == CommandResult { stdout: yearly }
    expect run_command("convert - --to running --csv", input: yearly)
      == CommandResult { stdout: running }
  })
}

test "compare marks what changed, and separates it from new payments" with scenarios {
  expected = """
    Running totals as of 2024, against the edition of 2023
    Accident year\\Age    1     2     3     4
    2021               100   160*  175   180+
    2022               110   160   190+
    2023               125*  195+
    2024               130+
    * changed   + new   ? no earlier figure for the same years

    Earlier payments that differ
    Accident year  Paid in  Earlier  Later  Change     Status
    2021              2022       50     60     +10  rewritten
    2021              2023       25     15     -10  rewritten
    2023              2023      120    125      +5  rewritten

    Total paid
    Accident year  Earlier  Rewritten  New payments  Later
    2021               175          0            +5    180
    2022               160          0           +30    190
    2023               120         +5           +70    195
    2024                            0          +130    130
    All                455         +5          +235    695

    """
  with_tool(() => {
    expect run_command("compare 2023 2024 --show running") == CommandResult { stdout: expected }
    expect run_command("compare 2023 2024").stdout.contains("100   60*  15*  5+\n")
    expect run_command("compare 2023 2023").stdout.contains("\nNo earlier payment changed.\n")
  })
}

test "compare shows what a lump or a dropped year hides" with scenarios {
  expected = """
    Running totals as of 2024, against the edition of 2023
    Accident year\\Age    1    2+
    2022               110   190?
    2023               120   200+
    2024               130+
    * changed   + new   ? no earlier figure for the same years

    Earlier payments that differ
    Accident year    Paid in  Earlier  Later  Change       Status
    2021           2021-2023      175           -175      dropped
    2022           2023-2024       50     80     +30  unseparated

    Total paid
    Accident year  Earlier  Rewritten  New payments  Unseparated  Added or dropped  Later
    2021               175          0             0            0              -175
    2022               160          0             0          +30                 0    190
    2023               120          0           +80            0                 0    200
    2024                            0          +130            0                 0    130
    All                455          0          +210          +30              -175    520

    """
  expect_output(lumped_2024, "compare 2023 -", expected)
}

test "compare needs two editions, in order" with scenarios {
  with_tool(() => {
    expect run_command("compare - 2023", input: lumped_2024) == CommandResult {
      exit_code: 1,
      stderr: "triangle: give the earlier edition first: these are as of 2024 and 2023\n",
    }

    expect run_command("compare - -").exit_code == 2
    expect run_command("compare bare 2023").stderr
      .ends_with("Choose with --earlier-layout LAYOUT.\n")
  })
}

test "compare writes records" with scenarios {
  expected = """
    accident_year,first_age,last_age,first_calendar_year,last_calendar_year,status,earlier_paid,earlier_total,later_paid,later_total,change
    2021,1,1,2021,2021,unchanged,100,100,100,100,0
    2021,2,2,2022,2022,rewritten,50,150,60,160,10
    2021,3,3,2023,2023,rewritten,25,175,15,175,-10
    2021,4,4,2024,2024,new,,,5,180,5
    2022,1,1,2022,2022,unchanged,110,110,110,110,0
    2022,2,2,2023,2023,unchanged,50,160,50,160,0
    2022,3,3,2024,2024,new,,,30,190,30
    2023,1,1,2023,2023,rewritten,120,120,125,125,5
    2023,2,2,2024,2024,new,,,70,195,70
    2024,1,1,2024,2024,new,,,130,130,130

    """
  with_tool(() => {
    expect run_command("compare 2023 2024 --records -") == CommandResult { stdout: expected }
    expect run_command("compare 2023 2024 --records out") == run_command("compare 2023 2024")
    expect read_file("out") == expected
  })
}

test "records are saved neither over an edition nor before a choice" with scenarios {
  with_tool(() => {
    expect run_command("compare 2023 2024 --records ./2023") == CommandResult {
      exit_code: 2,
      stderr: "triangle: --records would overwrite the edition in 2023\n",
    }

    expect read_file("2023") == paid_2023
    expect run_command("compare bare 2024 --records out").exit_code == 3
    expect read_file("out") is none
  })
}

test "records aren't saved over the edition on standard input" with scenarios {
  with_tool(() => {
    expect run_command("compare 2023 - --records 2024", input: paid_2024) == CommandResult {
      exit_code: 2,
      stderr: "triangle: --records would overwrite the edition in standard input\n",
    }

    expect read_file("2024") == paid_2024
  })
}

test "however the editions are given, records replace any file but theirs" with scenarios {
  (editions, input) =
    each(("2023 2024", ""), ("./2023 ./2024", ""), ("- 2024", paid_2023), ("2023 -", paid_2024))
  target = each("2023", "2024", "other")
  with_tool(() => {
    write_file("other", "x".repeat(input.size))
    expect run_command("compare {editions} --records {target}", input).exit_code
      == if target == "other" { 0 } else { 2 }
    expect read_file("2023") == paid_2023 and read_file("2024") == paid_2024
    expect read_file("other")?.starts_with("accident_year,") == (target == "other")
  })
}

test "inspect says how a table is read" with scenarios {
  expected = """
    Layout:          transposed-left (accident years across, ages down)
    Amounts:         yearly payments
    Accident years:  2021-2024
    As of:           2024
    Lumped:          nothing
    Figures:         10

    """
  with_tool(() => {
    expect run_command("inspect 2024") == CommandResult { stdout: expected }
    expect run_command("inspect -", input: lumped_2024).stdout.contains(" ages 2+\n")
    expect run_command("inspect -", input: ",<=2021,2022\n2020,4,9\n2021,5,7\n2022,,6").stdout
      .contains(" calendar years 2021 & prior\n")
  })
}

test "records that can't be saved stop the report" with scenarios {
  with_tool(() => {
    stopped = run_command("compare 2023 2024 --records missing/out")
    expect (stopped.exit_code, stopped.stdout) == (2, "")
  })
}

test "a lump is marked by the sum of the earlier payments in it" with scenarios {
  earlier = """
    Incremental paid as of 2023
    AY,1,2,3,4
    2020,100,50,25,5
    2021,110,60,30
    2022,120,70
    2023,130
    """
  later = """
    Incremental paid as of 2024
    AY,1,2-3,4,5
    2020,100,80,5,2
    2021,110,90,6
    2022,120,100
    2023,130,75
    2024,140
    """
  expected = """
    Yearly payments as of 2024, against the edition of 2023
    Accident year\\Age    1   2-3   4   5
    2020               100    80*  5   2+
    2021               110    90   6+
    2022               120   100?
    2023               130    75+
    2024               140+
    * changed   + new   ? no earlier figure for the same years

    Earlier payments that differ
    Accident year    Paid in  Earlier  Later  Change       Status
    2020           2021-2022       75     80      +5    rewritten
    2022           2023-2024       70    100     +30  unseparated

    Total paid
    Accident year  Earlier  Rewritten  New payments  Unseparated  Later
    2020               180         +5            +2            0    187
    2021               200          0            +6            0    206
    2022               190          0             0          +30    220
    2023               130          0           +75            0    205
    2024                            0          +140            0    140
    All                700         +5          +223          +30    958

    """
  expect_comparison(earlier, later, "", expected)
}

test "a figure that starts or ends inside an earlier lump is marked ?" with scenarios {
  earlier = """
    Incremental paid as of 2023
    AY,1-2,3,4,5
    2019,150,25,5,3
    2020,170,30,6
    2021,190,35
    2022,200
    2023,130
    """
  later = """
    Incremental paid as of 2024
    AY,1,2,3-4,5,6
    2019,100,50,30,3,1
    2020,110,60,38,4
    2021,120,70,42
    2022,125,75,40
    2023,130,80
    2024,140
    """
  expected = """
    Yearly payments as of 2024, against the edition of 2023
    Accident year\\Age    1    2   3-4   5   6
    2019               100?  50?   30   3   1+
    2020               110?  60?   38*  4+
    2021               120?  70?   42?
    2022               125?  75?   40+
    2023               130   80+
    2024               140+
    * changed   + new   ? no earlier figure for the same years

    Earlier payments that differ
    Accident year    Paid in  Earlier  Later  Change       Status
    2020           2022-2023       36     38      +2    rewritten
    2021           2023-2024       35     42      +7  unseparated

    Total paid
    Accident year  Earlier  Rewritten  New payments  Unseparated  Later
    2019               183          0            +1            0    184
    2020               206         +2            +4            0    212
    2021               225          0             0           +7    232
    2022               200          0           +40            0    240
    2023               130          0           +80            0    210
    2024                            0          +140            0    140
    All                944         +2          +265           +7   1218

    """
  expect_comparison(earlier, later, "", expected)
}

const thousands_2023 = """
  Cumulative paid, in thousands
  Year   2020  2021  2022  2023
  Prior   000    40    61    70
  2020    100   150   172   180
  2021    XXX   110   165   190
  2022    XXX   XXX   120   175
  2023    XXX   XXX   XXX   130
  """

const thousands_2024 = """
  Cumulative paid, in thousands
  Year   2021  2022  2023  2024
  Prior   000    44    60    68
  2021    110   165   190   199
  2022    XXX   120   187   210
  2023    XXX   XXX   130   195
  2024    XXX   XXX   XXX   140
  """

test "a difference of rounding has its own status, and keeps its other fields" with scenarios {
  expected = """
    accident_year,first_age,last_age,first_calendar_year,last_calendar_year,status,earlier_paid,earlier_total,later_paid,later_total,change
    2020 & prior,,,2020,2021,dropped,190,190,,,-190
    2020 & prior,,,2022,2022,rounding,43,233,44,44,1
    2020 & prior,,,2023,2023,rounding,17,250,16,60,-1
    2020 & prior,,,2024,2024,new,,,8,68,8
    2021,1,1,2021,2021,unchanged,110,110,110,110,0
    2021,2,2,2022,2022,unchanged,55,165,55,165,0
    2021,3,3,2023,2023,unchanged,25,190,25,190,0
    2021,4,4,2024,2024,new,,,9,199,9
    2022,1,1,2022,2022,unchanged,120,120,120,120,0
    2022,2,2,2023,2023,rewritten,55,175,67,187,12
    2022,3,3,2024,2024,new,,,23,210,23
    2023,1,1,2023,2023,unchanged,130,130,130,130,0
    2023,2,2,2024,2024,new,,,65,195,65
    2024,1,1,2024,2024,new,,,140,140,140

    """
  expect_comparison(thousands_2023, thousands_2024, "--rounding 1 --records -", expected)
}

test "rounding is judged to the hundredth" with scenarios {
  earlier = """
    Incremental paid
    AY,1,2
    2022,100.00,50.00
    2023,120.00,
    """
  later = """
    Incremental paid
    AY,1,2,3
    2022,100.50,49.50,0.25
    2023,119.49,60.00,
    2024,130.00,,
    """
  expected = """
    accident_year,first_age,last_age,first_calendar_year,last_calendar_year,status,earlier_paid,earlier_total,later_paid,later_total,change
    2022,1,1,2022,2022,rounding,100,100,100.50,100.50,0.50
    2022,2,2,2023,2023,rounding,50,150,49.50,150,-0.50
    2022,3,3,2024,2024,new,,,0.25,150.25,0.25
    2023,1,1,2023,2023,rewritten,120,120,119.49,119.49,-0.51
    2023,2,2,2024,2024,new,,,60,179.49,60
    2024,1,1,2024,2024,new,,,130,130,130

    """
  expect_comparison(earlier, later, "--rounding 0.5 --records -", expected)
}

test "rounding judges a lump whole, and leaves the other statuses" with scenarios {
  earlier = """
    Incremental paid
    AY,1,2,3,4
    2019,1,0,0,0
    2020,100,50,20,
    2021,110,55,,
    2022,120,,,
    """
  later = """
    Incremental paid as of 2023
    AY,1-2,3+
    2020,153,21
    2021,165,1
    2022,121,
    2023,130,
    """
  expected = """
    accident_year,first_age,last_age,first_calendar_year,last_calendar_year,status,earlier_paid,earlier_total,later_paid,later_total,change
    2019,1,4,2019,2022,dropped,1,1,,,-1
    2020,1,2,2020,2021,rewritten,150,150,153,153,3
    2020,3,4,2022,2023,unseparated,20,170,21,174,1
    2021,1,2,2021,2022,unchanged,165,165,165,165,0
    2021,3,3,2023,2023,new,,,1,166,1
    2022,1,2,2022,2023,unseparated,120,120,121,121,1
    2023,1,1,2023,2023,new,,,130,130,130

    """
  expect_comparison(earlier, later, "--rounding 2 --records -", expected)
}

const nudged_2024 = """
  Cumulative paid
  AY,1,2,3,4
  2021,100,152,175,180
  2022,109,160,190,
  2023,120,195,,
  2024,130,,,
  """

test "a rounding of 0 passes over nothing" with scenarios {
  expected = """
    Running totals as of 2024, against the edition of 2023
    Accident year\\Age    1     2     3     4
    2021               100   152*  175   180+
    2022               109*  160   190+
    2023               120   195+
    2024               130+
    * changed   + new   ? no earlier figure for the same years

    Earlier payments that differ
    Accident year  Paid in  Earlier  Later  Change     Status
    2021              2022       50     52      +2  rewritten
    2021              2023       25     23      -2  rewritten
    2022              2022      110    109      -1  rewritten
    2022              2023       50     51      +1  rewritten

    Total paid
    Accident year  Earlier  Rewritten  New payments  Later
    2021               175          0            +5    180
    2022               160          0           +30    190
    2023               120          0           +75    195
    2024                            0          +130    130
    All                455          0          +240    695

    """
  expect_comparison(paid_2023, nudged_2024, each("--rounding 0", "--rounding 0.00", ""), expected)
}

test "a rounding that isn't a plain amount is refused" with scenarios {
  with_tool(() => {
    for amount in ["0.005", "1,000", "-1", "+1", "(1)", ".5", "two", ""] {
      refused = run_command("compare 2023 2024 --records out --rounding {amount}")
      expect (refused.exit_code, refused.stdout) == (2, "")
      expect refused.stderr.lines()[0].contains("--rounding")
    }

    expect read_file("out") is none
  })
}

test "rounding that doesn't cancel has its own column, so each row adds up" with scenarios {
  later = "Incremental\nAY,1,2,3\n2021,101,60,25\n2022,109,50,\n2023,120,,\n"
  expected = """
    Earlier payments that differ
    Accident year  Paid in  Earlier  Later  Change     Status
    2021              2022       50     60     +10  rewritten

    Total paid
    Accident year  Earlier  Rewritten  New payments  Rounding  Later
    2021               175        +10             0        +1    186
    2022               160          0             0        -1    159
    2023               120          0             0         0    120
    All                455        +10             0         0    465

    """
  with_tool(() => {
    expect run_command("compare 2023 - --rounding 1", input: later).stdout.cut_text("\n\n").1
      == expected
  })
}

test "a figure within the rounding is marked ~, and isn't listed or rewritten" with scenarios {
  expected = """
    Running totals as of 2024, against the edition of 2023
    Accident year\\Calendar year  2021   2022   2023   2024
    2020 & prior                  000     44~    60     68+
    2021                          110    165    190    199+
    2022                                 120    187*   210+
    2023                                        130    195+
    2024                                               140+
    * changed   ~ changed by 1 or less   + new   ? no earlier figure for the same years

    Earlier payments that differ
    Accident year    Paid in  Earlier  Later  Change     Status
    2020 & prior   2020-2021      190           -190    dropped
    2022                2023       55     67     +12  rewritten

    Total paid
    Accident year  Earlier  Rewritten  New payments  Added or dropped  Later
    2020 & prior       250          0            +8              -190     68
    2021               190          0            +9                 0    199
    2022               175        +12           +23                 0    210
    2023               130          0           +65                 0    195
    2024                            0          +140                 0    140
    All                745        +12          +245              -190    812

    """
  expect_comparison(thousands_2023, thousands_2024, "--rounding 1", expected)
}

test "if rounding is all that changed, the report says so" with scenarios {
  expected = """
    Yearly payments as of 2024, against the edition of 2023
    Accident year\\Age    1    2    3   4
    2021               100   52~  23~  5+
    2022               109~  51~  30+
    2023               120   75+
    2024               130+
    * changed   ~ changed by 2 or less   + new   ? no earlier figure for the same years

    No earlier payment changed by more than 2.

    Total paid
    Accident year  Earlier  Rewritten  New payments  Later
    2021               175          0            +5    180
    2022               160          0           +30    190
    2023               120          0           +75    195
    2024                            0          +130    130
    All                455          0          +240    695

    """
  expect_comparison(paid_2023, nudged_2024, "--rounding 2.00 --show yearly", expected)
}

test "small changes that pile up mark a running total *, though none is listed" with scenarios {
  later = "Incremental\nAY,1,2,3\n2021,100.50,50.50,25\n2022,110,50,\n2023,120,,\n"
  expected = """
    Running totals as of 2023, against the edition of 2023
    Accident year\\Age       1     2     3
    2021               100.50~  151*  176*
    2022                  110   160
    2023                  120
    * changed   ~ changed by 0.50 or less   + new   ? no earlier figure for the same years

    No earlier payment changed by more than 0.50.

    Total paid
    Accident year  Earlier  Rewritten  New payments  Rounding  Later
    2021               175          0             0        +1    176
    2022               160          0             0         0    160
    2023               120          0             0         0    120
    All                455          0             0        +1    456

    """
  expect_comparison(paid_2023, later, "--rounding 0.5 --show running", expected)
}

test "inspect shows a restart and a lump of calendar years together" with scenarios {
  table = """
    Cumulative paid as at 31 December 2023
    Year;2021;2022;2023
    Prior;000;300;420
    2020;800;950;1,000
    2021;500;900;1,100
    2022;XXX;550;1,000
    2023;XXX;XXX;600
    """
  expected = """
    Layout:          right (accident years down, calendar years across)
    Amounts:         running totals
    Accident years:  2019 & prior, 2020-2023
    Restart:         2019 & prior restarts from 000 at the end of 2021
    As of:           2023
    Lumped:          calendar years 2021 & prior
    Figures:         11

    """
  expect_output(table, "inspect -", expected)
}

test "one accident year may have both a difference of rounding and a rewritten payment"
    with scenarios {
  earlier = "Incremental paid\nAY,1,2\n2022,100,50\n2023,120,\n"
  later = "Incremental paid\nAY,1,2,3\n2022,101,60,20\n2023,120,70,\n2024,130,,\n"
  expected = """
    Yearly payments as of 2024, against the edition of 2023
    Accident year\\Age    1    2    3
    2022               101~  60*  20+
    2023               120   70+
    2024               130+
    * changed   ~ changed by 1 or less   + new   ? no earlier figure for the same years

    Earlier payments that differ
    Accident year  Paid in  Earlier  Later  Change     Status
    2022              2023       50     60     +10  rewritten

    Total paid
    Accident year  Earlier  Rewritten  New payments  Rounding  Later
    2022               150        +10           +20        +1    181
    2023               120          0           +70         0    190
    2024                            0          +130         0    130
    All                270        +10          +220        +1    501

    """
  expect_comparison(earlier, later, "--rounding 1", expected)
}

test "convert reads a Markdown table of months, newest first, and keeps its cents" with scenarios {
  table = """
    Incremental paid
    | Accident year\\Development month | 12 | 24 | 36 |
    |-|-|-|-|
    | 2023 | 1,200.50 | | |
    | 2022 | 1,100 | 500 | |
    | 2021 | 1,000 | 450.25 | (50) |
    """
  expected = """
    # Running totals as of 2023
    Accident year\\Age        1        2        3
    2021                  1000  1450.25  1400.25
    2022                  1100     1600
    2023               1200.50

    """
  expect_output(table, "convert - --to running", expected)
}

test "records aren't saved over the earlier edition under its own name" with scenarios {
  earlier = "Cumulative paid\nAY,1,2\n2022,100,150\n2023,120,\n"
  with_tool(() => {
    write_file("a.csv", earlier)
    write_file("b.csv", "Cumulative paid\nAY,1,2,3\n2022,100,150,170\n2023,120,190,\n2024,130,,\n")
    stopped = run_command("compare a.csv b.csv --records a.csv")
    expect (stopped.exit_code, stopped.stdout) == (2, "")
    expect stopped.stderr.contains("overwrite")
    expect read_file("a.csv") == earlier
  })
}
