// What --rounding accepts, and what it passes over.
import big
import server/scenarios { read_file, run_command }
import ./helpers/command { expect_comparison, with_tool }
import ./helpers/samples { paid_2023 }

const thousands_2023 = """
  Cumulative paid, in thousands
  Year   2020  2021  2022  2023
  Prior   000    40    61    70
  2020    100   150   172   180
  2021    XXX   110   165   190
  2022    XXX   XXX   120   175
  2023    XXX   XXX   XXX   130
  """

const thousands_2024 = """
  Cumulative paid, in thousands
  Year   2021  2022  2023  2024
  Prior   000    44    60    68
  2021    110   165   190   199
  2022    XXX   120   187   210
  2023    XXX   XXX   130   195
  2024    XXX   XXX   XXX   140
  """

const nudged_2024 = """
  Cumulative paid
  AY,1,2,3,4
  2021,100,152,175,180
  2022,109,160,190,
  2023,120,195,,
  2024,130,,,
  """

fn reformatted(text: Str) -> Text? { "{try Tolerance.read(text)}" }

test "a tolerance is digits, and is written as other amounts are" {
  expect reformatted("2") == "2"
  expect reformatted("2.00") == "2"
  expect reformatted("0.5") == "0.50"
  expect reformatted("007.25") == "7.25"

  huge = "9007199254740993".repeat(5)
  expect reformatted(huge) == huge
}

test "every way to write 0 is exact" {
  expect Tolerance.read(each("0", "000", "0.0", "0.00")) == exact()
}

test "a tolerance has no sign, comma or third decimal place" {
  signed = ["-1", "-0", "−1", "+1", "(1)"]
  expect Tolerance.read(each(signed)) is none
  expect Tolerance.read(each("1,000", "1,5", "0.005", "1.000")) is none
  expect Tolerance.read(each("", ".", ".5", "5.", "1.2.3", " 1", "1e3", "1_000", "٢")) is none
}

test "a tolerance covers its very limit, up or down, and not a hundredth more" (
  was: Amount,
  hundredths: u32,
) {
  tolerance = Tolerance { limit: big.Integer.from_int(hundredths) }
  direction = each(1, -1)
  expect tolerance.covers(was, was.add_int(direction * Int(hundredths)))
  expect not tolerance.covers(was, was.add_int(direction * (Int(hundredths) + 1)))
}

test "a rounding that isn't a plain amount is refused" with scenarios {
  with_tool(() => {
    for amount in ["0.005", "1,000", "-1", "+1", "(1)", ".5", "two", ""] {
      refused = run_command("compare 2023 2024 --records out --rounding {amount}")
      expect (refused.exit_code, refused.stdout) == (2, "")
      expect refused.stderr.lines()[0].contains("--rounding")
    }

    expect read_file("out") is none
  })
}

test "a rounding of 0 passes over nothing" with scenarios {
  expected = """
    Running totals as of 2024, against the edition of 2023
    Accident year\\Age    1     2     3     4
    2021               100   152*  175   180+
    2022               109*  160   190+
    2023               120   195+
    2024               130+
    * changed   + new   ? no earlier figure for the same years

    Earlier payments that differ
    Accident year  Paid in  Earlier  Later  Change     Status
    2021              2022       50     52      +2  rewritten
    2021              2023       25     23      -2  rewritten
    2022              2022      110    109      -1  rewritten
    2022              2023       50     51      +1  rewritten

    Total paid
    Accident year  Earlier  Rewritten  New payments  Later
    2021               175          0            +5    180
    2022               160          0           +30    190
    2023               120          0           +75    195
    2024                            0          +130    130
    All                455          0          +240    695

    """
  expect_comparison(paid_2023, nudged_2024, each("--rounding 0", "--rounding 0.00", ""), expected)
}

test "a difference of rounding has its own status, and keeps its other fields" with scenarios {
  expected = """
    accident_year,first_age,last_age,first_calendar_year,last_calendar_year,status,earlier_paid,earlier_total,later_paid,later_total,change
    2020 & prior,,,2020,2021,dropped,190,190,,,-190
    2020 & prior,,,2022,2022,rounding,43,233,44,44,1
    2020 & prior,,,2023,2023,rounding,17,250,16,60,-1
    2020 & prior,,,2024,2024,new,,,8,68,8
    2021,1,1,2021,2021,unchanged,110,110,110,110,0
    2021,2,2,2022,2022,unchanged,55,165,55,165,0
    2021,3,3,2023,2023,unchanged,25,190,25,190,0
    2021,4,4,2024,2024,new,,,9,199,9
    2022,1,1,2022,2022,unchanged,120,120,120,120,0
    2022,2,2,2023,2023,rewritten,55,175,67,187,12
    2022,3,3,2024,2024,new,,,23,210,23
    2023,1,1,2023,2023,unchanged,130,130,130,130,0
    2023,2,2,2024,2024,new,,,65,195,65
    2024,1,1,2024,2024,new,,,140,140,140

    """
  expect_comparison(thousands_2023, thousands_2024, "--rounding 1 --records -", expected)
}

test "rounding is judged to the hundredth" with scenarios {
  earlier = """
    Incremental paid
    AY,1,2
    2022,100.00,50.00
    2023,120.00,
    """
  later = """
    Incremental paid
    AY,1,2,3
    2022,100.50,49.50,0.25
    2023,119.49,60.00,
    2024,130.00,,
    """
  expected = """
    accident_year,first_age,last_age,first_calendar_year,last_calendar_year,status,earlier_paid,earlier_total,later_paid,later_total,change
    2022,1,1,2022,2022,rounding,100,100,100.50,100.50,0.50
    2022,2,2,2023,2023,rounding,50,150,49.50,150,-0.50
    2022,3,3,2024,2024,new,,,0.25,150.25,0.25
    2023,1,1,2023,2023,rewritten,120,120,119.49,119.49,-0.51
    2023,2,2,2024,2024,new,,,60,179.49,60
    2024,1,1,2024,2024,new,,,130,130,130

    """
  expect_comparison(earlier, later, "--rounding 0.5 --records -", expected)
}

test "rounding judges a lump whole, and leaves the other statuses" with scenarios {
  earlier = """
    Incremental paid
    AY,1,2,3,4
    2019,1,0,0,0
    2020,100,50,20,
    2021,110,55,,
    2022,120,,,
    """
  later = """
    Incremental paid as of 2023
    AY,1-2,3+
    2020,153,21
    2021,165,1
    2022,121,
    2023,130,
    """
  expected = """
    accident_year,first_age,last_age,first_calendar_year,last_calendar_year,status,earlier_paid,earlier_total,later_paid,later_total,change
    2019,1,4,2019,2022,dropped,1,1,,,-1
    2020,1,2,2020,2021,rewritten,150,150,153,153,3
    2020,3,4,2022,2023,unseparated,20,170,21,174,1
    2021,1,2,2021,2022,unchanged,165,165,165,165,0
    2021,3,3,2023,2023,new,,,1,166,1
    2022,1,2,2022,2023,unseparated,120,120,121,121,1
    2023,1,1,2023,2023,new,,,130,130,130

    """
  expect_comparison(earlier, later, "--rounding 2 --records -", expected)
}

test "a figure within the rounding is marked ~, and isn't listed or rewritten" with scenarios {
  expected = """
    Running totals as of 2024, against the edition of 2023
    Accident year\\Calendar year  2021   2022   2023   2024
    2020 & prior                  000     44~    60     68+
    2021                          110    165    190    199+
    2022                                 120    187*   210+
    2023                                        130    195+
    2024                                               140+
    * changed   ~ changed by 1 or less   + new   ? no earlier figure for the same years

    Earlier payments that differ
    Accident year    Paid in  Earlier  Later  Change     Status
    2020 & prior   2020-2021      190           -190    dropped
    2022                2023       55     67     +12  rewritten

    Total paid
    Accident year  Earlier  Rewritten  New payments  Added or dropped  Later
    2020 & prior       250          0            +8              -190     68
    2021               190          0            +9                 0    199
    2022               175        +12           +23                 0    210
    2023               130          0           +65                 0    195
    2024                            0          +140                 0    140
    All                745        +12          +245              -190    812

    """
  expect_comparison(thousands_2023, thousands_2024, "--rounding 1", expected)
}

test "if rounding is all that changed, the report says so" with scenarios {
  expected = """
    Yearly payments as of 2024, against the edition of 2023
    Accident year\\Age    1    2    3   4
    2021               100   52~  23~  5+
    2022               109~  51~  30+
    2023               120   75+
    2024               130+
    * changed   ~ changed by 2 or less   + new   ? no earlier figure for the same years

    No earlier payment changed by more than 2.

    Total paid
    Accident year  Earlier  Rewritten  New payments  Later
    2021               175          0            +5    180
    2022               160          0           +30    190
    2023               120          0           +75    195
    2024                            0          +130    130
    All                455          0          +240    695

    """
  expect_comparison(paid_2023, nudged_2024, "--rounding 2.00 --show yearly", expected)
}

test "small changes that pile up mark a running total *, though none is listed" with scenarios {
  later = "Incremental\nAY,1,2,3\n2021,100.50,50.50,25\n2022,110,50,\n2023,120,,\n"
  expected = """
    Running totals as of 2023, against the edition of 2023
    Accident year\\Age       1     2     3
    2021               100.50~  151*  176*
    2022                  110   160
    2023                  120
    * changed   ~ changed by 0.50 or less   + new   ? no earlier figure for the same years

    No earlier payment changed by more than 0.50.

    Total paid
    Accident year  Earlier  Rewritten  New payments  Rounding  Later
    2021               175          0             0        +1    176
    2022               160          0             0         0    160
    2023               120          0             0         0    120
    All                455          0             0        +1    456

    """
  expect_comparison(paid_2023, later, "--rounding 0.5 --show running", expected)
}

test "rounding that doesn't cancel has its own column, so each row adds up" with scenarios {
  later = "Incremental\nAY,1,2,3\n2021,101,60,25\n2022,109,50,\n2023,120,,\n"
  expected = """
    Earlier payments that differ
    Accident year  Paid in  Earlier  Later  Change     Status
    2021              2022       50     60     +10  rewritten

    Total paid
    Accident year  Earlier  Rewritten  New payments  Rounding  Later
    2021               175        +10             0        +1    186
    2022               160          0             0        -1    159
    2023               120          0             0         0    120
    All                455        +10             0         0    465

    """
  with_tool(() => {
    expect run_command("compare 2023 - --rounding 1", input: later).stdout.cut_text("\n\n").1
      == expected
  })
}

test "one accident year may have both a difference of rounding and a rewritten payment"
    with scenarios {
  earlier = "Incremental paid\nAY,1,2\n2022,100,50\n2023,120,\n"
  later = "Incremental paid\nAY,1,2,3\n2022,101,60,20\n2023,120,70,\n2024,130,,\n"
  expected = """
    Yearly payments as of 2024, against the edition of 2023
    Accident year\\Age    1    2    3
    2022               101~  60*  20+
    2023               120   70+
    2024               130+
    * changed   ~ changed by 1 or less   + new   ? no earlier figure for the same years

    Earlier payments that differ
    Accident year  Paid in  Earlier  Later  Change     Status
    2022              2023       50     60     +10  rewritten

    Total paid
    Accident year  Earlier  Rewritten  New payments  Rounding  Later
    2022               150        +10           +20        +1    181
    2023               120          0           +70         0    190
    2024                            0          +130         0    130
    All                270        +10          +220        +1    501

    """
  expect_comparison(earlier, later, "--rounding 1", expected)
}
