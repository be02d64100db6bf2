// What inspect says about a table.
import server/scenarios { CommandResult, run_command }
import ./helpers/command { expect_output, with_tool }
import ./helpers/samples { lumped_2024 }

test "inspect says how a table is read" with scenarios {
  expected = """
    Layout:          transposed-left (accident years across, ages down)
    Amounts:         yearly payments
    Accident years:  2021-2024
    As of:           2024
    Lumped:          nothing
    Figures:         10

    """
  with_tool(() => {
    expect run_command("inspect 2024") == CommandResult { stdout: expected }
    expect run_command("inspect -", input: lumped_2024).stdout.contains(" ages 2+\n")
    expect run_command("inspect -", input: ",<=2021,2022\n2020,4,9\n2021,5,7\n2022,,6").stdout
      .contains(" calendar years 2021 & prior\n")
  })
}

test "inspect shows a restart and a lump of calendar years together" with scenarios {
  table = """
    Cumulative paid as at 31 December 2023
    Year;2021;2022;2023
    Prior;000;300;420
    2020;800;950;1,000
    2021;500;900;1,100
    2022;XXX;550;1,000
    2023;XXX;XXX;600
    """
  expected = """
    Layout:          right (accident years down, calendar years across)
    Amounts:         running totals
    Accident years:  2019 & prior, 2020-2023
    Restart:         2019 & prior restarts from 000 at the end of 2021
    As of:           2023
    Lumped:          calendar years 2021 & prior
    Figures:         11

    """
  expect_output(table, "inspect -", expected)
}
