import ./edition { Choices }
import ./helpers/reading { read }

// The lines below the title, with a slash between them.
fn as_yearly(text: Str) -> Text {
  source = edition.parse(text, Choices {}).triangle
  table(source, :yearly, is_csv: true).lines()[1..].join("/")
}

test "calendar years are drawn as ages" {
  expect as_yearly(",2021,2022\n2021,5,\n2022,7,6") == `Accident year\Age,1,2/2021,5,2/2022,6,`
}

test "lumps are kept" {
  expect as_yearly(",0,1-2,3+\n2019,1,2,4\n2020,1,3\n2021,1,4\n2022,1")
    == `Accident year\Age,1,2-3,4+/2019,1,1,2/2020,1,2,/2021,1,3,/2022,1,,`
  expect as_yearly(",<=2021,2022\n2020,4,9\n2021,5,7\n2022,,6")
    == `Accident year\Calendar year,2021 & prior,2022/2020,4,5/2021,5,2/2022,,6`
}

test "a Prior row keeps calendar years, and the first has & prior only above a lump" {
  expect as_yearly(",2021,2022\nPrior,3,4\n2021,5,7")
    == `Accident year\Calendar year,2021 & prior,2022/2020 & prior,3,1/2021,5,2`
  expect as_yearly(",<=2021,2022\nPrior,0,4\n2021,5,7")
    == `Accident year\Calendar year,2021,2022/2020 & prior,000,4/2021,5,2`
  expect as_yearly(",2021,2022\nPrior,0,4\n2020,5,7")
    == `Accident year\Calendar year,2021 & prior,2022/2019 & prior,000,4/2020,5,2`
}

test "what convert writes is read with no question, even after the year 9999" {
  source = read("AY,1,2\n{each(2023, 9999)},5,{each(1, 15)}", Choices { amounts: :running })
  for kind in Basis.all {
    expect read(table(source.triangle, kind, each(false, true))).basis == kind
  }
}
