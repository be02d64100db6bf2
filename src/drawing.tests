// What convert writes, and that it reads back the same.
import server/scenarios
import ./edition { Choices }
import ./helpers/command { expect_output }
import ./helpers/reading { read }
import ./helpers/samples { paid_2023 }
import ./models/books { Book, Style }

// The lines below the title, with a slash between them.
fn as_yearly(text: Str) -> Text {
  source = read(text).triangle
  table(source, :yearly, is_csv: true).lines()[1..].join("/")
}

test "calendar years are drawn as ages" {
  expect as_yearly(",2021,2022\n2021,5,\n2022,7,6") == `Accident year\Age,1,2/2021,5,2/2022,6,`
}

test "lumps are kept" {
  expect as_yearly(",0,1-2,3+\n2019,1,2,4\n2020,1,3\n2021,1,4\n2022,1")
    == `Accident year\Age,1,2-3,4+/2019,1,1,2/2020,1,2,/2021,1,3,/2022,1,,`
  expect as_yearly(",<=2021,2022\n2020,4,9\n2021,5,7\n2022,,6")
    == `Accident year\Calendar year,2021 & prior,2022/2020,4,5/2021,5,2/2022,,6`
}

test "a Prior row keeps calendar years, and the first has & prior only above a lump" {
  expect as_yearly(",2021,2022\nPrior,3,4\n2021,5,7")
    == `Accident year\Calendar year,2021 & prior,2022/2020 & prior,3,1/2021,5,2`
  expect as_yearly(",<=2021,2022\nPrior,0,4\n2021,5,7")
    == `Accident year\Calendar year,2021,2022/2020 & prior,000,4/2021,5,2`
  expect as_yearly(",2021,2022\nPrior,0,4\n2020,5,7")
    == `Accident year\Calendar year,2021 & prior,2022/2019 & prior,000,4/2020,5,2`
}

test "what convert writes is read with no question, even after the year 9999" {
  source = read("AY,1,2\n{each(2023, 9999)},5,{each(1, 15)}", Choices { amounts: :running })
  for kind in Basis.all {
    expect read(table(source.triangle, kind, each(false, true))).basis == kind
  }
}

test "convert writes a triangle that converts back" with scenarios {
  yearly = """
    # Yearly payments as of 2023
    Accident year\\Age    1   2   3
    2021               100  50  25
    2022               110  50
    2023               120

    """
  running = """
    # Running totals as of 2023
    Accident year\\Age,1,2,3
    2021,100,150,175
    2022,110,160,
    2023,120,,

    """
  expect_output(paid_2023, "convert - --to yearly", yearly)
  expect_output(yearly, "convert - --to running --csv", running)
}

test "convert reads a Markdown table of months, newest first, and keeps its cents" with scenarios {
  table = """
    Incremental paid
    | Accident year\\Development month | 12 | 24 | 36 |
    |-|-|-|-|
    | 2023 | 1,200.50 | | |
    | 2022 | 1,100 | 500 | |
    | 2021 | 1,000 | 450.25 | (50) |
    """
  expected = """
    # Running totals as of 2023
    Accident year\\Age        1        2        3
    2021                  1000  1450.25  1400.25
    2022                  1100     1600
    2023               1200.50

    """
  expect_output(table, "convert - --to running", expected)
}

test "a table survives being written one way and then the other" (
  book: Book,
  style: Style,
  via: Basis,
  is_csv: Bool,
) {
  if books.is_ambiguous(book, style) { return }

  original = read(books.written(book, style)).triangle
  converted = read(table(original, via, is_csv)).triangle
  restored =
    read(table(converted, if via == :yearly { :running } else { :yearly }, is_csv)).triangle
  expect restored.rows == original.rows
  expect restored.as_of == original.as_of
}
