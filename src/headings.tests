fn run(texts: Str) -> List<Heading> {
  texts.split(',').map(text => parse(text) else panic("the test's headings are valid"))
}

test "reads the ways that a heading is written" {
  expect parse("2021") == Heading { first: 2021, last: 2021 }
  expect parse(each("AY2021", "Accident year 2021"))
    == Heading { first: 2021, last: 2021, role: :accident }
  expect parse(each("Dev 3-5", "age 3 to 5", "Lag 3–5"))
    == Heading { first: 3, last: 5, role: :age }
  expect parse(each("5+", ">5", "5 and over")) == Heading { first: 5, last: none }
  expect parse(each("2019 & prior", "<=2019", "≤2019")) == Heading { first: none, last: 2019 }
  expect parse(each("24m", "24 months")) == Heading { first: 24, last: 24, is_in_months: true }
}

test "other text isn't a heading" {
  expect parse(each("", "Age", "Total", "Q1", "2021Q1", "-5", "5-3", "1 - 2", "12345", "1.5"))
    is none
}

test "ages are the same however they're counted" {
  expect to_columns(run(each("1,2-3,4+", "0,1-2,3+", "12,24-36,48+", "1,2-3,3+")))
    == Columns { axis: :age, ends: [1, 3], has_open_end: true }
}

test "old calendar years can be lumped" {
  expect to_columns(run("2019 & prior,2020-2021,2022"))
    == Columns { axis: :calendar, ends: [2019, 2021, 2022] }
}

test "columns that skip, repeat or split a year are refused" {
  expect to_columns(
    run(
      each(
        "1,2,4",
        "1,1",
        "2,3",
        "3,6,9",
        "1m,2m",
        "12,24-30",
        "1,2+,3",
        "2020,2022",
        "2020,2021+",
        "<=2,3",
      )
    )
  ) fails Unsuitable { .. }
}

test "accident years follow one another" {
  expect first_accident_year(run("2021,2022")) == 2021
  expect first_accident_year(run("2020 & prior,2021")) == 2020
  expect first_accident_year(run("1,2")) is none
  expect first_accident_year(
    run(
      each(
        "2021,2023",
        "2021,2021",
        "2019-2020,2021",
        "2019 & prior,2021",
        "2020,2021 & prior",
        "<=1,2",
        "12,24",
      )
    )
  ) fails Unsuitable { .. }
}

test "a role has to be on every heading" {
  expect shared_role(run("AY 1,AY 2")) == :accident
  expect shared_role(run("AY 1,2")) is none
}
