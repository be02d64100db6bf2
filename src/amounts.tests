fn reformatted(text: Str) -> Text? { format(try parse(text)) }

test "reads the ways that an amount is written" {
  expect reformatted("0") == "0"
  expect reformatted("-0") == "0"
  expect reformatted("1,234,500") == "1234500"
  expect reformatted("12.5") == "12.50"
  expect reformatted("100.00") == "100"
  expect reformatted("-0.05") == "-0.05"
  expect reformatted("−7") == "-7"
  expect reformatted("(1,200)") == "-1200"
}

test "refuses what it could misread" {
  expect parse(
    each(
      "",
      "-",
      "1.234",
      "1,5",
      "0,125",
      "1234,567",
      "1,",
      "1.",
      "1e3",
      "(5",
      "(-5)",
      "--5",
      "5+",
      "+5",
      "1 234",
      "1.234,50",
    )
  ) is none
}

test "an amount is exact at any size" {
  huge = "9007199254740993".repeat(5)
  expect reformatted(huge) == huge
}

test "what's written reads back the same" (amount: Amount) {
  expect parse(format(amount)) == amount
}
