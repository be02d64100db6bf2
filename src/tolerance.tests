import big

fn reformatted(text: Str) -> Text? { "{try Tolerance.read(text)}" }

test "a tolerance is digits, and is written as other amounts are" {
  expect reformatted("2") == "2"
  expect reformatted("2.00") == "2"
  expect reformatted("0.5") == "0.50"
  expect reformatted("007.25") == "7.25"

  huge = "9007199254740993".repeat(5)
  expect reformatted(huge) == huge
}

test "every way to write 0 is exact" {
  expect Tolerance.read(each("0", "000", "0.0", "0.00")) == exact()
}

test "a tolerance has no sign, comma or third decimal place" {
  signed = ["-1", "-0", "−1", "+1", "(1)"]
  expect Tolerance.read(each(signed)) is none
  expect Tolerance.read(each("1,000", "1,5", "0.005", "1.000")) is none
  expect Tolerance.read(each("", ".", ".5", "5.", "1.2.3", " 1", "1e3", "1_000", "٢")) is none
}

test "a tolerance covers its very limit, up or down, and not a hundredth more" (
  was: Amount,
  hundredths: u32,
) {
  tolerance = Tolerance { limit: big.Integer.from_int(hundredths) }
  direction = each(1, -1)
  expect tolerance.covers(was, was.add_int(direction * Int(hundredths)))
  expect not tolerance.covers(was, was.add_int(direction * (Int(hundredths) + 1)))
}
