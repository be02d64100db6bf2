// Amounts of money, as analysts write them.
import big

// A number of hundredths. It has no fixed size, so no sum or difference is rounded or overflows.
pub type Amount = big.Integer

pub fn zero() -> Amount { big.Integer.from_int(0) }

// Reads 1234, 1,234.50, -12 or (12). Three decimal places are refused, since 1.234 may be a
// thousand and more.
pub fn parse(text: Str) -> Amount? {
  if text.strip_prefix("(") is some(rest) {
    return (try parse_unsigned(try rest.strip_suffix(")"))).neg()
  }

  if (text.strip_prefix("-") else text.strip_prefix("−")) is some(rest) {
    return (try parse_unsigned(rest)).neg()
  }

  parse_unsigned(text)
}

fn parse_unsigned(text: Str) -> Amount? {
  (whole, after_point) = text.cut('.')
  fraction = after_point else "0"
  if not is_whole_number(whole) or not is_digits(fraction) or fraction.size > 2 { return none }

  digits = whole.replace(",", "") + fraction.pad_end(2, '0')
  big.Integer.parse_decimal(digits, max_digits: digits.size)
}

// Commas have to mark thousands, so that a decimal comma, as in 1,5 or 0,125, is never dropped.
fn is_whole_number(text: Str) -> Bool {
  (first, some(rest)) = text.cut(',') else return is_digits(text)
  is_digits(first)
    and first.size <= 3
    and not first.starts_with("0")
    and rest.split(',').all(group => group.size == 3 and is_digits(group))
}

fn is_digits(text: Str) -> Bool {
  not text.is_empty() and text.bytes.all(byte => byte.is_digit())
}

// A whole amount is written with no decimal places, and any other with two.
pub fn format(amount: Amount) -> Text {
  digits = amount.abs().decimal().pad_start(3, '0')
  point = digits.size - 2
  sign = if amount.negative { "-" } else { "" }
  "{sign}{digits[..point]}.{digits[point..]}".trim_suffix(".00")
}
