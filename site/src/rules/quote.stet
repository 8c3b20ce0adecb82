// Writes a number back to the student who typed it. This works on their digits, since a float would
// round a long number twice, lose a tiny one, and forget the zeros at the end.

const most_figures = 6
const smallest_plain_power = -9

const exponent_marks = ascii_set("eE")
const signs_and_zeros = ascii_set("+-0")

// Gives the value that was typed, rounded to six significant figures if it has more.
pub fn quote_number(typed: Str) -> Text {
  require typed.to_float() is not none

  (mantissa, after_mark) = typed.cut_in(exponent_marks)
  (whole, after_point) = mantissa.cut('.')
  (decimals, exponent) = (after_point else "", after_mark else "0")
  digits = Text((whole + decimals).trim_start_chars(signs_and_zeros))
  if digits.is_empty() { return "0" }

  // An exponent that's too long to do sums with is left as it was typed.
  shift = parse_exponent(exponent) else return quote_number(mantissa) + times_ten_to(exponent)

  (figures, power) = rounded(digits, digits.size - 1 - decimals.size + shift)
  sign = if typed.starts_with("-") { "−" } else { "" }
  sign + written_out(figures, power)
}

fn parse_exponent(text: Str) -> i32? { i32.of(try text.to_int()) }

// `power` is the power of ten of the first digit, which goes up if nines carry.
fn rounded(digits: Str, power: Int) -> (Text, Int) {
  if digits.size <= most_figures { return (digits, power) }
  leading = digits.first_bytes(most_figures + 1).to_int() else panic("these are all digits")
  figures = "{(leading + 5) / 10}"
  (figures.first_bytes(most_figures), power + figures.size - most_figures)
}

fn written_out(figures: Str, power: Int) -> Text {
  if power < smallest_plain_power { return with_point(figures, 1) + times_ten_to("{power}") }
  if power < 0 { return with_point("0".repeat(-power) + figures, 1) }
  with_point(figures.pad_end(power + 1, '0'), power + 1)
}

fn with_point(digits: Str, after: Int) -> Text {
  if digits.size == after { digits } else { "{digits[..after]}.{digits[after..]}" }
}

const raised_digits = ["⁰", "¹", "²", "³", "⁴", "⁵", "⁶", "⁷", "⁸", "⁹"]

fn times_ten_to(power: Str) -> Text {
  var raised = power.replace("-", "⁻")
  for digit, small in raised_digits { raised = raised.replace("{digit}", small) }
  " × 10{raised}"
}
