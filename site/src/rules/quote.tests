test "up to six figures are quoted just as they were typed" {
  typed = each("0", "0.1", "0.0920", "0.0000978", "0.0978123", "97.8", "100", "1000.00")
  expect quote_number(typed) == typed
}

test "a number that's typed with a sign, spare zeros or an exponent is quoted plainly" {
  expect quote_number("+.0978") == "0.0978" and quote_number("007.") == "7"
  expect quote_number("9.780E-5") == "0.00009780" and quote_number("1.e+3") == "1000"
  expect quote_number("-0.0") == "0" and quote_number("0e99999999999999999999") == "0"
}

test "a quote of over six figures is rounded just once, with a half going up" {
  expect quote_number("0.09781235") == "0.0978124"
  expect quote_number("0.09781234999999999999999999") == "0.0978123"
  expect quote_number("0.09999995") == "0.100000" and quote_number("999.9999") == "1000.00"
}

// Each of these is accepted as an answer, since it rounds to zero.
test "a tiny number keeps its sign and its figures" {
  expect quote_number("-0.000001") == "−0.000001" and quote_number("1e-9") == "0.000000001"
  expect quote_number("0.000000000978") == "9.78 × 10⁻¹⁰"
  expect quote_number("12345678e-400") == "1.23457 × 10⁻³⁹³"
  expect quote_number("0.5e-9223372036854775808") == "0.5 × 10⁻⁹²²³³⁷²⁰³⁶⁸⁵⁴⁷⁷⁵⁸⁰⁸"
}

test "any number is quoted to within half of its sixth figure" (digits: u32, point: u8, power: i8) {
  text = digits.zero_pad(12)
  typed = "{text[..point % 13]}.{text[point % 13..]}e{power}"
  var quoted = quote_number(typed).replace(" × 10⁻", "e-")
  for digit, small in raised_digits { quoted = quoted.replace(small, "{digit}") }

  place = 10.pow(max("{digits}".size - 6, 0))
  nearest = (Int(digits) + place / 2) / place * place
  expect quoted.to_float() == F64.from_decimal(nearest, Int(power) + point % 13 - 12)
}
