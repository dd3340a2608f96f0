import ./helpers { number }

expect "{number("-1.250")}" == "-1.25"
expect "{number("+.5")}" == "0.5"
expect "{number("100.")}" == "100"
expect "{number("-0")}" == "0"
expect "{number("6.674e-11")}" == "0.00000000006674"
expect "{number("2E+30")}" == "2000000000000000000000000000000"

test "a number keeps more digits than a float would" {
  text = "0.1234567890123456789012345678901234567891"
  expect "{number(text)}" == text
}

test "what isn't a number is refused" {
  text = each("", ".", "-", ".-5", "1.2.3", "e5", "1e", "1e1.5", "1e2E3", " 1", "1,5", "nan", "inf")
  expect Fraction.parse(text) is none
}

test "an exponent can't ask for endless digits" {
  expect "{number("1e5000")}".size == 5001
  expect Fraction.parse(each("1e5001", "1e-5001", "1e-9223372036854775808")) is none
}

test "what's written reads back as the same value" (digits: Int, exponent: i8) {
  first = number("{digits}e{exponent}")
  second = number("{first}")
  expect first.numerator.mul(second.denominator) == second.numerator.mul(first.denominator)
}

expect number("2").over(number("3")).to_decimal(4) == "0.6667"
expect number("-0.004").to_decimal(2) == "0"
expect number("19.5").to_decimal(0) == "20"
expect number("0.25").plus(number("-1.5")).to_decimal(3) == "-1.25"
expect number("0.3").times(number("-0.5")).shifted(4).to_decimal(3) == "-2.4"

test "a power of ten is its own ceiling, and a ceiling is never below 10^0" {
  (text, exponent) = each(("1e-9", 0), ("1.00", 0), ("1.01", 1), ("1000", 3), ("1000.1", 4))
  expect number(text).ceil_log10() == exponent
}

expect number("1").to_scientific() == "1.0e0"
expect number("1234").to_scientific() == "1.2e3"
expect number("0.0994").to_scientific() == "9.9e-2"
expect number("0.0996").to_scientific() == "1.0e-1"
expect number("1").over(number("9.99e400")).to_scientific() == "1.0e-401"
