test "numbers are read exactly" {
  expect parse("79000") == 79_000_000
  expect parse("-0.125") == -125
  expect parse("100000000") == max_amount
}

test "a number is never rounded or clamped on the way in" {
  for word in ["", "-", "kg", "1.0001", "1,000", "NaN", "100000000.001", "99999999999999999999"] {
    expect parse(word) is none
  }
}

test "a fourth decimal place is refused, even if it's a zero or an exponent hides it" {
  expect parse("1.500") == 1500 and parse("1.125e3") == 1_125_000
  expect parse("1.5000") is none and parse("1e-4") is none
}

test "a whole number of thousandths is read, even if it's written with more places" {
  expect parse("1.2345e3") == 1_234_500 and parse("1.5000") == 1500 and parse("15000e-4") == 1500
}

test "what's printed reads back the same" (amount: Amount) {
  expect parse(short(amount)) == amount and parse(fixed(amount)) == amount
}

expect short(79_000_000) == "79000" and short(-500) == "-0.5" and fixed(0) == "0.000"
