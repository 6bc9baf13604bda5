test "numbers are read exactly" {
  expect parse("79000") == 79_000_000
  expect parse("-0.125") == -125
  expect parse("100000000") == max_amount
}

test "a number is never rounded or clamped on the way in" {
  for word in ["", "-", "kg", "1.0001", "1,000", "NaN", "100000000.001", "99999999999999999999"] {
    expect parse(word) is none
  }
}

test "a part of a thousandth is refused, even if an exponent hides it" {
  expect parse("1.500") == 1500 and parse("1.125e3") == 1_125_000
  for word in ["1.0005", "1.23456e1", "1.234567e2", "1e-4"] { expect parse(word) is none }
}

test "a whole number of thousandths is read, even if it's written with more places" {
  expect parse("1.2345e3") == 1_234_500 and parse("1.5000") == 1500 and parse("15000e-4") == 1500
  expect parse("1.5e0003") == 1_500_000

  expect parse("1.23456e2") == 123_456 and parse("123.456") == 123_456
}

test "only zero is in range with a huge exponent" {
  exponent = each("99999999999999999999", "-99999999999999999999", "18446744073709551616")
  expect parse("0.0e{exponent}") == 0 and parse("1e{exponent}") is none
}

type Thousandths = Decimal(3)

fn read_by_library(word: Str) -> Amount? { Amount.of((try Thousandths.read(word)).units) }

test "every short word is read as the standard library reads it" {
  var words: List<Text> = [""]
  for _ in 0..5 {
    words = words.flat_map(start => "015.eE+-_".char_list().map(char => "{start}{char}"))
    for word in words { expect parse(word) == read_by_library(word) }
  }
}

// Some runs of zeros are longer than an Int, and some need an exponent of four digits.
type Zeros = Int where 0 <= it <= 1200

data Spelling {
  leading: Zeros,
  trailing: Zeros,
  places: Zeros,
  in_exponent: Zeros,
  is_spreadsheet: Bool,
}

// Writes `units` times 10 to the `power`.
fn Spelling.of(self, units: Int, power: Int) -> Text {
  padded = "{"0".repeat(@leading)}{units.abs()}{"0".repeat(@trailing)}".pad_start(@places, '0')
  point = padded.size - @places
  exponent = power - @trailing + @places
  (plus, letter) = if @is_spreadsheet { ("+", "E") } else { ("", "e") }

  var word = "{if units < 0 { "-" } else { plus }}{padded[..point]}"
  if @places > 0 or @is_spreadsheet { word.add(".{padded[point..]}") }
  if exponent != 0 or @is_spreadsheet {
    word.add("{letter}{if exponent < 0 { "-" } else { plus }}")
    word.add("{"0".repeat(@in_exponent)}{exponent.abs()}")
  }

  word
}

test "every amount is read exactly, however it's spelled" (amount: Amount, spelling: Spelling) {
  expect parse(spelling.of(amount, -3)) == amount
}

type Digit = Int where 1 <= it <= 9

test "no spelling gets a number rounded, or lets one in that's out of range" (
  amount: Amount,
  last: Digit,
  further: Zeros,
  spelling: Spelling,
) {
  ends_in_digit = amount * 10 + last
  expect parse(spelling.of(ends_in_digit, -4 - further)) is none
  expect parse(spelling.of(ends_in_digit, 9 + further)) is none
  expect parse(spelling.of(max_amount + amount.abs() + 1, -3)) is none
  expect parse(spelling.of(-max_amount - amount.abs() - 1, -3)) is none
}

test "what's printed reads back the same" (amount: Amount) {
  expect parse(short(amount)) == amount and parse(fixed(amount)) == amount
}

expect short(79_000_000) == "79000" and short(-500) == "-0.5" and fixed(0) == "0.000"

test "a number is printed as the standard library prints it" (amount: Int) {
  expect fixed(amount) == Thousandths.units(amount).text()
}

expect fixed(-(1 << 100)) == "-1267650600228229401496703205.376"
