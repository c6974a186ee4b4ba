fn reads_as(text: Str, expected: Fraction) -> Bool {
  parse(text) is some(number) and number.equals(expected)
}

expect reads_as("12", Fraction(12))
expect reads_as(each("1.5", "1.50", "3/2", "1 1/2", " 1  2/4 ", "1½", "1 ½"), Fraction(3, 2))
expect reads_as(each(".25", "0.25", "¼"), Fraction(1, 4))

expect parse(each("", ".", "1.", "1.2.3", "-1", "+1", "1e3", "1,5", "two")) is none
expect parse(each("1/0", "/2", "1/", "1/2/3", "1 2", "1 3/2", "1.5 1/2", "½2", "½½")) is none

expect mixed(Fraction(0)) == "0"
expect mixed(Fraction(6, 3)) == "2"
expect mixed(Fraction(14, 18)) == "7/9"
expect mixed(Fraction(7, 3)) == "2 1/3"

test "a number that's written reads back the same" (number: Fraction) {
  expect reads_as(mixed(number), number)
}

expect rounded(Fraction(0)) == "0"
expect rounded(Fraction(25, 2)) == "12.5"
expect rounded(Fraction(20, 3)) == "about 6.7"
expect rounded(Fraction(999, 100)) == "about 10"
expect rounded(Fraction(1, 1000)) == "under 0.1"

fn rewritten(text: Str) -> Text? { exact_decimal(try parse_terminating(text)) }

expect rewritten(each("200", "200.00", "0200")) == "200"
expect rewritten(each("0.05", ".050")) == "0.05"
expect rewritten(each("1/2", "½", "1 1/2", "1 0", "1.", "")) is none

test "a decimal reads back the same, and has no trailing zeros" (digits: Nat, places: u8) {
  number = Fraction { numerator: digits, denominator: Nat.from_u64(10).pow(places) }
  text = exact_decimal(number)
  expect reads_as(text, number) and not (text.has('.') and text.ends_with("0"))
}
