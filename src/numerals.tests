fn reads_as(text: Str, expected: Fraction) -> Bool {
  parse(text) is some(number) and number.equals(expected)
}

expect reads_as("12", Fraction(12))
expect reads_as(each("1.5", "1.50", "3/2", "1 1/2", " 1  2/4 ", "1½", "1 ½"), Fraction(3, 2))
expect reads_as(each(".25", "0.25", "¼"), Fraction(1, 4))

expect parse(each("", ".", "1.", "1.2.3", "-1", "+1", "1e3", "1,5", "two")) is none
expect parse(each("1/0", "/2", "1/", "1/2/3", "1 2", "1 3/2", "1.5 1/2", "½2", "½½")) is none

expect mixed(Fraction(0)) == "0"
expect mixed(Fraction(6, 3)) == "2"
expect mixed(Fraction(14, 18)) == "7/9"
expect mixed(Fraction(7, 3)) == "2 1/3"

test "a number that's written reads back the same" (number: Fraction) {
  expect reads_as(mixed(number), number)
}

expect rounded(Fraction(0)) == "0"
expect rounded(Fraction(25, 2)) == "12.5"
expect rounded(Fraction(20, 3)) == "about 6.7"
expect rounded(Fraction(999, 100)) == "about 10"
expect rounded(Fraction(1, 1000)) == "under 0.1"
