expect parse(each("12.5%", "12 1/2 %", " 12½% ")) is some(share) and share.equals(Fraction(1, 8))
expect parse(each("0%", "99.99%")) is not none
expect parse(each("5", "%", "-5%", "100%", "5%%")) is none

expect percent(Fraction(1, 8)) == "12.5%"
expect percent(Fraction(2, 7)) == "about 28.6%"

expect allows(Fraction(1, 10), Fraction(each(900, 1000, 1100)), Fraction(1000))
expect not allows(Fraction(1, 10), Fraction(each(0, 899, 1101)), Fraction(1000))
expect allows(Fraction(0), Fraction(2, 6), Fraction(1, 3))
