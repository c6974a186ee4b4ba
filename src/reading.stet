// What a cook takes the printed text to mean. Only claims use this. It shares nothing with the code
// that writes the text, so that one slip can't change both.
import ./fraction { Fraction }

pub spec data Ratio { top: Int, bottom: Int }

pub spec fn Ratio.is_exactly(self, number: Fraction) -> Bool {
  @bottom > 0 and @top * number.bottom() == number.top() * @bottom
}

// Reads "12".
pub spec fn whole_in(text: [u8]) -> Int? {
  if text.size > 0 and every c in text { '0' <= c <= '9' } {
    value_of_digits(text, 10)
  } else {
    none
  }
}

// Reads "2", "3/4" or "1 1/2".
pub spec fn number_in(text: [u8]) -> Ratio? {
  (before, some(below)) = text.cut('/') else return Ratio { top: try whole_in(text), bottom: 1 }
  bottom = try whole_in(below)
  (whole, some(above)) = before.cut(' ') else return Ratio { top: try whole_in(before), bottom }
  Ratio { top: (try whole_in(whole)) * bottom + (try whole_in(above)), bottom }
}

pub spec fn says_number(text: [u8], number: Fraction) -> Bool {
  number_in(text) is some(read) and read.is_exactly(number)
}

pub proof fn digits_read_back(whole: Int, top: Int, bottom: Int) {
  require whole >= 0, top >= 0, bottom >= 0
  claim whole_in(decimal(whole)) == some(whole)
  claim number_in(decimal(whole)) == some(Ratio { top: whole, bottom: 1 })
  claim number_in(decimal(top) + "/" + decimal(bottom)) == some(Ratio { top, bottom })
  claim number_in(decimal(whole) + " " + decimal(top) + "/" + decimal(bottom))
    == some(Ratio { top: whole * bottom + top, bottom })

  decimal_back(whole)
  decimal_back(top)
  decimal_back(bottom)
  cut_join(decimal(top), '/', decimal(bottom))
  cut_join(decimal(whole), ' ', decimal(top))
  cut_join(decimal(whole) + " " + decimal(top), '/', decimal(bottom))
}
