// What a cook takes the printed text to mean. Only claims use this. It shares nothing with the code
// that writes the text, so that one slip can't change both.
part reading_lemmas

import big { Nat }
import ./fraction { Fraction }
import ./kitchen { Scale, Scoop }

pub spec data Ratio { top: Int, bottom: Int }

pub spec fn Ratio.is_exactly(self, number: Fraction) -> Bool {
  @bottom > 0 and @top * number.bottom() == number.top() * @bottom
}

pub spec fn Ratio.plus(self, other: Ratio) -> Ratio {
  Ratio { top: @top * other.bottom + other.top * @bottom, bottom: @bottom * other.bottom }
}

// Reads "12".
pub spec fn whole_in(text: [u8]) -> Int? {
  if text.size > 0 and every c in text { '0' <= c <= '9' } {
    value_of_digits(text, 10)
  } else {
    none
  }
}

// Reads "2", "3/4" or "1 1/2".
pub spec fn number_in(text: [u8]) -> Ratio? {
  (before, some(below)) = text.cut('/') else return Ratio { top: try whole_in(text), bottom: 1 }
  bottom = try whole_in(below)
  (whole, some(above)) = before.cut(' ') else return Ratio { top: try whole_in(before), bottom }
  Ratio { top: (try whole_in(whole)) * bottom + (try whole_in(above)), bottom }
}

pub spec fn says_number(text: [u8], number: Fraction) -> Bool {
  number_in(text) is some(read) and read.is_exactly(number)
}

// Reads "200" or "26.5".
pub spec fn decimal_in(text: [u8]) -> Ratio? {
  (whole, some(places)) = text.cut('.') else return Ratio { top: try whole_in(text), bottom: 1 }
  with_places(try whole_in(whole), places)
}

pub spec fn with_places(whole: Int, places: [u8]) -> Ratio? {
  last = places.last() else return Ratio { top: whole, bottom: 1 }
  if last < '0' or last > '9' { return none }
  before = try with_places(whole, places[..places.size - 1])
  Ratio { top: before.top * 10 + (Int(last) - '0'), bottom: before.bottom * 10 }
}

pub spec fn says_decimal(text: [u8], number: Fraction) -> Bool {
  decimal_in(text) is some(read) and read.is_exactly(number)
}

// Says that no number of tenths is nearer to the number, and that a tie went to the larger.
pub spec fn is_nearest(tenths: Int, number: Fraction) -> Bool {
  (2 * tenths - 1) * number.bottom() <= 20 * number.top() < (2 * tenths + 1) * number.bottom()
}

spec fn says_nearest(text: [u8], number: Fraction) -> Bool {
  decimal_in(text) is some(read) and read.bottom > 0 and any tenths: Nat {
    read.top * 10 == tenths.value() * read.bottom and is_nearest(tenths.value(), number)
  }
}

// Says that a text such as "about 3.3" or "under 0.1" is the number, rounded to one place. With
// neither word, it has to be exact too.
pub spec fn says_rounded(text: [u8], number: Fraction) -> Bool {
  if text == "under 0.1" { return is_nearest(0, number) }
  if text.strip_prefix("about ") is some(digits) {
    says_nearest(digits, number) and not is_nearest(0, number)
  } else {
    says_nearest(text, number) and says_decimal(text, number)
  }
}

// Reads "8 servings", as the text of its figure.
pub spec fn figure_in(text: [u8]) -> [u8]? {
  text.strip_suffix(" servings") else text.strip_suffix(" serving")
}

pub spec fn says_servings(text: [u8], servings: Fraction) -> Bool {
  figure_in(text) is some(figure) and says_number(figure, servings)
}

pub spec fn says_rounded_servings(text: [u8], servings: Fraction) -> Bool {
  figure_in(text) is some(figure) and says_rounded(figure, servings)
}

pub spec fn millilitres_in(unit: [u8]) -> Int? {
  if unit == "cup" or unit == "cups" { return 240 }
  if unit == "tbsp" { return 15 }
  if unit == "tsp" { return 5 }
  if unit == "l" { return 1000 }
  if unit == "ml" { 1 } else { none }
}

// Reads "1 1/2 cups", as a number and the millilitres in its unit.
pub spec fn measure_in(text: [u8]) -> (Ratio, Int)? {
  space = try text.find_last(' ')
  (try number_in(text[..space]), try millilitres_in(text[space + 1..]))
}

pub spec fn says_measure(text: [u8], count: Fraction, millilitres: Int) -> Bool {
  measure_in(text) is some((read, size)) and read.is_exactly(count) and size == millilitres
}

// Reads each of the terms as a measure, and adds up their millilitres.
pub spec fn total_in(terms: [[u8]]) -> Ratio? {
  last = terms.last() else return Ratio { top: 0, bottom: 1 }
  (count, millilitres) = try measure_in(last)
  (try total_in(terms[..terms.size - 1])).plus(Ratio { ..count, top: count.top * millilitres })
}

// Says that a text such as "1 cup + 1/2 tsp" comes to exactly this many millilitres.
pub spec fn says_volume(text: [u8], volume: Fraction) -> Bool {
  total_in(text.text_parts(" + ")) is some(read) and read.is_exactly(volume)
}

// Says that a text such as "2 × 1/2 cup" has this measure filled this many times.
pub spec fn says_scoop(text: [u8], scoop: Scoop) -> Bool {
  (times, some(rest)) = text.cut(' ') else return false
  label = rest.strip_prefix("× ") else return false
  whole_in(times) == some(scoop.times.value())
    and says_measure(label, scoop.measure.count, scoop.measure.unit.size)
}

// Says that a text such as "2 × 1/2 cup, 1 × 1 tsp" lists these scoops, and nothing else.
pub spec fn says_scoops(text: [u8], scoops: [Scoop]) -> Bool {
  terms = text.text_parts(", ")
  terms.size == scoops.size and every at, scoop in scoops { says_scoop(terms[at], scoop) }
}

pub spec fn milligrams_in(unit: [u8]) -> Int? {
  if unit == "g" { return 1000 }
  if unit == "oz" { 28_350 } else { none }
}

// Reads "26.5 oz", as a number and the milligrams in its unit.
pub spec fn weight_in(text: [u8]) -> (Ratio, Int)? {
  space = try text.find_last(' ')
  (try decimal_in(text[..space]), try milligrams_in(text[space + 1..]))
}

// Says that a text such as "26.5 oz" comes to exactly this many milligrams.
pub spec fn says_weight(text: [u8], weight: Fraction) -> Bool {
  weight_in(text) is some((count, milligrams))
    and Ratio { ..count, top: count.top * milligrams }.is_exactly(weight)
}

// Says that the text is in the scale's own unit, and is exactly this many of its steps.
pub spec fn says_steps(text: [u8], scale: Scale, steps: Int) -> Bool {
  weight_in(text) is some((count, milligrams))
    and milligrams == scale.unit.size
    and count.bottom > 0
    and count.top * scale.step.bottom() == steps * scale.step.top() * count.bottom
}

// Says that the text's last line is this note.
pub spec fn ends_with_note(text: [u8], note: [u8]) -> Bool {
  opaque
  text.ends_with("\n- " + note + "\n")
}
