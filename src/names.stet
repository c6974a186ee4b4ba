// What an ingredient may be called. A name is printed as it was written, whatever the batch's size,
// so it can't hold a number that might be an amount.
import unicode
import ./fraction { Fraction }
import ./mistakes { Mistake }
import ./numerals
import ./units { Unit }

pub type Name = Text where not has_amount(it)

// Reads the words that follow a line's amounts.
pub fn parse(words: [Text]) -> Name {
  if has_cups_or_spoons(words) { fail Mistake.amount_in_name }

  name = copy words.join(" ").trim_suffix(",").trim()
  if name.is_empty() { fail Mistake.no_name }
  Name.of(name) else fail Mistake.amount_in_name
}

const punctuation = ascii_set("(),;+")

// A cup or a spoon that comes first, or after a number, is an amount even where a Name could hold
// it, as in "2 whole cups oil". The other units are also ordinary words, as in "2 whole L eggs".
fn has_cups_or_spoons(words: [Text]) -> Bool {
  for at, word in words {
    if is_cup_or_spoon(word.trim_chars(punctuation))
        and (at == 0 or numerals.parse(words[at - 1].trim_chars(punctuation)) is not none) {
      return true
    }
  }

  false
}

fn is_cup_or_spoon(word: Str) -> Bool { Unit.parse(word) is some(unit) and unit.is_cup_or_spoon }

// Any number counts as an amount, unless it's written as in "2% milk", "14-oz can" or "V8 juice".
fn has_amount(text: Str) -> Bool {
  var rest = text
  loop {
    (before, from_number) = unicode.split_prefix_where(rest, c => not numerals.is_numeral(c))
    if from_number.is_empty() { return false }

    rest = skip_number(from_number)
    if not (rest.starts_with("%") or starts_with_size(rest) or ends_with_letter(before)) {
      return true
    }
  }
}

fn starts_with_size(text: Str) -> Bool {
  text.chars.first() is some('-' | '\u{2010}' | '\u{2011}')
    and text.chars.get(1) is some(c)
    and unicode.is_letter(c)
}

fn ends_with_letter(text: Str) -> Bool { text.chars.last() is some(c) and unicode.is_letter(c) }

// Returns what follows the number that `text` starts with, such as 2, 1.5, 3/4, 1 1/2 or 1½.
fn skip_number(text: Str) -> Str {
  if split_fraction(text) is some((_, after)) { return after }

  rest = skip_digits(text) else panic("the text starts with a number")
  if rest.strip_prefix(".") is some(places) { return skip_digits(places) else rest }

  // Only a fraction below 1 belongs to the digits before it, so "2 80/20-blend" has two numbers.
  (part, after) = split_fraction(rest.trim_prefix(" ")) else return rest
  if numerals.parse(part) is some(value) and not value.is_below(Fraction(1)) { rest } else { after }
}

// Splits off a fraction such as 3/4 or ¾, if `text` starts with one.
fn split_fraction(text: Str) -> (Str, Str)? {
  first = try text.chars.first()
  if numerals.is_glyph(first) {
    return (text[..first.utf8_size()], text[first.utf8_size()..])
  }

  from_slash = try skip_digits(text)
  after =
    try skip_digits(try (from_slash.strip_prefix("/") else from_slash.strip_prefix("\u{2044}")))
  (text[..text.size - after.size], after)
}

fn skip_digits(text: Str) -> Str? {
  (digits, rest) = unicode.split_prefix_where(text, c => numerals.is_digit(c))
  if digits.is_empty() { none } else { rest }
}
