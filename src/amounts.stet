// Reads the amounts that an ingredient's line begins with.
import unicode
import ./fraction { Fraction, Positive }
import ./mistakes { Mistake }
import ./numerals
import ./pasted
import ./tolerance
import ./units { Kind, Unit }

// The amount counts items, millilitres or milligrams, by its kind. `unit` is the first that it was
// written in, and whole things have none.
pub data Quantity { kind: Kind, amount: Positive, unit: Unit? }
  where kind == (unit?.kind else :whole)

// A line gives one quantity, or else a weight and a volume in either order. So what won't
// divide can only be counted.
pub type Quantities = List<Quantity>
  where it.size == 1
    or (it.size == 2 and (it[0].kind, it[1].kind) is (:weight, :volume) | (:volume, :weight))

// Reads a text such as "2 whole eggs" or "1 cup (120 g) flour", and returns its quantities and the
// words that follow them.
pub fn parse(text: Str) -> (Quantities, List<Text>) {
  if split_two_amounts(text) is some((first, second, rest)) {
    return (reconcile(checked_total(first), checked_total(second)), pasted.split_words(rest))
  }

  words = pasted.split_words(text)
  (terms, rest) = split_sum(words) else fail blame(words)
  ([checked_total(terms)], rest)
}

// A number and its unit, such as "2 whole" or "250ml". `number` is as it was written.
type Term { number: Text, quantity: Quantity }

// Splits "1 cup (120 g) flour" into the terms of its two amounts, and the rest.
fn split_two_amounts(text: Str) -> (List<Term>, List<Term>, Str)? {
  (before, opened) = text.cut('(')
  (inside, after) = (try opened).cut(')')
  (try parse_weight_or_volume(before), try parse_weight_or_volume(inside), try after)
}

// Returns none if the text has anything else in it.
fn parse_weight_or_volume(text: Str) -> List<Term>? {
  words = pasted.split_words(text)
  (terms, rest) = try split_sum(words)
  if rest.is_empty() and terms[0].quantity.kind is not :whole { terms } else { none }
}

// Splits off one term, or several that are added up, as in "1 cup + 2 tbsp".
fn split_sum(words: [Text]) -> (List<Term>, [Text])? {
  (first, after_first) = try split_term(words)
  kind = first.quantity.kind
  var terms: List<Term> = [first], rest = after_first

  // Whole things are never added, so such a "+" is left to be judged as part of the name.
  while kind is not :whole and rest.first() is some("+" | "plus") {
    (added, after) = split_term(rest[1..]) else break
    if added.quantity.kind is :whole { break }
    if added.quantity.kind != kind { fail Mistake.mixed_sum }
    terms.push(added)
    rest = after
  }

  (terms, rest)
}

fn split_term(words: [Text]) -> (Term, [Text])? {
  end = try find_unit(words)
  (number, unit) = try split_number(words[..=end])
  count = try numerals.parse_positive(number)
  amount = if unit is some(known) { known.amount(count) } else { count }
  quantity = Quantity { kind: unit?.kind else :whole, amount, unit }
  (Term { number, quantity }, words[end + 1..])
}

// Splits words that end with a unit into the number and that unit, which is none for "whole".
fn split_number(words: [Text]) -> (Text, Unit?)? {
  if is_whole(try words.last()) { return (words[..words.size - 1].join(" "), none) }
  text = words.join(" ")
  (number, unit) = try units.split_unit(text)
  (copy number, unit)
}

// Finds the first word that's "whole" or a unit, either alone or with a number that touches it.
fn find_unit(words: [Text]) -> Size? {
  words.find_where(word => is_whole(word) or ends_with_unit(word))
}

fn is_whole(word: Str) -> Bool { word.equals_no_case_ascii("whole") }

fn ends_with_unit(word: Str) -> Bool {
  units.split_unit(word) is some((number, _))
    and (number.is_empty() or numerals.parse(number) is not none)
}

// Says why the words don't begin with an amount. In "8 fl oz" or "8fl oz", the number is fine, and
// so the unit is what can't be read.
fn blame(words: [Text]) -> Mistake {
  end = find_unit(words) else return :no_unit
  text = words[..=end].join(" ")
  (number, rest) = unicode.split_suffix_where(text, c => not numerals.is_numeral(c))
  has_words_next = rest.chars.first() is some(c) and (c == ' ' or unicode.is_letter(c))
  if has_words_next and numerals.parse_positive(number) is not none {
    :no_unit
  } else {
    :bad_amount
  }
}

// Adds up an amount's terms, or refuses them if one is in doubt. That can't be done as they're
// split off, since the words may yet turn out to be part of the name.
fn checked_total(terms: [Term]) -> Quantity {
  require not terms.is_empty()

  for term in terms {
    if doubt_about(term) is some(doubt) { fail doubt }
  }

  var total = terms[0].quantity
  for term in terms[1..] { total.amount = total.amount.plus(term.quantity.amount) }

  total
}

// Says why a pasted number may not mean what it says.
fn doubt_about(term: Term) -> Mistake? {
  if numerals.may_lack_space(term.number) { return :maybe_mixed }
  if term.quantity.unit is some(:g | :ml) and numerals.may_be_thousands(term.number) {
    return :maybe_thousands
  }

  none
}

// Returns the quantities that count, out of a line's two.
fn reconcile(first: Quantity, second: Quantity) -> Quantities {
  require first.kind is not :whole, second.kind is not :whole
  claim fails
    == (first.kind == second.kind
      and not tolerance.is_within(second.amount, first.amount, Fraction(15, 100)))
  claim if succeeds {
    result == if first.kind == second.kind { [first] } else { [first, second] }
  }

  if first.kind != second.kind { return [first, second] }
  if not tolerance.allows(Fraction(15, 100), second.amount, first.amount) {
    fail Mistake.amounts_disagree
  }

  [first]
}
