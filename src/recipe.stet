// A recipe, and the text that it's read from.
import unicode
import ./fraction { Fraction, Positive }
import ./mistakes { Mistake }
import ./names { Name }
import ./numerals
import ./pasted
import ./tolerance { Tolerance }
import ./units { Kind, Unit }

// The amount counts items, millilitres or milligrams, by its kind.
pub data Quantity { kind: Kind, amount: Positive }

// A line gives one quantity, or else a weight and a volume in either order. So what won't
// divide can only be counted.
pub type Quantities = List<Quantity>
  where it.size == 1
    or (it.size == 2 and (it[0].kind, it[1].kind) is (:weight, :volume) | (:volume, :weight))

// `unit` is the one that the line begins with, unless the ingredient is whole.
pub data Ingredient { name: Name, quantities: Quantities, unit: Unit?, stray: Tolerance }

pub data Recipe { title: Text?, serves: Positive, ingredients: List<Ingredient> }

pub type RecipeError = bad_line(number: Int, mistake: Mistake) | no_serves | no_ingredients

pub fn RecipeError.message(self) -> Text {
  match self {
    :bad_line(number, mistake) => "line {number}: {mistake.message}"
    :no_serves => "the recipe needs a line such as \"serves 4\""
    :no_ingredients => "the recipe has no ingredients"
  }
}

// An ingredient that doesn't say how far it may stray gets `default_stray`.
pub fn parse(text: Str, default_stray: Tolerance) -> Recipe {
  var title: Text? = none, serves: Positive? = none, ingredients = List<Ingredient>()
  for index, line in pasted.split_lines(text) {
    words = pasted.split_words(line)
    keyword = words.first() else continue
    if keyword.starts_with("#") { continue }

    {
      match keyword.lower_ascii().trim_suffix(":") {
        "title" => {
          if title is not none { fail Mistake.repeated }
          title = words[1..].join(" ")
        }
        "serves" => {
          if serves is not none { fail Mistake.repeated }
          serves = numerals.parse_positive(words[1..].join(" ")) else fail Mistake.bad_serves
        }
        else => ingredients.push(parse_ingredient(line, default_stray))
      }
    } catch mistake {
      fail RecipeError.bad_line(index + 1, mistake)
    }
  }

  if ingredients.is_empty() { fail RecipeError.no_ingredients }
  Recipe { title, serves: serves else fail RecipeError.no_serves, ingredients }
}

fn parse_ingredient(line: Str, default_stray: Tolerance) -> Ingredient {
  marked = pasted.mark_tolerance(line)
  (description, percent) = marked.cut_text("±")
  (quantities, unit, name) = parse_description(description)

  if percent is some(written) {
    stray = tolerance.parse(unicode.trim(written)) else fail Mistake.bad_stray
    return Ingredient { name, quantities, unit, stray }
  }

  // In "1 cup flour 2%", the cook probably meant a tolerance, and wouldn't expect the default.
  if name.ends_with("%") { fail Mistake.unmarked_percent }
  Ingredient { name, quantities, unit, stray: default_stray }
}

// Reads a line up to its tolerance, and also returns the unit that it begins with.
fn parse_description(text: Str) -> (Quantities, Unit?, Name) {
  if split_two_amounts(text) is some((first, second, rest)) {
    return (
      reconcile(first.quantity(), second.quantity()),
      first.unit,
      names.parse(pasted.split_words(rest)),
    )
  }

  words = pasted.split_words(text)
  (quantity, unit, name_start) = parse_amount(words)
  ([quantity], unit, names.parse(words[name_start..]))
}

// Splits "1 cup (120 g) flour" into its two amounts and the rest.
fn split_two_amounts(text: Str) -> (Sum, Sum, Str)? {
  (before, opened) = text.cut('(')
  (inside, after) = (try opened).cut(')')
  (try parse_lone_sum(before), try parse_lone_sum(inside), try after)
}

fn parse_lone_sum(text: Str) -> Sum? {
  words = pasted.split_words(text)
  sum = try parse_sum(words)
  if sum.word_count == words.size { sum } else { none }
}

// Returns the quantities that count, out of a line's two.
fn reconcile(first: Quantity, second: Quantity) -> Quantities {
  require first.kind is not :whole, second.kind is not :whole
  claim fails
    == (first.kind == second.kind
      and not tolerance.is_within(second.amount, first.amount, Fraction(15, 100)))
  claim if succeeds {
    result == if first.kind == second.kind { [first] } else { [first, second] }
  }

  if first.kind != second.kind { return [first, second] }
  if not tolerance.allows(Fraction(15, 100), second.amount, first.amount) {
    fail Mistake.amounts_disagree
  }

  [first]
}

// Reads "2 whole", "250ml" or "1 cup + 2 tbsp". It also returns the first unit, and how many words
// the amount took.
fn parse_amount(words: [Text]) -> (Quantity, Unit?, Size) {
  unit_at = words.find_where(word => ends_term(word) or word.lower_ascii() == "whole")
    else fail Mistake.no_unit
  if not ends_term(words[unit_at]) {
    number = words[..unit_at].join(" ")
    count = numerals.parse_positive(number) else fail blame(words[..=unit_at])
    if doubt_about(number, none) is some(doubt) { fail doubt }
    return (Quantity { kind: :whole, amount: count }, none, unit_at + 1)
  }

  sum = parse_sum(words) else fail blame(words[..=unit_at])
  (sum.quantity(), sum.unit, sum.word_count)
}

// Says why words that end with a unit aren't an amount. In "8 fl oz" or "8fl oz", the number is
// fine, and so the unit is what can't be read.
fn blame(words: [Text]) -> Mistake {
  text = words.join(" ")
  (number, rest) = unicode.split_suffix_where(text, c => not numerals.is_numeral(c))
  has_words_next = rest.chars.first() is some(c) and (c == ' ' or unicode.is_letter(c))
  if has_words_next and numerals.parse_positive(number) is not none {
    :no_unit
  } else {
    :bad_amount
  }
}

// One term, such as "1 1/2 cups", or several that are added up. `unit` is that of the first.
// A doubt about any term waits for `quantity`, since the words may yet turn out to be in the name.
type Sum { amount: Positive, unit: Unit, word_count: Size, doubt: Mistake? }

fn Sum.quantity(self) -> Quantity {
  if @doubt is some(doubt) { fail doubt }
  Quantity { kind: @unit.kind, amount: @amount }
}

fn parse_sum(words: [Text]) -> Sum? {
  var sum = try parse_term(words)
  while words.get(sum.word_count) is some("+" | "plus") {
    added = parse_term(words[sum.word_count + 1..]) else break
    if added.unit.kind != sum.unit.kind { fail Mistake.mixed_sum }
    sum.amount = sum.amount.plus(added.amount)
    sum.word_count += 1 + added.word_count
    sum.doubt = sum.doubt else added.doubt
  }

  sum
}

fn parse_term(words: [Text]) -> Sum? {
  word_count = (try words.find_where(word => ends_term(word))) + 1
  text = words[..word_count].join(" ")
  (number, unit) = try units.split_unit(text)
  amount = unit.amount(try numerals.parse_positive(number))
  Sum { amount, unit, word_count, doubt: doubt_about(number, unit) }
}

// Says why a pasted number of this unit, or of whole things, may not mean what it says.
fn doubt_about(number: Str, unit: Unit?) -> Mistake? {
  if numerals.may_lack_space(number) { return :maybe_mixed }
  if unit is some(:g | :ml) and numerals.may_be_thousands(number) { return :maybe_thousands }
  none
}

// Says whether the word is a unit, either alone or with a number that touches it.
fn ends_term(word: Str) -> Bool {
  units.split_unit(word) is some((number, _))
    and (number.is_empty() or numerals.parse(number) is not none)
}
