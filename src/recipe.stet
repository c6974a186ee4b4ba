// A recipe, and the text that it's read from.
import unicode
import ./fraction { Fraction, Positive }
import ./names { Name }
import ./numerals
import ./tolerance { Tolerance }
import ./units { Unit }

pub type Kind = whole | measured

// The amount counts items if the ingredient is whole, and millilitres if it's measured.
pub data Ingredient { name: Name, kind: Kind, amount: Positive, stray: Tolerance }

pub data Recipe { title: Text?, serves: Positive, ingredients: List<Ingredient> }

const amount_advice =
  "take it out, give it a line of its own, or write a size with a hyphen, as in \"14-oz can\""

pub table Mistake  | message: Str {
  bad_serves       | "expected a number above 0, as in \"serves 4\""
  repeated         | "an earlier line already gives this"
  no_unit          | "expected cups, tbsp, tsp or whole, as in \"1 cup milk\" or \"2 whole eggs\""
  bad_amount       | "expected an amount above 0, such as 2, 0.5 or 1 1/2"
  no_name          | "the ingredient has no name"
  amount_in_name   | "the name has an amount in it, which wouldn't be scaled: {amount_advice}"
  bad_stray        | "expected a percentage below 100%, as in \"+-5%\""
  unmarked_percent | "a percentage at the end needs +- before it, or a \"+-5%\" after it"
}

pub type RecipeError = bad_line(number: Int, mistake: Mistake) | no_serves | no_ingredients

pub fn RecipeError.message(self) -> Text {
  match self {
    :bad_line(number, mistake) => "line {number}: {mistake.message}"
    :no_serves => "the recipe needs a line such as \"serves 4\""
    :no_ingredients => "the recipe has no ingredients"
  }
}

// An ingredient that doesn't say how far it may stray gets `default_stray`.
pub fn parse(text: Str, default_stray: Tolerance) -> Recipe {
  var title: Text? = none, serves: Positive? = none, ingredients = List<Ingredient>()
  for index, line in split_lines(text.trim_prefix("\u{feff}")) {
    words = split_words(line)
    keyword = words.first() else continue
    if keyword.starts_with("#") { continue }

    {
      match keyword.lower_ascii().trim_suffix(":") {
        "title" => {
          if title is not none { fail Mistake.repeated }
          title = words[1..].join(" ")
        }
        "serves" => {
          if serves is not none { fail Mistake.repeated }
          serves = parse_positive(words[1..]) else fail Mistake.bad_serves
        }
        else => ingredients.push(parse_ingredient(line, default_stray))
      }
    } catch mistake {
      fail RecipeError.bad_line(index + 1, mistake)
    }
  }

  if ingredients.is_empty() { fail RecipeError.no_ingredients }
  Recipe { title, serves: serves else fail RecipeError.no_serves, ingredients }
}

// Whatever shows as a new line has to be one, or a comment could hide the ingredient below it.
fn split_lines(text: Str) -> List<Text> {
  var plain = copy text
  for ending in ["\r\n", "\r", "\u{b}", "\u{c}", "\u{85}", "\u{2028}", "\u{2029}"] {
    plain = plain.replace(ending, "\n")
  }

  plain.lines().map(line => copy line)
}

// Recipes that are pasted from the web often have no-break or thin spaces.
fn split_words(text: Str) -> List<Text> { unicode.words(text).map(word => copy word) }

fn parse_positive(words: [Text]) -> Positive? { numerals.parse_positive(words.join(" ")) }

fn parse_ingredient(line: Str, default_stray: Tolerance) -> Ingredient {
  marked = line.replace("+/-", "±").replace("+-", "±")
  (description, percent) = marked.cut_text("±")
  words = split_words(description)
  (kind, amount, name_start) = parse_amount(words)
  name = parse_name(words[name_start..])

  if percent is some(written) {
    stray = tolerance.parse(unicode.trim(written)) else fail Mistake.bad_stray
    return Ingredient { name, kind, amount, stray }
  }

  // In "1 cup flour 2%", the cook probably meant a tolerance, and wouldn't expect the default.
  if name.ends_with("%") { fail Mistake.unmarked_percent }
  Ingredient { name, kind, amount, stray: default_stray }
}

// Reads "2 whole", "1 1/2 cups" or "1 cup + 2 tbsp", and also returns how many words that took.
fn parse_amount(words: [Text]) -> (Kind, Positive, Size) {
  unit_at = words.find_where(word => is_unit(word) or word.lower_ascii() == "whole")
    else fail Mistake.no_unit
  count = parse_positive(words[..unit_at]) else fail Mistake.bad_amount
  unit = Unit.parse(words[unit_at]) else return (:whole, count, unit_at + 1)

  var volume = unit.volume(count), end = unit_at + 1
  while parse_added_volume(words[end..]) is some((added, size)) {
    volume = volume.plus(added)
    end += size
  }

  (:measured, volume, end)
}

// Reads "+ 2 tbsp" or "plus 2 tbsp", and also returns how many words that took.
fn parse_added_volume(words: [Text]) -> (Fraction, Size)? {
  if words.first() is not some("+" | "plus") { return none }
  unit_at = try words.find_where(word => is_unit(word))
  unit = try Unit.parse(words[unit_at])
  (unit.volume(try parse_positive(words[1..unit_at])), unit_at + 1)
}

fn parse_name(words: [Text]) -> Name {
  // A volume is refused even where a Name could hold it, as in "2 whole cups oil".
  for at, word in words {
    if is_unit(word.trim_chars(punctuation))
        and (at == 0 or numerals.parse(words[at - 1].trim_chars(punctuation)) is not none) {
      fail Mistake.amount_in_name
    }
  }

  name = copy words.join(" ").trim_suffix(",").trim()
  if name.is_empty() { fail Mistake.no_name }
  Name.of(name) else fail Mistake.amount_in_name
}

const punctuation = ascii_set("(),;+")

fn is_unit(word: Str) -> Bool { Unit.parse(word) is not none }
