// A recipe, and the text that it's read from.
import unicode
import ./amounts { Quantities, Quantity }
import ./fraction { Fraction, Positive }
import ./mistakes { Mistake }
import ./names { Name }
import ./numerals
import ./pasted
import ./tolerance { Tolerance }

pub data Ingredient { name: Name, quantities: Quantities, stray: Tolerance }

pub data Recipe { title: Text?, serves: Positive, ingredients: List<Ingredient> }

// Returns what exact scaling makes of one of the recipe's quantities, for these servings.
pub fn Recipe.ideal_amount(self, quantity: Quantity, servings: Positive) -> Fraction {
  claim result.top() == quantity.amount.top() * servings.top() * @serves.bottom()
  claim result.bottom() == quantity.amount.bottom() * servings.bottom() * @serves.top()

  quantity.amount.times(servings).over(@serves)
}

pub type RecipeError = bad_line(number: Int, mistake: Mistake) | no_serves | no_ingredients

pub fn RecipeError.message(self) -> Text {
  match self {
    :bad_line(number, mistake) => "line {number}: {mistake.message}"
    :no_serves => "the recipe needs a line such as \"serves 4\""
    :no_ingredients => "the recipe has no ingredients"
  }
}

// An ingredient that doesn't say how far it may stray gets `default_stray`.
pub fn parse(text: Str, default_stray: Tolerance) -> Recipe {
  var title: Text? = none, serves: Positive? = none, ingredients = List<Ingredient>()
  for index, line in pasted.split_lines(text) {
    words = pasted.split_words(line)
    keyword = words.first() else continue
    if keyword.starts_with("#") { continue }

    {
      match keyword.lower_ascii().trim_suffix(":") {
        "title" => {
          if title is not none { fail Mistake.repeated }
          title = words[1..].join(" ")
        }
        "serves" => {
          if serves is not none { fail Mistake.repeated }
          serves = numerals.parse_positive(words[1..].join(" ")) else fail Mistake.bad_serves
        }
        else => ingredients.push(parse_ingredient(line, default_stray))
      }
    } catch mistake {
      fail RecipeError.bad_line(index + 1, mistake)
    }
  }

  if ingredients.is_empty() { fail RecipeError.no_ingredients }
  Recipe { title, serves: serves else fail RecipeError.no_serves, ingredients }
}

fn parse_ingredient(line: Str, default_stray: Tolerance) -> Ingredient {
  marked = pasted.mark_tolerance(line)
  (description, percent) = marked.cut_text("±")
  (quantities, rest) = amounts.parse(description)
  name = names.parse(rest)

  if percent is some(written) {
    stray = tolerance.parse(unicode.trim(written)) else fail Mistake.bad_stray
    return Ingredient { name, quantities, stray }
  }

  // In "1 cup flour 2%", the cook probably meant a tolerance, and wouldn't expect the default.
  if name.ends_with("%") { fail Mistake.unmarked_percent }
  Ingredient { name, quantities, stray: default_stray }
}
