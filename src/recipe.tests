fn read(text: Str) -> Recipe { parse(text, Fraction(1, 20)) }

// Reads one ingredient, and writes its fields back.
fn fields(line: Str) -> Text {
  ingredient = read("serves 1\n{line}").ingredients[0]
  amount = numerals.mixed(ingredient.amount)
  "{ingredient.name}|{ingredient.kind}|{amount}|{tolerance.percent(ingredient.stray)}"
}

test "a whole recipe is read" {
  recipe =
    read("\u{feff}Title: Egg  drops\r\n\r\n# Mum's\r\nserves 2 1/2\r\n1 whole egg\r\n1 tsp salt")
  expect recipe.title == "Egg drops" and recipe.serves.equals(Fraction(5, 2))
  expect recipe.ingredients.map(ingredient => ingredient.name) == ["egg", "salt"]
}

expect fields("1 1/2 cups plain flour") == "plain flour|measured|72|5%"
expect fields("1\u{a0}cup whole milk, ±10%") == "whole milk|measured|48|10%"
expect fields("1 cup 2% milk") == "2% milk|measured|48|5%"
expect fields("1 cup milk 2% +/- 0%") == "milk 2%|measured|48|0%"
expect fields("1 cup + 2 tbsp plus ½ tsp sugar") == "sugar|measured|54 1/2|5%"
expect fields("2 whole eggs +-12.5%") == "eggs|whole|2|12.5%"
expect fields("1/2 whole onion") == "onion|whole|1/2|5%"
expect fields("6 whole peanut butter cups") == "peanut butter cups|whole|6|5%"

expect fields(each("2 eggs", "200 g butter", "1 cpu milk")) fails :bad_line(2, :no_unit)
expect fields(each("0 cups milk", "cup milk", "2-3 whole eggs")) fails :bad_line(2, :bad_amount)
expect fields(each("1 cup", "1 cup , +-5%")) fails :bad_line(2, :no_name)
expect fields(each("1 cup milk +-5", "1 cup milk +-100%")) fails :bad_line(2, :bad_stray)
expect fields("1 cup flour 2%") fails :bad_line(2, :unmarked_percent)
expect fields("serves 2") fails :bad_line(2, :repeated)

expect fields(
  each("1 cup 2 tbsp oil", "1 cup oil, plus 2 tbsp", "2 whole cups oil")
) fails :bad_line(2, :amount_in_name)

expect fields("1 whole lemon (3 tbsp)") fails :bad_line(2, :amount_in_name)

expect read(each("serves", "serves 0", "serves four")) fails :bad_line(1, :bad_serves)
expect read("title A\ntitle B") fails :bad_line(2, :repeated)
expect read("1 cup milk") fails :no_serves
expect read(each("", "serves 4")) fails :no_ingredients

table Word | text: Str {
  one      | "1"
  half     | "1/2"
  zero     | "0"
  cup      | "cup"
  whole    | "whole"
  plus     | "+"
  flour    | "flour"
  stray    | "+-"
  percent  | "5%"
}

test "a jumbled line is either read or refused by its number" (words: List<Word>) {
  line = words.map(word => word.text).join(" ")
  _ = read("serves 1\n1 whole egg\n{line}") catch e { expect e is :bad_line(3, _) }
}
