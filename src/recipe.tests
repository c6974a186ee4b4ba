import ./units { Unit }

fn read(text: Str) -> Recipe { parse(text, Fraction(1, 20)) }

// Reads one ingredient, and writes its fields back.
fn fields(line: Str) -> Text {
  ingredient = read("serves 1\n{line}").ingredients[0]
  amounts = ingredient.quantities.map(each => "{each.kind}|{numerals.mixed(each.amount)}")
  "{ingredient.name}|{amounts.join("|")}|{tolerance.percent(ingredient.stray)}"
}

// Returns a line's fields, or else why it's refused.
fn answer_to(line: Str) -> Text {
  fields(line) catch e { e.message() }
}

test "a whole recipe is read" {
  recipe =
    read("\u{feff}Title: Egg  drops\r\n\r\n# Mum's\r\nserves 2 1/2\r\n1 whole egg\r\n1 tsp salt")
  expect recipe.title == "Egg drops" and recipe.serves.equals(Fraction(5, 2))
  expect recipe.ingredients.map(ingredient => ingredient.name) == ["egg", "salt"]
}

test "a comment or a title that ends in a lone CR doesn't hide the next ingredient" {
  recipe = read("serves 2\n{each("# dry", "title Buns")}\r1 cup flour\n1 cup milk\n")
  expect recipe.ingredients.map(ingredient => ingredient.name) == ["flour", "milk"]
}

expect fields("1 1/2 cups plain flour") == "plain flour|volume|360|5%"
expect fields("1\u{a0}cup whole milk, ±10%") == "whole milk|volume|240|10%"
expect fields("1 cup 2% milk") == "2% milk|volume|240|5%"
expect fields("1 cup milk 2% +/- 0%") == "milk 2%|volume|240|0%"
expect fields("1 cup + 2 tbsp plus ½ tsp sugar") == "sugar|volume|272 1/2|5%"
expect fields("2 whole eggs +-12.5%") == "eggs|whole|2|12.5%"
expect fields("1/2 whole onion") == "onion|whole|1/2|5%"
expect fields("6 whole peanut butter cups") == "peanut butter cups|whole|6|5%"

expect fields(each("2 eggs", "2 sticks butter", "1 cpu milk")) fails :bad_line(2, :no_unit)
expect fields(each("0 cups milk", "cup milk", "2-3 whole eggs")) fails :bad_line(2, :bad_amount)
expect fields(each("1 cup", "1 cup , +-5%")) fails :bad_line(2, :no_name)
expect fields(each("1 cup milk +-5", "1 cup milk +-100%")) fails :bad_line(2, :bad_stray)
expect fields("1 cup flour 2%") fails :bad_line(2, :unmarked_percent)
expect fields("serves 2") fails :bad_line(2, :repeated)

expect fields(
  each("1 cup 2 tbsp oil", "1 cup oil, plus 2 tbsp", "2 whole cups oil")
) fails :bad_line(2, :amount_in_name)

expect fields("1 whole lemon (3 tbsp)") fails :bad_line(2, :amount_in_name)
expect fields("1 whole can of V8 1/2 cup") fails :bad_line(2, :amount_in_name)

expect read(each("serves", "serves 0", "serves four")) fails :bad_line(1, :bad_serves)
expect read("title A\ntitle B") fails :bad_line(2, :repeated)
expect read("1 cup milk") fails :no_serves
expect read(each("", "serves 4")) fails :no_ingredients

test "millilitres and litres may touch their number, but cups and spoons may not" {
  amount = each("1500 ml", "1500ml", "1.5L", "1 1/2l", "1½ liters", "1l + 2 cups plus 20ml")
  expect fields("{amount} milk") == "milk|volume|1500|5%"
  expect fields(each("2tbsp oil", "1 2-l bottle")) fails :bad_line(2, :no_unit)
  expect fields(each("1 cup + 2tbsp oil", "1 l 20 ml oil")) fails :bad_line(2, :amount_in_name)
  expect fields(each("0ml oil", "ml oil", "1 2l bottle")) fails :bad_line(2, :bad_amount)
}

test "a weight is read exactly, in any of its units" {
  amount = each("567 g", "567g", "0.567 kg", "20 ounces", "1¼lb", "1 lb + 4oz", "1 lb plus 113.4 g")
  expect fields("{amount} whole almonds") == "whole almonds|weight|567000|5%"
}

test "a weight and a volume can't be added" {
  amount = each("1 cup + 50 g", "1 lb plus 1 tbsp", "1l + 1 cup + 2oz")
  expect fields("{amount} flour") fails :bad_line(2, :mixed_sum)
}

test "whole things are never added, to each other or to anything else" {
  amount = each("2 whole + 1 whole", "2 whole plus 1 cup", "1 cup + 2 whole", "1 cup + 11/2 whole")
  expect fields("{amount} eggs") fails :bad_line(2, :amount_in_name)
}

test "a weight and a volume are both kept, and neither is part of the name" {
  amounts = each("1 cup (120 g)", "1 cup(120g)", "8 tbsp + 120ml (\u{a0}0.1 kg + 20 g )")
  expect fields("{amounts} flour (sifted) +-2%") == "flour (sifted)|volume|240|weight|120000|2%"
  expect fields("120g (1 cup) gram flour") == "gram flour|weight|120000|volume|240|5%"
}

test "of two of a kind the first counts, and the second has to be within 15% of it" {
  expect fields("1 cup ({each("204", "250", "276")} ml) milk") == "milk|volume|240|5%"
  expect fields("1 cup ({each("203.9", "276.1")} ml) milk") fails :bad_line(2, :amounts_disagree)
  expect fields("3 oz (85 g) cheese") == "cheese|weight|85050|5%"
  expect fields("1 lb (1 kg) beef") fails :bad_line(2, :amounts_disagree)
}

test "any other amount in parentheses is refused" {
  line = each(
    "1 cup (2 sticks) butter",
    "2 whole (100 g) eggs",
    "100 g (2 whole) eggs",
    "1 cup flour (120 g)",
    "1 cup (about 120 g) flour",
    "1 cup (120 g sifted) flour",
    "1 cup (1.500 g sifted) flour",
    "1 cup (0 g) flour",
    "1 cup (120 g flour",
    "1 cup (120 g) (4 oz) flour",
    "1 cup (120 g) + 2 tbsp flour",
  )
  expect fields(line) fails :bad_line(2, :amount_in_name)
  expect fields("1 cup (100 g + 1 tbsp) flour") fails :bad_line(2, :mixed_sum)
  expect fields("1 cup (120 g)") fails :bad_line(2, :no_name)
}

test "parentheses that hold no amount stay in the name" {
  name = each("(packed) sugar", "(14-oz) can", "(2%) milk", "(gram) flour")
  expect fields("1 cup {name}") == "{name}|volume|240|5%"
}

test "only a cup or a spoon is out of place in a name" {
  expect fields("1 cup gram flour") == "gram flour|volume|240|5%"
  expect fields("1 whole pound cake") == "pound cake|whole|1|5%"
  expect fields("1 lb pound cake") == "pound cake|weight|453600|5%"
  expect fields("2 whole L eggs") == "L eggs|whole|2|5%"
  expect fields("2 L eggs") == "eggs|volume|2000|5%"
  expect fields("1 l cups oil") fails :bad_line(2, :amount_in_name)
}

test "the first whole after a count is the unit, and the next is part of the name" {
  expect fields("2 whole wheat tortillas") == "wheat tortillas|whole|2|5%"
  expect fields("2 whole whole-wheat tortillas") == "whole-wheat tortillas|whole|2|5%"
}

test "an amount that's written like a size or a brand stays in the name" {
  expect fields("1 whole eggs x2") == "eggs x2|whole|1|5%"
  expect fields("1 cup + 1/2-cup sugar") == "+ 1/2-cup sugar|volume|240|5%"
  expect fields("1 cup + 1/2 cup sugar") == "sugar|volume|360|5%"
}

test "a typeset space separates words as a plain one does" {
  space = each("\u{2009}", "\u{202f}", "\u{2002}", "\u{3000}", "\u{a0}", "\t")
  expect fields("2 whole cups{space}oil") fails :bad_line(2, :amount_in_name)
  expect fields("1 cup flour 2%{space}") fails :bad_line(2, :unmarked_percent)
  expect fields("1 cup {space}") fails :bad_line(2, :no_name)
  expect fields("1{space}½{space}cups plain{space}flour") == "plain flour|volume|360|5%"
}

table Word | text: Str {
  one      | "1"
  half     | "1/2"
  zero     | "0"
  cup      | "cup"
  grams    | "5g"
  pound    | "lb"
  open     | "("
  close    | ")"
  whole    | "whole"
  plus     | "+"
  flour    | "flour"
  stray    | "+-"
  percent  | "5%"
}

test "a jumbled line is either read or refused by its number" (words: List<Word>) {
  line = words.map(word => word.text).join(" ")
  _ = read("serves 1\n1 whole egg\n{line}") catch e { expect e is :bad_line(3, _) }
}

// Everything that Unicode says must end a line.
table LineEnd  | text: Str {
  lf           | "\n"
  cr_lf        | "\r\n"
  cr           | "\r"
  vertical_tab | "\u{b}"
  form_feed    | "\u{c}"
  next_line    | "\u{85}"
  line         | "\u{2028}"
  paragraph    | "\u{2029}"
}

test "every line is read, and counted, however it ends" (
  first: LineEnd,
  lines: List<(Bool, LineEnd)>,
) {
  var text = "serves 2\ntitle Buns{first.text}1 whole egg\n", expected: List<Text> = ["egg"]
  for at, (is_comment, end) in lines {
    text.add(if is_comment { "# a note{end.text}" } else { "1 cup x{at}{end.text}" })
    if not is_comment { expected.push("x{at}") }
  }

  expect read(text).ingredients.map(ingredient => copy ingredient.name) == expected
  expect read(text + "pinch of salt") fails :bad_line(lines.size + 4, :no_unit)
}

// The pieces of a name that has numbers in it. `excuses` says that a piece lets its number stay.
table Before | text: Str | excuses: Bool {
  space      | ""        | false
  bracket    | "("       | false
  hyphen     | "omega-"  | false
  period     | "approx." | false
  times      | "×"       | false
  letter     | "V"       | true
  accented   | "É"       | true
}

table Number  | text: Str {
  digit       | "2"
  zeros       | "00"
  decimal     | "12.75"
  slashed     | "80/20"
  mixed       | "1 1/2"
  glyph       | "½"
  rare_glyph  | "⅕"
  mixed_glyph | "1½"
  spaced      | "1 ⅙"
  typeset     | "1¹\u{2044}₂"
  wide        | "１２"
}

table After   | text: Str     | excuses: Bool {
  space       | ""            | false
  unit        | "ml"          | false
  bracket     | ")"           | false
  period      | "."           | false
  hyphen      | "-"           | false
  dash        | "—chopped"    | false
  far_percent | " %"          | false
  far_size    | " -oz"        | false
  percent     | "%"           | true
  size        | "-oz"         | true
  typeset     | "\u{2011}œuf" | true
}

test "a name is read just when each number in it is a percentage, a size or a brand" (
  mentions: List<(Before, Number, After)>,
) {
  phrases = mentions.map(((before, number, after)) => "{before.text}{number.text}{after.text}")
  name = "{phrases.join(" or ")} stock".trim()
  line = "{each("1 cup", "2 whole", "1 cup + 2 tbsp")} {name}{each("", " +-5%")}"
  if mentions.all(((before, _, after)) => before.excuses or after.excuses) {
    expect fields(line).cut('|').0 == name
  } else {
    expect fields(line) fails :bad_line(2, :amount_in_name)
  }
}

test "every way to write one number is judged, at either end of a name" {
  before = each(Before.all)
  after = each(After.all)
  for number in Number.all {
    phrase = "{before.text}{number.text}{after.text}"
    for name in ["{phrase} stock", "V8 stock {phrase}"] {
      if before.excuses or after.excuses {
        expect fields("1 cup {name} +-5%") == "{name}|volume|240|5%"
      } else {
        expect fields("1 cup {name} +-5%") fails :bad_line(2, :amount_in_name)
      }
    }
  }
}

// Each place where a line may have an amount. N stands for it, U for its unit, and O for a unit of
// the other kind. `added` is how many of that unit are added to it.
table Place     | text: Str            | added: u64 {
  alone         | "N"                  | 0
  first_term    | "N + 1 U"            | 1
  last_term     | "1 U + 1 U plus N"   | 2
  first_amount  | "N (1 O)"            | 0
  second_amount | "1 O (N)"            | 0
  second_sum    | "1 O + 1 O(1 U + N)" | 1
}

// Expects the number to be read as `value` in this unit, wherever it stands. If it may mean
// something else, it expects a refusal that mentions `doubt` instead.
fn expect_everywhere(number: Str, unit: Unit, value: Fraction, doubt: Str?) {
  var amounts: List<Text> = ["{number} {unit.name}", "{number}\u{a0}{unit.long_name}S."]
  if not unit.is_cup_or_spoon { amounts.push("{number}{unit.name}") }
  for place in Place.all {
    pattern = place.text
      .replace("U", unit.name)
      .replace("O", if unit.kind is :weight { "cup" } else { "oz" })
    total = unit.amount(value.plus(Fraction(place.added)))
    for amount in amounts {
      expect_line(
        "{pattern.replace("N", amount)} stock",
        "{unit.kind}|{numerals.mixed(total)}",
        doubt,
      )
    }
  }
}

fn expect_line(line: Str, quantity: Str, doubt: Str?) {
  answer = answer_to(line)
  if doubt is some(word) {
    expect answer.starts_with("line 2: ") and answer.contains(word)
  } else {
    expect answer.contains("|{quantity}|")
  }
}

test "a fraction is read exactly, unless it's above 1 with several digits before its slash" {
  top = each(1, 3, 9, 10, 11, 16, 17, 111)
  bottom = each(1, 2, 16, 128)
  zeros = each("", "0")
  number = "{zeros}{top}/{bottom}"
  value = Fraction(u64(top), u64(bottom))
  doubt: Str? = if top > bottom and (top >= 10 or zeros != "") { "space" } else { none }
  for unit in Unit.all { expect_everywhere(number, unit, value, doubt) }
  expect_line("{number} whole eggs", "whole|{numerals.mixed(value)}", doubt)

  // With its space, a mixed number is never in doubt, however long its parts are.
  if top < bottom {
    expect_everywhere("12 {number}", :cup, value.plus(Fraction(12)), none)
  }
}

test "a decimal is read exactly, unless it's of grams or millilitres and may be thousands" {
  whole = each("", "0", "1", "01", "10", "012", "999", "1000")
  places = each("5", "05", "001", "500", "0005")
  number = "{whole}.{places}"
  digits = "{whole}{places}".to_u64() else panic("they're all digits")
  value = Fraction(digits, u64(10).pow(places.size))
  may_be_thousands = whole is "1" | "10" | "999" and places is "001" | "500"
  for unit in Unit.all {
    doubt: Str? = if may_be_thousands and unit is :g | :ml { "thousands" } else { none }
    expect_everywhere(number, unit, value, doubt)
  }

  expect_line("{number} whole eggs", "whole|{numerals.mixed(value)}", none)
}

// The keyboard's hyphen, the typeset minus, and each hyphen or dash from U+2010 to U+2015.
const dashes = "-\u{2212}\u{2010}\u{2011}\u{2012}\u{2013}\u{2014}\u{2015}"

test "a plus and any dash are read just as ± is, wherever they stand" (
  before: List<Word>,
  after: List<Word>,
) {
  start = "1 cup flour {before.map(word => word.text).join(" ")}"
  end = after.map(word => word.text).join(" ")
  for dash in dashes.chars {
    for sign in ["+{dash}", "+/{dash}"] {
      expect answer_to("{start}{sign}{end}") == answer_to("{start}±{end}")
    }
  }
}

test "a tolerance counts whichever its dash, and the name's own dashes stay as written" {
  dash = each(dashes.char_list())
  name = "self{dash}raising flour {dash} sifted + {dash} cold/{dash}"
  expect fields("1 cup {name} {each("+", "+/")}{dash}{each("", " ")}1%") == "{name}|volume|240|1%"
  expect fields("1 cup {name}") == "{name}|volume|240|5%"
}

// The pieces of a line that has words between its number and its unit.
table Start | text: Str | is_good: Bool {
  digit     | "8 "      | true
  touching  | "8"       | true
  decimal   | "0.5 "    | true
  mixed     | "1 1/2 "  | true
  glyph     | "1 ½ "    | true
  missing   | ""        | false
  zero      | "0 "      | false
  hyphened  | "1-1/2 "  | false
  unended   | "1. "     | false
  comma     | "1,5 "    | false
}

table Between | text: Str  | has_number: Bool {
  fluid       | "fl"       | false
  bracketed   | "(heaped)" | false
  accented    | "légère"   | false
  dash        | "-"        | false
  digit       | "2"        | true
  size        | "14-oz"    | true
  brand       | "V8"       | true
  rare_glyph  | "⅕"        | true
  wide        | "２"       | true
}

test "words before a unit are blamed just when the only number before it is a good one" (
  between: List<Between>,
) {
  words = ["big"] + between.map(word => word.text)
  for start in Start.all {
    is_unit_at_fault = start.is_good and not between.any(word => word.has_number)
    mistake: Mistake = if is_unit_at_fault { :no_unit } else { :bad_amount }
    before = "{start.text}{words.join(" ")}"
    for unit in ["oz", "Tbsp.", "whole", "oz (240 ml)", "cup + 1 tsp"] {
      expect answer_to("{before} {unit} milk") == "line 2: {mistake.message}"
    }

    // A number that touches the unit is between them too.
    expect fields("{before} 400g can") fails :bad_line(2, :bad_amount)
  }
}

test "a stray mark is blamed on the number if it touches it, and otherwise on the unit" {
  mark = each("-", "/", ".", ",")
  expect fields("2{mark} cups milk") fails :bad_line(2, :bad_amount)
  expect fields("2 {mark} cups milk") fails :bad_line(2, :no_unit)
}
