// These tests run the real main, and the real Python. They're grouped by subject.
import big { Nat }
import glue
import system { FakeDisk, FakeEnv, FakeStdout }
import unix { FakeStderr }
import ./fraction { Fraction }
import ./plan { Proposal }
import ./search { Search }

with Env = FakeEnv.new(),
  Fs, Disk = FakeDisk.new(),
  Stderr = FakeStderr.new(),
  Stdout, Console = FakeStdout.new()

// With no text, the recipe's file is missing.
fn set_up(text: [u8]?, options: [Str]) {
  if text is some(bytes) { Fs.files["recipe"] = copy bytes }
  Env.arguments = ["recipe"]
  for option in options { Env.arguments.push(option) }
}

// Runs the command on this recipe, and returns the exit code.
fn spoon(text: [u8]?, options: [Str]) -> u8 {
  set_up(text, options)
  main()
}

fn complained(words: Str) -> Bool { Stdout.out == "" and Stderr.bytes.contains(words) }

const spoons = "--measures=1 cup, 1/2 cup, 1/3 cup, 1/4 cup, 1 tbsp, 1 tsp, 1/2 tsp, 1/4 tsp"
const cup_and_tbsp = "--measures=1 cup, 1 tbsp"
const cup_and_tsp = "--measures=1 cup, 1 tsp"

const custard = "serves 9\n1 whole egg +-0%\n1 cup + 1 tsp milk\n"

// **A batch, and how its rows are printed.**

test "nobody measures seven ninths of an egg" {
  expect spoon(custard, ["-s", "7", cup_and_tsp]) == 0
  expect Stdout.out == """
    Makes 9 servings (1 × the recipe)

    egg   1
    milk  1 cup  = 1 × 1 cup

    Compromises:
    - The yield is about 28.6% more than the 7 servings wanted.
    - milk: about 2% less than this batch calls for (5% allowed).

    """
}

const pancakes: Str = embed "../recipes/pancakes.txt"

test "README.md's pancakes are scaled as it shows" {
  measures = "1 cup, 1/2 cup, 1/3 cup, 1 tbsp, 1 tsp, 1/2 tsp"
  expect spoon(pancakes, ["--serves", "20", "--measures", measures]) == 0
  expect Stdout.out == """
    Pancakes
    Makes 18 servings (2 × the recipe)

    egg            2
    flour          3 cups          = 3 × 1 cup
    milk           2 1/2 cups      = 2 × 1 cup, 1 × 1/2 cup
    melted butter  1/3 cup         = 1 × 1/3 cup
    sugar          2 tbsp          = 2 × 1 tbsp
    baking powder  1 tbsp + 2 tsp  = 1 × 1 tbsp, 2 × 1 tsp
    salt           1 tsp           = 1 × 1 tsp

    Compromises:
    - The yield is 10% less than the 20 servings wanted.
    - melted butter: about 11.1% less than this batch calls for (15% allowed).

    """
}

test "an amount is printed in ml just when all its scoops are metric" {
  text = "serves 4\n0.3 l stock\n1/4 tsp salt\n1 tbsp oil\n57.5 ml wine +-0%\n"
  expect spoon(text, ["--serves", "8", "--measures", "250 ml, 100 ml, 1 tbsp, 2.5 ml"]) == 0
  expect Stdout.out == """
    Makes 8 servings (2 × the recipe)

    stock  600 ml          = 2 × 250 ml, 1 × 100 ml
    salt   2 1/2 ml        = 1 × 2 1/2 ml
    oil    2 tbsp          = 2 × 1 tbsp
    wine   7 tbsp + 2 tsp  = 1 × 100 ml, 1 × 1 tbsp

    No compromises.

    """
}

test "scoops of a litre jug are added up in ml" {
  expect spoon("serves 2\n1 l stock\n", ["-s", "4", "-m", "1 l"]) == 0
  expect Stdout.out.contains("\nstock  2000 ml  = 2 × 1 l\n")
}

test "every row and every compromise of a long recipe is printed" {
  names = List.filled_by(400, at => "x{at}")
  text = "serves 2\n1 whole egg +-0%\n" + names.map(name => "49 tsp {name}\n").join("")
  expect spoon(text, ["-s", "4", "-m", "1 cup"]) == 0
  for name in names {
    expect Stdout.out.contains("\n{name.pad_end(4)}  2 cups  = 2 × 1 cup\n")
    expect Stdout.out.contains(
      "\n- {name}: about 2% less than this batch calls for (5% allowed).\n"
    )
  }
}

test "a recipe can't send control characters to the terminal" {
  text = "title \u{1b}[2J\nserves 7\n1 cup + 1 tsp \u{1b}[J\n"
  expect spoon(text, ["-s", "7", cup_and_tsp]) == 0 and not Stdout.out.contains("\u{1b}")
}

// **Options.**

test "--stray covers the ingredients that don't say" {
  expect spoon(custard, ["-s", "7", cup_and_tsp, "--stray=0%"]) == 0
  expect Stdout.out.contains("= 1 × 1 cup, 1 × 1 tsp")
}

test "a second --measures adds to the first" {
  text = "serves 4\n2 cups milk\n1 tsp salt\n"
  expect spoon(text, ["--serves", "4", "-m", "1 cup", "--measures", "1 tsp"]) == 0
  expect Stdout.out == """
    Makes 4 servings (1 × the recipe)

    milk  2 cups  = 2 × 1 cup
    salt  1 tsp   = 1 × 1 tsp

    No compromises.

    """
}

table Owned | label: Str {
  cup       | "1 cup"
  third     | "1/3 cup"
  spoon     | "1 tsp"
  jug       | "250 ml"
}

test "every measure counts, in its order, however they're split among options" (
  lists: List<(Bool, List<Owned>)>,
) {
  set_up(custard, ["--serves=7", "--scale=1 g"])
  var expected = List<Str>()
  for (is_short, owned) in lists {
    labels = owned.map(measure => measure.label)
    Env.arguments.append([if is_short { "-m" } else { "--measures" }, labels.join(", ")])
    expected.extend(labels)
  }

  request = read_request(cli.read<Options>("spoon"))
  expect request.measures.map(measure => measure.label()).join(", ") == expected.join(", ")
}

test "a second --serves or --scale replaces the first" {
  options: List<Str> = ["--serves", "2", "--scale", "1 oz", "--serves", "6", "--scale", "5 g"]
  expect spoon("serves 4\n200 g rice\n", options) == 0
  expect Stdout.out == """
    Makes 6 servings (1 1/2 × the recipe)

    rice  300 g  = on the scale

    No compromises.

    """
}

test "any other option that's given twice keeps its last value" {
  first: List<Str> = ["-s", "2", "--scale", "1 oz", "--stray", "0%", "--nearby", "35%"]
  last: List<Str> = ["-s", "9", "--scale", "100 g", "--stray", "15%", "--nearby", "0%"]
  expect spoon("serves 4\n100 g rice\n", first + last) == 0
  expect Stdout.out == """
    Makes 9 servings (2 1/4 × the recipe)

    rice  200 g  = on the scale

    Compromises:
    - rice: about 11.1% less than this batch calls for (15% allowed).
    - Every ingredient is short, so this really makes at most 8 servings.

    """
}

test "either measures or a scale has to be given" {
  expect spoon("serves 2\n1 whole egg\n", ["--serves", "4"]) == 2
  expect complained("spoon: --measures is needed")
}

test "it exits with 2 for a bad option" {
  options: List<Str> = each(
    ["--serves=0", cup_and_tsp],
    ["--serves=six", cup_and_tsp],
    ["--measures=5 g", "--serves=7"],
    ["--scale=1/2 oz", "--serves=7", cup_and_tsp],
    ["--stray=5", "--serves=7", cup_and_tsp],
    ["--nearby=100%", "--serves=7", cup_and_tsp],
  )
  expect spoon(custard, options) == 2 and complained("spoon: {options[0].cut('=').0}")
}

test "a bad measure is refused, whichever --measures has it" {
  (first, last) = each(("5 g", "1 cup"), ("1 cup", "5 g"))
  expect spoon("serves 4\n1 cup milk\n", ["-s", "4", "-m", first, "-m", last]) == 2
  expect complained("--measures: \"5 g\" isn't a measure")
}

// **Lines that are read.**

test "a recipe may be pasted, with CR LF, capitals, long names and typeset fractions" {
  text = "Title: Tortilla soup\r\nServes: 2\r\n½ whole onion\r\n1½ Cups stock\r\n"
    + "1 Tablespoon plus 1 tsp. oil, ±0%\r\n1 whole L egg\r\n2 whole whole-wheat tortillas\r\n"
  expect spoon(text, ["-s", "4", spoons]) == 0
  expect Stdout.out == """
    Tortilla soup
    Makes 4 servings (2 × the recipe)

    onion                  1
    stock                  3 cups          = 3 × 1 cup
    oil                    2 tbsp + 2 tsp  = 2 × 1 tbsp, 2 × 1 tsp
    L egg                  2
    whole-wheat tortillas  4

    No compromises.

    """
}

test "titles, comments, sums and tolerances may hold numbers" {
  text = """
    title Syrup for 2
    # about 225 g
    serves 2
    1 cup + 2 tbsp sugar +-0%
    1 whole lemon +-0%
    """
  expect spoon(text, ["-s", "4", cup_and_tbsp]) == 0
  expect Stdout.out == """
    Syrup for 2
    Makes 4 servings (2 × the recipe)

    sugar  2 1/4 cups  = 2 × 1 cup, 4 × 1 tbsp
    lemon  2

    No compromises.

    """
}

test "a percentage, a size or a brand stays in the name" {
  text = "serves 2\n1 cup 2% milk\n1 whole 14-oz can\n1 cup 1 1/2-inch cubes\n1 cup V8 juice\n"
  expect spoon(text, ["-s", "4", cup_and_tbsp]) == 0
  expect Stdout.out == """
    Makes 4 servings (2 × the recipe)

    2% milk           2 cups  = 2 × 1 cup
    14-oz can         2
    1 1/2-inch cubes  2 cups  = 2 × 1 cup
    V8 juice          2 cups  = 2 × 1 cup

    No compromises.

    """
}

test "amounts that only look like the doubtful ones are scaled" {
  text = """
    serves 4
    3/2 cups milk +-0%
    11/16 cup sugar +-0%
    1.500 kg flour
    1.5 g yeast
    0.625 ml almond extract
    """
  measures = "1 cup, 1/4 cup, 1 tbsp, 1/4 tsp"
  expect spoon(text, ["--serves", "8", "--measures", measures, "--scale", "1 g"]) == 0
  expect Stdout.out == """
    Makes 8 servings (2 × the recipe)

    milk            3 cups          = 3 × 1 cup
    sugar           1 cup + 6 tbsp  = 1 × 1 cup, 1 × 1/4 cup, 2 × 1 tbsp
    flour           3000 g          = on the scale
    yeast           3 g             = on the scale
    almond extract  1/4 tsp         = 1 × 1/4 tsp

    No compromises.

    """
}

test "no number is doubtful in an option, a tolerance, a size or the serves line" {
  text = "serves 11/2\n2.5 ml rum +-11/2%\n2.5 g 11/2-inch chillies\n"
  options: List<Str> = ["-s", "22/2", "-m", "1.250 ml, 21/2 tsp", "--scale", "1.250 g"]
  expect spoon(text, options + ["--stray", "11/2%", "--nearby", "11/2%"]) == 0
  expect Stdout.out == """
    Makes 11 servings (2 × the recipe)

    rum                 5 ml  = 4 × 1 1/4 ml
    11/2-inch chillies  5 g   = on the scale

    No compromises.

    """
}

test "a tolerance with a typeset minus counts" {
  text = "serves 4\n1 cup flour +/−1%\n1 whole egg\n"
  expect spoon(text, ["--serves", "4", "--measures", "250 ml"]) == 0
  expect Stdout.out == """
    Makes about 4.1 servings (exactly 4 38/303, or 1 19/606 × the recipe)

    flour  250 ml  = 1 × 250 ml
    egg    1

    Compromises:
    - The yield is about 3.1% more than the 4 servings wanted.
    - flour: 1% more than this batch calls for (1% allowed).
    - egg: about 3% less than this batch calls for (5% allowed).

    """
}

// **Bad recipes, which exit with 2.**

test "it exits with 2 for a bad recipe" {
  options: List<Str> = ["-s", "7", cup_and_tsp]
  expect spoon(none, options) == 2 and complained("no such file")
  expect spoon(concat(["serves 9\n1 cup cr", [0xe8], "me\n"]), options) == 2
  expect complained("isn't UTF-8")
  expect spoon("serves 9\n2 sticks butter\n", options) == 2
  expect complained("line 2: expected cups, tbsp, tsp, ml, l, g, kg, oz, lb or whole")
}

test "a bad line's message lists the units if a good number has none after it" {
  line = each("8 fl oz milk", "2 heaped tbsp sugar")
  expect spoon("serves 4\n{line}\n", ["--serves", "8", spoons]) == 2
  expect complained("line 2: expected cups, tbsp")
}

test "a bad line's message blames the number if that's what's wrong" {
  amount = each("0 cups", "1-1/2 cups", "1 to 2 cups")
  expect spoon("serves 4\n{amount} milk\n", ["--serves", "8", spoons]) == 2
  expect complained("line 2: expected an amount above 0")
}

test "a fraction that may have lost its space is refused" {
  expect spoon("serves 4\n1 whole egg\n11/2 cups flour\n", ["--serves", "8", spoons]) == 2
  expect complained("line 3: ") and complained("space")
}

test "a point that may mark thousands is refused" {
  amount = each("1.500 g", "12 cups (1.500 g)")
  expect spoon("serves 4\n{amount} flour\n", ["--serves", "8", "--scale", "1 g"]) == 2
  expect complained("line 2: ") and complained("thousands")
}

test "a weight that's added to a volume is bad input" {
  text = "serves 4\n1 whole egg\n1 cup + 50 g flour\n"
  expect spoon(text, ["--serves", "8", "--measures", "1 cup", "--scale", "1 g"]) == 2
  expect complained("line 3: a weight and a volume can't be added together")
}

test "two volumes that disagree are bad input" {
  text = "serves 2\n1 cup (240 ml) water\n1 cup (100 ml) milk\n"
  expect spoon(text, ["--serves", "4", "--measures", "1 cup", "--scale", "1 g"]) == 2
  expect complained("line 3: the amount in parentheses is more than 15% away from the first")
}

test "a second amount that isn't a weight or a volume is refused, with what to do about it" {
  text = """
    serves 2
    1 cup (120 g) flour
    1 cup (2 sticks) butter
    2 whole eggs plus 1 yolk
    """
  expect spoon(text, ["-s", "4", "-m", "1 cup"]) == 2
  expect complained("line 3: the name has an amount in it, which wouldn't be scaled")
  expect complained("take it out, give it a line of its own, or write a size with a hyphen")
}

test "an amount in a name is refused, whether it's added, in parentheses or a range" {
  line = each(
    "2 whole eggs plus 1 yolk +-10%",
    "1 cup oil plus 2tbsp",
    "1/4 cup butter (½ stick)",
    "1 cup 2% milk (240ml)",
    "1 cup mashed banana, from 2-3 bananas",
  )
  expect spoon("serves 2\n1 cup milk\n{line}\n", ["-s", "4", cup_and_tbsp]) == 2
  expect complained("line 3: the name has an amount in it, which wouldn't be scaled")
}

test "a refused name can't send control characters to the terminal" {
  text = "title \u{1b}[2J\nserves 7\n1 cup + 1 tsp \u{1b}[2J\n"
  expect spoon(text, ["-s", "7", cup_and_tsp]) == 2
  expect complained("line 3") and not Stderr.bytes.contains("\u{1b}")
}

test "a percentage at the end of a line needs its +-" {
  expect spoon("serves 4\n1 cup flour 2%\n", ["--serves", "8", "--measures", "1 cup"]) == 2
  expect complained("line 2: a percentage at the end needs +- before it")
}

test "a tolerance in parentheses is refused, whichever its minus" {
  text = "serves 4\n1 cup flour (+/{each("-", "−")}1%)\n1 whole egg\n"
  expect spoon(text, ["--serves", "4", "--measures", "250 ml"]) == 2
  expect complained("line 2: expected a percentage below 100%")
}

// **Weighing.**

const shortbread: Str = embed "../recipes/shortbread.txt"

test "README.md's shortbread is weighed and scooped as it shows" {
  expect spoon(shortbread, ["-s", "12", "-m", "1 cup, 1/4 tsp, 7.5 ml", "--scale", "5 g"]) == 0
  expect Stdout.out == """
    Shortbread
    Makes 12 servings (1 1/2 × the recipe)

    flour   360 g      = on the scale
    butter  340 g      = on the scale
    sugar   150 g      = on the scale
    salt    3/4 tsp    = 3 × 1/4 tsp
    milk    22 1/2 ml  = 3 × 7 1/2 ml

    Compromises:
    - butter: about 0.1% less than this batch calls for (5% allowed).

    """
}

test "a weight is printed in the scale's unit, as a decimal" {
  text =
    "serves 4\n1 lb + 4 oz ground beef\n0.5 kg tomatoes\n3 ounces (85 g) cheese\n2 whole onions\n"
  expect spoon(text, ["--serves", "6", "--scale", "0.1 oz"]) == 0
  expect Stdout.out == """
    Makes 6 servings (1 1/2 × the recipe)

    ground beef  30 oz    = on the scale
    tomatoes     26.5 oz  = on the scale
    cheese       4.5 oz   = on the scale
    onions       3

    Compromises:
    - tomatoes: about 0.2% more than this batch calls for (5% allowed).

    """
}

test "each ingredient is weighed or scooped, whichever is handier" {
  text = """
    serves 24
    2 1/4 cups (270 g) flour
    225g butter
    2/3 cup sugar
    2 whole eggs
    1 tsp (6 g) salt
    2/3 cup (120 g) chocolate chips
    """
  expect spoon(text, ["--serves", "36", spoons, "--scale", "5 g"]) == 0
  expect Stdout.out == """
    Makes 36 servings (1 1/2 × the recipe)

    flour            405 g      = on the scale
    butter           340 g      = on the scale
    sugar            1 cup      = 1 × 1 cup
    eggs             3
    salt             1 1/2 tsp  = 1 × 1 tsp, 1 × 1/2 tsp
    chocolate chips  180 g      = on the scale

    Compromises:
    - butter: about 0.7% more than this batch calls for (5% allowed).

    """
}

test "one exact scoop beats weighing that strays, and weighing wins a tie" {
  text = """
    serves 4
    1 cup (121 g) flour
    2 cups (242 g) oats
    1/4 cup (50 g) sugar
    1 whole egg +-0%
    """
  expect spoon(text, ["--serves", "4", "--measures", "1 cup, 1/4 cup", "--scale", "5 g"]) == 0
  expect Stdout.out == """
    Makes 4 servings (1 × the recipe)

    flour  1 cup  = 1 × 1 cup
    oats   240 g  = on the scale
    sugar  50 g   = on the scale
    egg    1

    Compromises:
    - oats: about 0.8% less than this batch calls for (5% allowed).

    """
}

test "without a scale, a line's volume is scooped" {
  text = """
    serves 8
    240 g (2 cups) gram flour
    1/2 cup (113 g) butter
    120 ml milk
    1 cup (250 ml) cream
    1 whole pound cake
    """
  expect spoon(text, ["--serves", "16", spoons]) == 0
  expect Stdout.out == """
    Makes 16 servings (2 × the recipe)

    gram flour  4 cups  = 4 × 1 cup
    butter      1 cup   = 1 × 1 cup
    milk        1 cup   = 1 × 1 cup
    cream       2 cups  = 2 × 1 cup
    pound cake  2

    No compromises.

    """
}

test "the batch moves to suit the scale" {
  text = "serves 4\n400 g flour\n10 g yeast\n1 cup (240 g) water\n"
  expect spoon(text, ["--serves", "5", "--measures", "1 cup", "--scale", "5 g"]) == 0
  expect Stdout.out == """
    Makes 6 servings (1 1/2 × the recipe)

    flour  600 g  = on the scale
    yeast  15 g   = on the scale
    water  360 g  = on the scale

    Compromises:
    - The yield is 20% more than the 5 servings wanted.

    """
}

// **The "Makes" line.**

test "a yield that's hard to read is led by a rounded figure" {
  expect spoon("serves 4\n4 lb chicken\n", ["--serves", "8", "--scale", "1 g"]) == 0
  expect Stdout.out == """
    Makes about 8 servings (exactly 8 1/2268, or 2 1/9072 × the recipe)

    chicken  3629 g  = on the scale

    Compromises:
    - The yield is under 0.1% more than the 8 servings wanted.

    """
}

test "a rounded yield has one place, and the word after it goes by that figure" {
  (wanted, made) = each(
    ("8.10", "8 1/10 servings (8 1/10"),
    ("8 1/11", "about 8.1 servings (exactly 8 1/11, or 8 1/11"),
    ("9.95", "about 10 servings (exactly 9 19/20, or 9 19/20"),
    ("1.05", "about 1.1 servings (exactly 1 1/20, or 1 1/20"),
    ("1.04", "about 1 serving (exactly 1 1/25, or 1 1/25"),
    ("0.05", "about 0.1 serving (exactly 1/20, or 1/20"),
    ("1/21", "under 0.1 serving (exactly 1/21, or 1/21"),
  )
  expect spoon("serves 1\n23100 g rice\n", ["--serves", wanted, "--scale", "1 g"]) == 0
  expect Stdout.out.starts_with("Makes {made} × the recipe)\n")
}

test "a yield that's rounded to be read is no compromise" {
  expect spoon("serves 25\n2500 g rice\n", ["--serves", "1.04", "--scale", "1 g"]) == 0
  expect Stdout.out == """
    Makes about 1 serving (exactly 1 1/25, or 26/625 × the recipe)

    rice  104 g  = on the scale

    No compromises.

    """
}

// **What a batch really makes.**

test "twice a recipe for 4 is said to feed 8, though 9 were wanted" {
  text = "serves 4\n1 cup rice\n1 cup beans\n"
  expect spoon(text, ["-s", "9", "-m", "1 cup", "--nearby", "0%", "--stray", "15%"]) == 0
  expect Stdout.out == """
    Makes 9 servings (2 1/4 × the recipe)

    rice   2 cups  = 2 × 1 cup
    beans  2 cups  = 2 × 1 cup

    Compromises:
    - rice: about 11.1% less than this batch calls for (15% allowed).
    - beans: about 11.1% less than this batch calls for (15% allowed).
    - Every ingredient is short, so this really makes at most 8 servings.

    """
}

test "a recipe for 24 that's printed as written is said to feed 24" {
  text = "serves 24\n1 whole egg\n2 cups flour\n1 cup sugar\n1/2 tsp salt\n"
  expect spoon(text, ["--serves", "17", spoons]) == 0
  expect Stdout.out == """
    Makes about 23 servings (exactly 22 19/20, or 153/160 × the recipe)

    egg    1
    flour  2 cups   = 2 × 1 cup
    sugar  1 cup    = 1 × 1 cup
    salt   1/2 tsp  = 1 × 1/2 tsp

    Compromises:
    - The yield is 35% more than the 17 servings wanted.
    - egg: about 4.6% more than this batch calls for (5% allowed).
    - flour: about 4.6% more than this batch calls for (5% allowed).
    - sugar: about 4.6% more than this batch calls for (5% allowed).
    - salt: about 4.6% more than this batch calls for (5% allowed).
    - Every ingredient is over, so this really makes at least 24 servings.

    """
}

test "a short batch makes at most the largest of its ingredients' own yields" {
  text = "serves 10\n2 1/2 cups rice\n3 1/3 cups stock\n"
  expect spoon(text, ["-s", "10", "-m", "1 cup", "--nearby", "0%", "--stray", "20%"]) == 0
  expect Stdout.out == """
    Makes 10 servings (1 × the recipe)

    rice   2 cups  = 2 × 1 cup
    stock  3 cups  = 3 × 1 cup

    Compromises:
    - rice: 20% less than this batch calls for (20% allowed).
    - stock: 10% less than this batch calls for (20% allowed).
    - Every ingredient is short, so this really makes at most 9 servings.

    """
}

test "a batch that's over makes at least the smallest of its ingredients' own yields" {
  text = "serves 10\n5/6 cup rice\n1 7/8 cups stock\n"
  expect spoon(text, ["-s", "10", "-m", "1 cup", "--nearby", "0%", "--stray", "20%"]) == 0
  expect Stdout.out == """
    Makes 10 servings (1 × the recipe)

    rice   1 cup   = 1 × 1 cup
    stock  2 cups  = 2 × 1 cup

    Compromises:
    - rice: 20% more than this batch calls for (20% allowed).
    - stock: about 6.7% more than this batch calls for (20% allowed).
    - Every ingredient is over, so this really makes at least 10 2/3 servings.

    """
}

test "a recipe with one ingredient is given its real yield in the same words" {
  text = "serves 1\n1 whole egg\n"
  expect spoon(text, ["-s", "1.25", "-m", "1 cup", "--nearby", "0%", "--stray", "20%"]) == 0
  expect Stdout.out == """
    Makes 1 1/4 servings (1 1/4 × the recipe)

    egg  1

    Compromises:
    - egg: 20% less than this batch calls for (20% allowed).
    - Every ingredient is short, so this really makes at most 1 serving.

    """
}

test "a whole ingredient counts toward the real yield like any other" {
  text = "serves 4\n1 cup rice\n1 whole egg\n"
  expect spoon(text, ["-s", "9", "-m", "1 cup", "--nearby", "5%", "--stray", "15%"]) == 0
  expect Stdout.out == """
    Makes about 8.6 servings (exactly 8 11/20, or 2 11/80 × the recipe)

    rice  2 cups  = 2 × 1 cup
    egg   2

    Compromises:
    - The yield is 5% less than the 9 servings wanted.
    - rice: about 6.4% less than this batch calls for (15% allowed).
    - egg: about 6.4% less than this batch calls for (15% allowed).
    - Every ingredient is short, so this really makes at most 8 servings.

    """
}

test "a weighed ingredient counts toward the real yield like any other" {
  text = "serves 4\n100 g rice +-15%\n1 whole egg +-15%\n"
  expect spoon(text, ["--serves", "9", "--scale", "100 g", "--nearby", "0%"]) == 0
  expect Stdout.out == """
    Makes 9 servings (2 1/4 × the recipe)

    rice  200 g  = on the scale
    egg   2

    Compromises:
    - rice: about 11.1% less than this batch calls for (15% allowed).
    - egg: about 11.1% less than this batch calls for (15% allowed).
    - Every ingredient is short, so this really makes at most 8 servings.

    """
}

test "a note and an own yield come from the amount of the kind that's used" {
  text = "serves 4\n1 cup (100 g) rice +-15%\n"
  expect spoon(text, ["--serves", "9", "--scale", "100 g", "--nearby", "0%"]) == 0
  expect Stdout.out.contains("- rice: about 11.1% less") and Stdout.out.contains("at most 8 serv")
}

test "no other yield is given if some ingredients are short and others over" {
  text = "serves 10\n5/6 cup rice\n2 1/8 cups stock\n"
  expect spoon(text, ["-s", "10", "-m", "1 cup", "--nearby", "0%", "--stray", "20%"]) == 0
  expect Stdout.out == """
    Makes 10 servings (1 × the recipe)

    rice   1 cup   = 1 × 1 cup
    stock  2 cups  = 2 × 1 cup

    Compromises:
    - rice: 20% more than this batch calls for (20% allowed).
    - stock: about 5.9% less than this batch calls for (20% allowed).

    """
}

test "no other yield is given if an ingredient is exact" {
  text = "serves 10\n1 cup rice\n2 1/8 cups stock\n"
  expect spoon(text, ["-s", "10", "-m", "1 cup", "--nearby", "0%", "--stray", "20%"]) == 0
  expect Stdout.out == """
    Makes 10 servings (1 × the recipe)

    rice   1 cup   = 1 × 1 cup
    stock  2 cups  = 2 × 1 cup

    Compromises:
    - stock: about 5.9% less than this batch calls for (20% allowed).

    """
}

// **Never too few.**

const cookies: Str = embed "../recipes/cookies.txt"

test "40 cookies are rounded down to 36 if fewer will do" {
  expect spoon(cookies, ["--serves", "40", spoons]) == 0
  expect Stdout.out == """
    Makes 36 servings (1 1/2 × the recipe)

    flour    3 1/3 cups      = 3 × 1 cup, 1 × 1/3 cup
    butter   1 1/2 cups      = 1 × 1 cup, 1 × 1/2 cup
    sugar    1 cup + 2 tbsp  = 1 × 1 cup, 2 × 1 tbsp
    eggs     3
    vanilla  1 1/2 tsp       = 1 × 1 tsp, 1 × 1/2 tsp

    Compromises:
    - The yield is 10% less than the 40 servings wanted.
    - flour: about 1.2% less than this batch calls for (5% allowed).

    """
}

test "at least 40 cookies are rounded up to 48" {
  expect spoon(cookies, ["--serves", "40", spoons, "--at-least"]) == 0
  expect Stdout.out == """
    Makes 48 servings (2 × the recipe)

    flour    4 1/2 cups  = 4 × 1 cup, 1 × 1/2 cup
    butter   2 cups      = 2 × 1 cup
    sugar    1 1/2 cups  = 1 × 1 cup, 1 × 1/2 cup
    eggs     4
    vanilla  2 tsp       = 2 × 1 tsp

    Compromises:
    - The yield is 20% more than the 40 servings wanted.

    """
}

test "exactly the servings wanted is enough" {
  expect spoon(cookies, ["--serves", "48", spoons, "--at-least"]) == 0
  expect Stdout.out == """
    Makes 48 servings (2 × the recipe)

    flour    4 1/2 cups  = 4 × 1 cup, 1 × 1/2 cup
    butter   2 cups      = 2 × 1 cup
    sugar    1 1/2 cups  = 1 × 1 cup, 1 × 1/2 cup
    eggs     4
    vanilla  2 tsp       = 2 × 1 tsp

    No compromises.

    """
}

const batter = "1 whole egg\n1 1/2 cups flour\n1 1/4 cups milk\n1 tbsp sugar\n"

test "a batch that's enough may be as far above as --nearby allows by default" {
  expect spoon("serves 9\n{batter}", ["--serves", "20", spoons, "--at-least"]) == 0
  expect Stdout.out == """
    Makes 27 servings (3 × the recipe)

    egg    3
    flour  4 1/2 cups  = 4 × 1 cup, 1 × 1/2 cup
    milk   3 3/4 cups  = 3 × 1 cup, 1 × 1/2 cup, 1 × 1/4 cup
    sugar  3 tbsp      = 3 × 1 tbsp

    Compromises:
    - The yield is 35% more than the 20 servings wanted.

    """
}

test "a wider --nearby lets a batch be further above" {
  expect spoon("serves 4\n{batter}", ["-s", "5", spoons, "--nearby", "60%", "--at-least"]) == 0
  expect Stdout.out == """
    Makes 8 servings (2 × the recipe)

    egg    2
    flour  3 cups      = 3 × 1 cup
    milk   2 1/2 cups  = 2 × 1 cup, 1 × 1/2 cup
    sugar  2 tbsp      = 2 × 1 tbsp

    Compromises:
    - The yield is 60% more than the 5 servings wanted.

    """
}

test "a batch that's enough may be weighed" {
  text = "serves 8\n225 g butter\n1 cup (200 g) sugar\n4 whole eggs\n250 g flour\n"
  expect spoon(text, ["--serves", "11", spoons, "--scale", "5 g", "--at-least"]) == 0
  expect Stdout.out == """
    Makes 12 servings (1 1/2 × the recipe)

    butter  340 g  = on the scale
    sugar   300 g  = on the scale
    eggs    6
    flour   375 g  = on the scale

    Compromises:
    - The yield is about 9.1% more than the 11 servings wanted.
    - butter: about 0.7% more than this batch calls for (5% allowed).

    """
}

test "an ingredient may be short in a batch that's enough" {
  text = "serves 4\n2 whole eggs\n1 cup milk\n1/4 cup butter +-15%\n"
  expect spoon(text, ["--serves", "6", "--measures", "1 cup, 1/2 cup, 1/3 cup", "--at-least"]) == 0
  expect Stdout.out == """
    Makes 6 servings (1 1/2 × the recipe)

    eggs    3
    milk    1 1/2 cups  = 1 × 1 cup, 1 × 1/2 cup
    butter  1/3 cup     = 1 × 1/3 cup

    Compromises:
    - butter: about 11.1% less than this batch calls for (15% allowed).

    """
}

test "one ingredient that's enough makes the batch enough" {
  text = "serves 4\n1 cup rice +-15%\n2 cups stock +-15%\n"
  expect spoon(text, ["-s", "9", "-m", "1 cup, 1 tbsp", "--nearby", "0%", "--at-least"]) == 0
  expect Stdout.out == """
    Makes 9 servings (2 1/4 × the recipe)

    rice   2 cups  = 2 × 1 cup
    stock  5 cups  = 5 × 1 cup

    Compromises:
    - rice: about 11.1% less than this batch calls for (15% allowed).
    - stock: about 11.1% more than this batch calls for (15% allowed).

    """
}

// **Requests that no batch meets, which exit with 1.**

test "it exits with 1 if no nearby batch works" {
  expect spoon(custard, ["-s", "7", cup_and_tsp, "--nearby=20%"]) == 1
  expect complained("- egg: 7/9 (0% allowed)")
}

test "it exits with 1 if no nearby batch makes enough" {
  expect spoon("serves 4\n{batter}", ["-s", "5", spoons, "--nearby", "10%", "--at-least"]) == 1
  expect complained("spoon: no batch within 10% of 5 servings makes enough.\n")
  expect complained("closely enough:\n- egg: 1 1/4 (5% allowed)\nLet")
}

test "a batch that really makes 8 is refused if at least 9 are wanted" {
  text = "serves 4\n1 cup rice +-15%\n1 cup beans +-15%\n"
  expect spoon(text, ["-s", "9", "-m", "1 cup", "--nearby", "0%", "--at-least"]) == 1
  expect complained("makes enough.\nFor 9 servings, every ingredient would be short.\nLet")
}

test "a refusal gives a volume in the unit that its line begins with" {
  text = "serves 2\n0.3 litres stock\n10ml + 1/4 tsp rum\n1 tbsp + 5 ml oil\n"
  expect spoon(text, ["-s", "4", "-m", ""]) == 1
  expect complained("- stock: 3/5 l (5% allowed)\n- rum: 22 1/2 ml (5% allowed)\n")
  expect complained("- oil: 2 tbsp + 2 tsp (5% allowed)\n")
}

test "a weight is never scooped, and a refusal gives it in the unit that its line begins with" {
  text = "serves 2\n1 pound + 6 oz beef\n1/3 kilogram rice\n112.5g butter\n1 cup milk\n"
  expect spoon(text, ["-s", "4", cup_and_tbsp]) == 1 and not Stderr.bytes.contains("milk")
  expect complained("- beef: 2 3/4 lb (5% allowed)\n- rice: 2/3 kg (5% allowed)\n")
  expect complained("- butter: 225 g (5% allowed)\n")
}

test "a refusal gives the first of a line's two amounts" {
  expect spoon("serves 2\n6 g (1 tsp) salt\n1 tsp (4 g) sugar\n", ["-s", "4", "-m", "1 cup"]) == 1
  expect complained("- salt: 12 g (5% allowed)\n- sugar: 2 tsp (5% allowed)\n")
}

test "a scale can't measure a volume, or less than a step" {
  text = "serves 2\n1 cup milk\n1 g saffron +-99%\n50 g rice\n"
  expect spoon(text, ["--serves", "4", "--scale", "5 g"]) == 1
  expect complained("enough:\n- milk: 2 cups (5% allowed)\n- saffron: 2 g (99% allowed)\nLet")
}

test "a weight with no scale is refused, with both ways out" {
  text = "serves 4\n1 pound {each("", "(454 g) ")}ground beef\n2 cups (400 g) rice\n"
  expect spoon(text, ["--serves", "6", spoons]) == 1 and Stdout.out == ""
  expect Stderr.bytes.utf8() == """
    spoon: no batch within 35% of 6 servings works.
    For 6 servings, these can't be measured closely enough:
    - ground beef: 1 1/2 lb (5% allowed)
    Let them stray further, or try other measures or a wider --nearby.
    A weight needs a scale, as in --scale "5 g", or else a volume in parentheses, as in "120 g (1 cup) flour".

    """
}

test "a refusal doesn't advise a scale if there is one, or if the line has a volume" {
  (line, option) = each(("1 g salt", "--scale=5 g"), ("6 g (1 tsp) salt", "--measures=1 cup"))
  expect spoon("serves 2\n{line}\n", ["--serves", "2", option]) == 1
  expect complained("- salt") and not complained("--scale")
}

// **When the output or the search fails.**

test "it exits with 3 if the output is lost" {
  Stdout.lost = true
  expect spoon(custard, ["-s", "7", cup_and_tsp]) == 3
}

test "it exits with 4, and prints no recipe, if the search goes wrong" {
  proposal = Proposal { servings: Fraction(7), portions: [:items(Nat.from_u64(1)), :scoops([])] }
  Search.best_batch.answer_next(each(:ok(:found(proposal)), :ok(:stuck([])), :malformed))
  expect spoon(custard, ["-s", "7", cup_and_tsp]) == 4 and complained("the search")
}

test "it exits with 4 if Python raises an exception" {
  Search.best_batch.answer_next(:failed(glue.LibraryError { message: "division by zero" }))
  expect spoon(custard, ["-s", "7", cup_and_tsp]) == 4
  expect complained("the search failed: division by zero")
}
