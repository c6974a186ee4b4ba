// These tests run the real main, and the real Python.
import big { Nat }
import glue
import system { FakeDisk, FakeEnv, FakeStdout }
import unix { FakeStderr }
import ./fraction { Fraction }
import ./plan { Proposal }
import ./search { Search }

fn recipes() -> FakeDisk {
  var disk = FakeDisk.new()
  disk.files["custard"] = copy "serves 9\n1 whole egg +-0%\n1 cup + 1 tsp milk\n".bytes
  disk.files["weighed"] = copy "serves 9\n200 g butter\n".bytes
  disk.files["latin1"] = concat(["serves 9\n1 cup cr", [0xe8], "me\n"])
  disk.files["escape"] = copy "title \u{1b}[2J\nserves 7\n1 cup + 1 tsp \u{1b}[J\n".bytes
  disk.files["numbered"] = copy "title \u{1b}[2J\nserves 7\n1 cup + 1 tsp \u{1b}[2J\n".bytes
  disk
}

with Env = FakeEnv.new(),
  Fs, Disk = recipes(),
  Stderr = FakeStderr.new(),
  Stdout, Console = FakeStdout.new()

// Asks for 7 servings, unless `option` says otherwise, and returns the exit code.
fn spoon(file: Str, option: Str = "--stray=5%") -> u8 {
  Env.arguments = [file, option]
  if not option.starts_with("--serves") { Env.arguments.push("--serves=7") }
  if not option.starts_with("--measures") { Env.arguments.push("--measures=1 cup, 1 tsp") }
  main()
}

fn complained(words: Str) -> Bool { Stdout.out == "" and Stderr.bytes.contains(words) }

test "nobody measures seven ninths of an egg" {
  expect spoon("custard") == 0
  expect Stdout.out == """
    Makes 9 servings (1 × the recipe)

    egg   1
    milk  1 cup  = 1 × 1 cup

    Compromises:
    - The yield is about 28.6% more than the 7 servings wanted.
    - milk: about 2% less than this batch calls for (5% allowed).

    """
}

test "--stray covers the ingredients that don't say" {
  expect spoon("custard", "--stray=0%") == 0 and Stdout.out.contains("= 1 × 1 cup, 1 × 1 tsp")
}

test "it exits with 1 if no nearby batch works" {
  expect spoon("custard", "--nearby=20%") == 1 and complained("- egg: 7/9 (0% allowed)")
}

test "it exits with 2 for a bad option" {
  option = each("--serves=0", "--serves=six", "--measures=5 ml", "--stray=5", "--nearby=100%")
  expect spoon("custard", option) == 2 and complained("spoon: {option.cut('=').0}")
}

test "it exits with 2 for a bad recipe" {
  expect spoon("missing") == 2 and complained("no such file")
  expect spoon("latin1") == 2 and complained("isn't UTF-8")
  expect spoon("weighed") == 2 and complained("line 2: expected cups")
}

// Scales a recipe for 2 to 4 servings, and returns the exit code.
fn double(text: Str, measures: Str = "1 cup, 1 tbsp") -> u8 {
  Fs.files["recipe"] = copy text.bytes
  Env.arguments = ["recipe", "--serves", "4", "--measures", measures]
  main()
}

test "a second amount on a line is refused, with what to do about it" {
  text = """
    serves 2
    1 cup (120 g) flour
    1 cup (2 sticks) butter
    2 whole eggs plus 1 yolk
    """
  expect double(text, "1 cup") == 2
  expect complained("line 2: the name has an amount in it, which wouldn't be scaled")
  expect complained("take it out, give it a line of its own, or write a size with a hyphen")
}

test "a second amount is refused however it's written" {
  line = each(
    "2 whole eggs plus 1 yolk +-10%",
    "1 cup oil plus 2tbsp",
    "1/4 cup butter (½ stick)",
    "1 cup 2% milk (240ml)",
    "1 cup mashed banana, from 2-3 bananas",
  )
  expect double("serves 2\n1 cup milk\n{line}\n") == 2
  expect complained("line 3: the name has an amount in it, which wouldn't be scaled")
}

test "a percentage, a size or a brand stays in the name" {
  text = "serves 2\n1 cup 2% milk\n1 whole 14-oz can\n1 cup 1 1/2-inch cubes\n1 cup V8 juice\n"
  expect double(text) == 0
  expect Stdout.out == """
    Makes 4 servings (2 × the recipe)

    2% milk           2 cups  = 2 × 1 cup
    14-oz can         2
    1 1/2-inch cubes  2 cups  = 2 × 1 cup
    V8 juice          2 cups  = 2 × 1 cup

    No compromises.

    """
}

test "titles, comments, sums and tolerances may hold numbers" {
  text = """
    title Syrup for 2
    # about 225 g
    serves 2
    1 cup + 2 tbsp sugar +-0%
    1 whole lemon +-0%
    """
  expect double(text) == 0
  expect Stdout.out == """
    Syrup for 2
    Makes 4 servings (2 × the recipe)

    sugar  2 1/4 cups  = 2 × 1 cup, 4 × 1 tbsp
    lemon  2

    No compromises.

    """
}

test "every row and every compromise of a long recipe is printed" {
  names = List.filled_by(400, at => "x{at}")
  expect double(
    "serves 2\n1 whole egg +-0%\n" + names.map(name => "49 tsp {name}\n").join(""),
    "1 cup",
  ) == 0
  for name in names {
    expect Stdout.out.contains("\n{name.pad_end(4)}  2 cups  = 2 × 1 cup\n")
    expect Stdout.out.contains(
      "\n- {name}: about 2% less than this batch calls for (5% allowed).\n"
    )
  }
}

test "it exits with 4, and prints no recipe, if the search goes wrong" {
  proposal = Proposal { servings: Fraction(7), portions: [:items(Nat.from_u64(1)), :scoops([])] }
  Search.best_batch.answer_next(each(:ok(:found(proposal)), :ok(:stuck([])), :malformed))
  expect spoon("custard") == 4 and complained("the search")
}

test "it exits with 4 if Python raises an exception" {
  Search.best_batch.answer_next(:failed(glue.LibraryError { message: "division by zero" }))
  expect spoon("custard") == 4 and complained("the search failed: division by zero")
}

test "a recipe can't send control characters to the terminal" {
  expect spoon("escape") == 0 and not Stdout.out.contains("\u{1b}")
}

test "a refused name can't send control characters to the terminal" {
  expect spoon("numbered") == 2 and complained("line 3") and not Stderr.bytes.contains("\u{1b}")
}

test "it exits with 3 if the output is lost" {
  Stdout.lost = true
  expect spoon("custard") == 3
}
