// These tests run the real main, and the real Python.
import big { Nat }
import system { FakeDisk, FakeEnv, FakeStdout }
import unix { FakeStderr }
import ./fraction { Fraction }
import ./plan { Proposal }
import ./search { Search }

fn recipes() -> FakeDisk {
  var disk = FakeDisk.new()
  disk.files["custard"] = copy "serves 9\n1 whole egg +-0%\n1 cup + 1 tsp milk\n".bytes
  disk.files["weighed"] = copy "serves 9\n200 g butter\n".bytes
  disk.files["latin1"] = concat(["serves 9\n1 cup cr", [0xe8], "me\n"])
  disk.files["escape"] = copy "title \u{1b}[2J\nserves 7\n1 cup + 1 tsp \u{1b}[2J\n".bytes
  disk
}

with Env = FakeEnv.new(),
  Fs, Disk = recipes(),
  Stderr = FakeStderr.new(),
  Stdout, Console = FakeStdout.new()

// Asks for 7 servings, unless `option` says otherwise, and returns the exit code.
fn spoon(file: Str, option: Str = "--stray=5%") -> u8 {
  Env.arguments = [file, option]
  if not option.starts_with("--serves") { Env.arguments.push("--serves=7") }
  if not option.starts_with("--measures") { Env.arguments.push("--measures=1 cup, 1 tsp") }
  main()
}

fn complained(words: Str) -> Bool { Stdout.out == "" and Stderr.bytes.contains(words) }

test "nobody measures seven ninths of an egg" {
  expect spoon("custard") == 0
  expect Stdout.out == """
    Makes 9 servings (1 × the recipe)

    egg   1
    milk  1 cup  = 1 × 1 cup

    Compromises:
    - The yield is about 28.6% more than the 7 servings wanted.
    - milk: about 2% less than this batch calls for (5% allowed).

    """
}

test "--stray covers the ingredients that don't say" {
  expect spoon("custard", "--stray=0%") == 0 and Stdout.out.contains("= 1 × 1 cup, 1 × 1 tsp")
}

test "it exits with 1 if no nearby batch works" {
  expect spoon("custard", "--nearby=20%") == 1 and complained("- egg: 7/9 (0% allowed)")
}

test "it exits with 2 for a bad option" {
  option = each("--serves=0", "--serves=six", "--measures=5 ml", "--stray=5", "--nearby=100%")
  expect spoon("custard", option) == 2 and complained("spoon: {option.cut('=').0}")
}

test "it exits with 2 for a bad recipe" {
  expect spoon("missing") == 2 and complained("no such file")
  expect spoon("latin1") == 2 and complained("isn't UTF-8")
  expect spoon("weighed") == 2 and complained("line 2: expected cups")
}

test "it exits with 4, and prints no recipe, if the search goes wrong" {
  proposal = Proposal { servings: Fraction(7), portions: [:items(Nat.from_u64(1)), :scoops([])] }
  Search.best_batch.answer_next(each(:ok(:found(proposal)), :malformed))
  expect spoon("custard") == 4 and complained("the search")
}

test "a recipe can't send control characters to the terminal" {
  expect spoon("escape") == 0 and not Stdout.out.contains("\u{1b}")
}

test "it exits with 3 if the output is lost" {
  Stdout.lost = true
  expect spoon("custard") == 3
}
