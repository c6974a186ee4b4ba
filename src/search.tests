// Examples of what the search finds. brute_force.tests and choice_model.tests have its models.
import big { Nat }
import ./numerals
import ./plan { Line }
import ./search_helpers { ask, stuck_in, usual, with_scale }

const pancakes: Str = embed "../recipes/pancakes.txt"

fn describe(line: Line) -> Text {
  match line.portion {
    :items(count) => "{count}"
    :scoops(scoops) => scoops.map(scoop => "{scoop.times}x{scoop.measure.label()}").join(" ")
    :steps(_, steps) => "{steps} steps"
  }
}

fn measure_out(line: Str, measures: Str = usual) -> Text {
  describe(find_plan(ask("serves 1\n{line}", 1, measures)).lines[0])
}

test "an amount takes the fewest scoops, even where the largest measure is no help" {
  expect measure_out("2 1/4 cups flour") == "2x1 cup 1x1/4 cup"
  expect measure_out("2/3 cup milk") == "2x1/3 cup"
  expect measure_out("1/2 cup milk", "1 cup, 1 tsp") == "24x1 tsp"
  expect measure_out("6 tsp salt", "4 tsp, 1 tbsp, 1 tsp") == "2x1 tbsp"
}

test "an amount strays only when that saves enough" {
  expect measure_out("1 cup + 2 tsp flour +-5%") == "1x1 cup"
  expect measure_out("20 cups flour +-50%") == "20x1 cup"
  expect measure_out("7/9 whole egg +-30%") == "1"
}

test "the ingredients that can't be measured are named" {
  request = ask("serves 2\n1 whole egg\n1 cup milk\n1/4 tsp salt", 1)
  expect stuck_in(request) == ["egg", "salt"]
}

test "without measures, a whole ingredient that's stuck is named too" {
  request = ask("serves 2\n1 whole egg\n1 cup milk\n2 whole figs", 1, "")
  expect stuck_in(request) == ["egg", "milk"]
}

test "without measures, only whole things can be used" {
  expect measure_out("2 whole eggs", "") == "2"
  expect measure_out("1 cup milk", "") fails Refusal { .. }
}

fn yield_of(text: Str, wanted: u64, nearby_percent: u64 = 35) -> Text {
  numerals.mixed(find_plan(ask(text, wanted, usual, nearby_percent)).servings)
}

test "the batch moves to fit whole eggs" {
  expect yield_of("serves 9\n1 whole egg\n1 cup milk", 7) == "9"
  expect yield_of("serves 7\n3 whole eggs", 5) == "4 2/3"
  expect yield_of("serves 9\n1 whole egg\n1 cup milk", 7, 28) fails Refusal { .. }
}

test "a batch is found far from any round size, or at the very edge of nearby" {
  expect yield_of("serves 100\n97 whole nuts\n89 whole dates", 80) == "100"
  expect yield_of("serves 5\n1 whole egg", 4, 25) == "5"
  expect yield_of("serves 3\n1 whole egg", 4, 25) == "3"
}

test "a batch is found where an amount is over twice what the servings wanted call for" {
  request = ask("serves 1\n10 tsp oil +-30%", 1, "22 tsp, 100 tsp", 90)
  expect describe(find_plan(request).lines[0]) == "1x22 tsp"
}

test "a nearby batch wins if it saves many scoops, but not just by being smaller" {
  expect yield_of("serves 24\n1 cup oats\n1 cup milk", 23) == "24"
  expect yield_of("serves 1\n1 cup oats\n1 cup milk", 10) == "10"
}

test "the yield isn't flattered by letting every ingredient stray the same way" {
  expect yield_of("serves 9\n1 whole egg +-5%\n1 cup milk +-5%", 7) == "9"
}

test "an exact share of the recipe is given its real yield, though that isn't a round size" {
  text = "serves 4\n1 cup oats +-5%\n1 cup milk +-5%\n1 tbsp honey +-5%"
  expect numerals.mixed(find_plan(ask(text, 2, "1 cup, 1/3 cup, 1 tsp", 35)).servings) == "1 1/3"
  expect yield_of("serves 24\n1 tsp salt +-5%\n3 tbsp oil +-5%\n1 tbsp sugar +-10%", 8) == "6"
}

test "a real yield that isn't nearby is given as the nearest that is" {
  expect yield_of("serves 24\n1 whole egg +-5%\n1 cup milk +-5%", 17) == "22 19/20"
}

test "an exact batch beats a slightly nearer one in which everything strays" {
  expect yield_of(pancakes, 7) == "9" and yield_of(pancakes, 15) == "18"
}

fn weigh_out(line: Str, step: Str, measures: Str = usual) -> Text {
  describe(find_plan(with_scale(ask("serves 1\n{line}", 1, measures), step)).lines[0])
}

test "a weight takes the steps in range that are nearest by ratio, however many they are" {
  expect weigh_out("1000 kg flour +-50%", "0.001 g") == "1000000000 steps"
  expect weigh_out("14.5 g salt +-50%", "10 g") == "2 steps"
  expect weigh_out("14.5 g salt +-35%", "10 g") == "1 steps"
  expect weigh_out("6 g salt +-99%", "10 g") == "1 steps"
}

test "of weighing and scooping, the way of less effort wins, and weighing wins a tie" {
  expect weigh_out("2 cups (242 g) flour +-5%", "5 g") == "48 steps"
  expect weigh_out("1 cup (121 g) flour +-5%", "5 g") == "1x1 cup"
  expect weigh_out(each("1 cup (120 g) flour", "120 g (1 cup) flour"), "5 g") == "24 steps"

  // Weighing half as much again takes the effort of (3/2)⁴ scoops, which is just over 5.
  expect weigh_out("5 tsp (20 g) oil +-50%", "30 g", "1 tsp") == "5x1 tsp"
  expect weigh_out("6 tsp (20 g) oil +-50%", "30 g", "1 tsp") == "1 steps"
}

test "the batch moves up or down to suit the scale's steps" {
  request = with_scale(ask("serves 7\n30 g yeast", 3, "", 35), "5 g")
  expect numerals.mixed(find_plan(request).servings) == "3 1/2"
  expect numerals.mixed(find_plan(Request { ..request, wanted: Fraction(5) }).servings) == "4 2/3"
}

fn winner(text: Str, wanted: u64, measures: Str) -> Text {
  numerals.mixed(find_plan(ask(text, wanted, measures, 50)).servings)
}

// In each of these ties, the same request changed a little shows that the loser was in reach.
test "of two equally convenient batches, the nearer wins though it's larger" {
  // 3 servings take 27 scoops. 2 take 8, which count as 8 × (3/2)³.
  expect winner("serves 2\n6 whole figs\n16 tsp oil\n16 tsp milk", 3, "16 tsp, 1 tsp") == "3"
  expect winner("serves 2\n6 whole figs\n18 tsp oil\n18 tsp milk", 3, "18 tsp, 1 tsp") == "2"
}

test "of two equally convenient batches, the nearer wins when it's smaller" {
  // 4 and 9 servings each take one scoop, and each is 3/2 times away from 6.
  expect winner("serves 6\n6 tsp oil", 6, "4 tsp, 9 tsp") == "4"
  expect winner("serves 6\n6 tsp oil", 6, "2 1/2 tsp, 9 tsp") == "9"
}

test "of two equally convenient batches that are equally near, the smaller wins" {
  // 2 servings take 512 scoops and 4 take 729, and 512 × (3/2)³ = 729 × (4/3)³.
  text = "serves 2\n217 whole nuts\n" + "1 tsp spice\n".repeat(295)
  expect winner(text, 3, "1 tsp, 2 tsp") == "2"
  expect winner(text + "1 tsp spice", 3, "1 tsp, 2 tsp") == "4"
}

fn no_fewer(request: Request) -> Request { Request { ..request, at_least: true } }

// Returns the yield and the portions, for a cook who accepts no fewer servings.
fn enough(text: Str, wanted: u64, measures: Str, nearby_percent: u64 = 0) -> Text {
  found = find_plan(no_fewer(ask(text, wanted, measures, nearby_percent)))
  "{numerals.mixed(found.servings)}: {found.lines.map(line => describe(line)).join(", ")}"
}

test "a batch that's enough may be at either end of its range, but not beyond" {
  expect enough("serves 40\n1 whole egg", 40, "", 35) == "40: 1"
  expect enough("serves 54\n1 whole egg", 40, "", 35) == "54: 1"
  expect enough("serves {each("39.99", "54.01")}\n1 whole egg", 40, "", 35) fails Refusal { .. }
}

test "a batch that's all short isn't enough, whatever yield it's given" {
  text = "serves 4\n1 cup rice +-15%\n1 cup beans +-15%"
  expect enough(text, 9, "1 cup", 35) == "12: 3x1 cup, 3x1 cup"
  expect enough(text, 9, "1 cup", each(0, 15)) fails Refusal { .. }
}

test "a batch that's enough is found far from any round size" {
  // Two eggs are in range up to 11 3/7 servings, but make 8. Three are in range from 9 3/13.
  expect enough("serves 4\n1 whole egg +-30%", 9, "", 3) == "9 27/100: 3"
  expect enough("serves 4\n1 whole egg +-30%", 9, "", 2) fails Refusal { .. }
}

test "more scoops are taken where the handiest would all be short" {
  text = "serves 4\n1 cup rice +-15%"
  expect describe(find_plan(ask(text, 9, "1 cup, 1 tbsp")).lines[0]) == "2x1 cup"
  expect enough(text, 9, "1 cup, 1 tbsp", each(0, 35)) == "9: 2x1 cup 4x1 tbsp"
}

test "an ingredient is scooped if weighing it would leave the batch short" {
  request = with_scale(ask("serves 4\n1 cup (100 g) rice +-15%", 9), "100 g")
  expect describe(find_plan(request).lines[0]) == "2 steps"
  expect describe(find_plan(no_fewer(request)).lines[0]) == "2x1 cup 1x1/4 cup"
}

// Each line is a volume in teaspoons that may stray by 20%.
fn raise_one_of(first: Str, second: Str, measures: Str) -> Text {
  enough("serves 1\n{first} tsp oil +-20%\n{second} tsp milk +-20%", 1, measures)
}

test "just one ingredient is raised, the one that adds the least effort" {
  expect raise_one_of("50", "49", "1 cup, 1 tsp") == "1: 1x1 cup, 1x1 cup 1x1 tsp"

  // The oil adds 0.83 scoops and the milk 0.91, so the milk only wins if it stops being a
  // compromise.
  measures = "1 cup, 2 tsp, 1 tsp"
  expect raise_one_of("49.99", "48.99", measures) == "1: 1x1 cup 1x2 tsp, 1x1 cup"
  expect raise_one_of("49.99", "49", measures) == "1: 1x1 cup, 1x1 cup 1x1 tsp"
}

test "of two ingredients that are as easy to raise, the first is" {
  expect raise_one_of("49", "49", "1 cup, 1 tsp") == "1: 1x1 cup 1x1 tsp, 1x1 cup"
}

test "a wrong proposal never becomes a plan" {
  proposal = Proposal { servings: Fraction(1), portions: [:items(Nat.from_u64(3))] }
  Search.best_batch.answer_next(:ok(:found(proposal)))
  expect measure_out("2 whole eggs") fails plan.Flaw.out_of_range
}

test "a wrong refusal is never passed on" {
  Search.best_batch.answer_next(:ok(:stuck([none])))
  expect measure_out("2 whole eggs") fails plan.Flaw.wrongly_stuck
}
