import big { Nat }
import random
import ./kitchen
import ./numerals
import ./plan { Line }
import ./recipe

const usual = "1 cup, 1/2 cup, 1/3 cup, 1/4 cup, 1 tbsp, 1 tsp, 1/2 tsp, 1/4 tsp"

const pancakes: Str = embed "../recipes/pancakes.txt"

// Ingredients may only stray if they say so.
fn ask(text: Str, wanted: u64, measures: Str = usual, nearby_percent: u64 = 0) -> Request {
  Request {
    recipe: recipe.parse(text, Fraction(0)),
    measures: kitchen.parse_measures(measures),
    wanted: Fraction(wanted),
    nearby: Fraction(nearby_percent, 100),
  }
}

fn describe(line: Line) -> Text {
  match line.portion {
    :items(count) => "{count}"
    :scoops(scoops) => scoops.map(scoop => "{scoop.times}x{scoop.measure.label()}").join(" ")
    :steps(_, steps) => "{steps} steps"
  }
}

fn measure_out(line: Str, measures: Str = usual) -> Text {
  describe(find_plan(ask("serves 1\n{line}", 1, measures)).lines[0])
}

test "an amount takes the fewest scoops, even where the largest measure is no help" {
  expect measure_out("2 1/4 cups flour") == "2x1 cup 1x1/4 cup"
  expect measure_out("2/3 cup milk") == "2x1/3 cup"
  expect measure_out("1/2 cup milk", "1 cup, 1 tsp") == "24x1 tsp"
  expect measure_out("6 tsp salt", "4 tsp, 1 tbsp, 1 tsp") == "2x1 tbsp"
}

test "an amount strays only when that saves enough" {
  expect measure_out("1 cup + 2 tsp flour +-5%") == "1x1 cup"
  expect measure_out("20 cups flour +-50%") == "20x1 cup"
  expect measure_out("7/9 whole egg +-30%") == "1"
}

// Returns the names in the refusal, or none if there's a batch.
fn stuck_in(request: Request) -> List<Text>? {
  _ = find_plan(request) catch Refusal(refused) {
    return refused.stuck().map(ingredient => copy ingredient.name)
  }

  none
}

test "the ingredients that can't be measured are named" {
  request = ask("serves 2\n1 whole egg\n1 cup milk\n1/4 tsp salt", 1)
  expect stuck_in(request) == ["egg", "salt"]
}

test "without measures, a whole ingredient that's stuck is named too" {
  request = ask("serves 2\n1 whole egg\n1 cup milk\n2 whole figs", 1, "")
  expect stuck_in(request) == ["egg", "milk"]
}

test "without measures, only whole things can be used" {
  expect measure_out("2 whole eggs", "") == "2"
  expect measure_out("1 cup milk", "") fails Refusal { .. }
}

fn yield_of(text: Str, wanted: u64, nearby_percent: u64 = 35) -> Text {
  numerals.mixed(find_plan(ask(text, wanted, usual, nearby_percent)).servings)
}

test "the batch moves to fit whole eggs" {
  expect yield_of("serves 9\n1 whole egg\n1 cup milk", 7) == "9"
  expect yield_of("serves 7\n3 whole eggs", 5) == "4 2/3"
  expect yield_of("serves 9\n1 whole egg\n1 cup milk", 7, 28) fails Refusal { .. }
}

test "a batch is found far from any round size, or at the very edge of nearby" {
  expect yield_of("serves 100\n97 whole nuts\n89 whole dates", 80) == "100"
  expect yield_of("serves 5\n1 whole egg", 4, 25) == "5"
  expect yield_of("serves 3\n1 whole egg", 4, 25) == "3"
}

test "a batch is found where an amount is over twice what the servings wanted call for" {
  request = ask("serves 1\n10 tsp oil +-30%", 1, "22 tsp, 100 tsp", 90)
  expect describe(find_plan(request).lines[0]) == "1x22 tsp"
}

test "a nearby batch wins if it saves many scoops, but not just by being smaller" {
  expect yield_of("serves 24\n1 cup oats\n1 cup milk", 23) == "24"
  expect yield_of("serves 1\n1 cup oats\n1 cup milk", 10) == "10"
}

test "the yield isn't flattered by letting every ingredient stray the same way" {
  expect yield_of("serves 9\n1 whole egg +-5%\n1 cup milk +-5%", 7) == "9"
}

test "an exact share of the recipe is given its real yield, though that isn't a round size" {
  text = "serves 4\n1 cup oats +-5%\n1 cup milk +-5%\n1 tbsp honey +-5%"
  expect numerals.mixed(find_plan(ask(text, 2, "1 cup, 1/3 cup, 1 tsp", 35)).servings) == "1 1/3"
  expect yield_of("serves 24\n1 tsp salt +-5%\n3 tbsp oil +-5%\n1 tbsp sugar +-10%", 8) == "6"
}

test "a real yield that isn't nearby is given as the nearest that is" {
  expect yield_of("serves 24\n1 whole egg +-5%\n1 cup milk +-5%", 17) == "22 19/20"
}

test "an exact batch beats a slightly nearer one in which everything strays" {
  expect yield_of(pancakes, 7) == "9" and yield_of(pancakes, 15) == "18"
}

fn with_scale(request: Request, step: Str) -> Request {
  Request { ..request, scale: kitchen.parse_scale(step) }
}

fn weigh_out(line: Str, step: Str, measures: Str = usual) -> Text {
  describe(find_plan(with_scale(ask("serves 1\n{line}", 1, measures), step)).lines[0])
}

test "a weight takes the steps in range that are nearest by ratio, however many they are" {
  expect weigh_out("1000 kg flour +-50%", "0.001 g") == "1000000000 steps"
  expect weigh_out("14.5 g salt +-50%", "10 g") == "2 steps"
  expect weigh_out("14.5 g salt +-35%", "10 g") == "1 steps"
  expect weigh_out("6 g salt +-99%", "10 g") == "1 steps"
}

test "of weighing and scooping, the way of less effort wins, and weighing wins a tie" {
  expect weigh_out("2 cups (242 g) flour +-5%", "5 g") == "48 steps"
  expect weigh_out("1 cup (121 g) flour +-5%", "5 g") == "1x1 cup"
  expect weigh_out(each("1 cup (120 g) flour", "120 g (1 cup) flour"), "5 g") == "24 steps"

  // Weighing half as much again takes the effort of (3/2)⁴ scoops, which is just over 5.
  expect weigh_out("5 tsp (20 g) oil +-50%", "30 g", "1 tsp") == "5x1 tsp"
  expect weigh_out("6 tsp (20 g) oil +-50%", "30 g", "1 tsp") == "1 steps"
}

test "the batch moves up or down to suit the scale's steps" {
  request = with_scale(ask("serves 7\n30 g yeast", 3, "", 35), "5 g")
  expect numerals.mixed(find_plan(request).servings) == "3 1/2"
  expect numerals.mixed(find_plan(Request { ..request, wanted: Fraction(5) }).servings) == "4 2/3"
}

fn winner(text: Str, wanted: u64, measures: Str) -> Text {
  numerals.mixed(find_plan(ask(text, wanted, measures, 50)).servings)
}

// In each of these ties, the same request changed a little shows that the loser was in reach.
test "of two equally convenient batches, the nearer wins though it's larger" {
  // 3 servings take 27 scoops. 2 take 8, which count as 8 × (3/2)³.
  expect winner("serves 2\n6 whole figs\n16 tsp oil\n16 tsp milk", 3, "16 tsp, 1 tsp") == "3"
  expect winner("serves 2\n6 whole figs\n18 tsp oil\n18 tsp milk", 3, "18 tsp, 1 tsp") == "2"
}

test "of two equally convenient batches, the nearer wins when it's smaller" {
  // 4 and 9 servings each take one scoop, and each is 3/2 times away from 6.
  expect winner("serves 6\n6 tsp oil", 6, "4 tsp, 9 tsp") == "4"
  expect winner("serves 6\n6 tsp oil", 6, "2 1/2 tsp, 9 tsp") == "9"
}

test "of two equally convenient batches that are equally near, the smaller wins" {
  // 2 servings take 512 scoops and 4 take 729, and 512 × (3/2)³ = 729 × (4/3)³.
  text = "serves 2\n217 whole nuts\n" + "1 tsp spice\n".repeat(295)
  expect winner(text, 3, "1 tsp, 2 tsp") == "2"
  expect winner(text + "1 tsp spice", 3, "1 tsp, 2 tsp") == "4"
}

fn no_fewer(request: Request) -> Request { Request { ..request, at_least: true } }

// Returns the yield and the portions, for a cook who accepts no fewer servings.
fn enough(text: Str, wanted: u64, measures: Str, nearby_percent: u64 = 0) -> Text {
  found = find_plan(no_fewer(ask(text, wanted, measures, nearby_percent)))
  "{numerals.mixed(found.servings)}: {found.lines.map(line => describe(line)).join(", ")}"
}

test "a batch that's enough may be at either end of its range, but not beyond" {
  expect enough("serves 40\n1 whole egg", 40, "", 35) == "40: 1"
  expect enough("serves 54\n1 whole egg", 40, "", 35) == "54: 1"
  expect enough("serves {each("39.99", "54.01")}\n1 whole egg", 40, "", 35) fails Refusal { .. }
}

test "a batch that's all short isn't enough, whatever yield it's given" {
  text = "serves 4\n1 cup rice +-15%\n1 cup beans +-15%"
  expect enough(text, 9, "1 cup", 35) == "12: 3x1 cup, 3x1 cup"
  expect enough(text, 9, "1 cup", each(0, 15)) fails Refusal { .. }
}

test "a batch that's enough is found far from any round size" {
  // Two eggs are in range up to 11 3/7 servings, but make 8. Three are in range from 9 3/13.
  expect enough("serves 4\n1 whole egg +-30%", 9, "", 3) == "9 27/100: 3"
  expect enough("serves 4\n1 whole egg +-30%", 9, "", 2) fails Refusal { .. }
}

test "more scoops are taken where the handiest would all be short" {
  text = "serves 4\n1 cup rice +-15%"
  expect describe(find_plan(ask(text, 9, "1 cup, 1 tbsp")).lines[0]) == "2x1 cup"
  expect enough(text, 9, "1 cup, 1 tbsp", each(0, 35)) == "9: 2x1 cup 4x1 tbsp"
}

test "an ingredient is scooped if weighing it would leave the batch short" {
  request = with_scale(ask("serves 4\n1 cup (100 g) rice +-15%", 9), "100 g")
  expect describe(find_plan(request).lines[0]) == "2 steps"
  expect describe(find_plan(no_fewer(request)).lines[0]) == "2x1 cup 1x1/4 cup"
}

// Each line is a volume in teaspoons that may stray by 20%.
fn raise_one_of(first: Str, second: Str, measures: Str) -> Text {
  enough("serves 1\n{first} tsp oil +-20%\n{second} tsp milk +-20%", 1, measures)
}

test "just one ingredient is raised, the one that adds the least effort" {
  expect raise_one_of("50", "49", "1 cup, 1 tsp") == "1: 1x1 cup, 1x1 cup 1x1 tsp"

  // The oil adds 0.83 scoops and the milk 0.91, so the milk only wins if it stops being a
  // compromise.
  measures = "1 cup, 2 tsp, 1 tsp"
  expect raise_one_of("49.99", "48.99", measures) == "1: 1x1 cup 1x2 tsp, 1x1 cup"
  expect raise_one_of("49.99", "49", measures) == "1: 1x1 cup, 1x1 cup 1x1 tsp"
}

test "of two ingredients that are as easy to raise, the first is" {
  expect raise_one_of("49", "49", "1 cup, 1 tsp") == "1: 1x1 cup 1x1 tsp, 1x1 cup"
}

test "a wrong proposal never becomes a plan" {
  proposal = Proposal { servings: Fraction(1), portions: [:items(Nat.from_u64(3))] }
  Search.best_batch.answer_next(:ok(:found(proposal)))
  expect measure_out("2 whole eggs") fails plan.Flaw.out_of_range
}

test "a wrong refusal is never passed on" {
  Search.best_batch.answer_next(:ok(:stuck([none])))
  expect measure_out("2 whole eggs") fails plan.Flaw.wrongly_stuck
}

// The model counts in whole teaspoons, and tries every amount.
type Spoon = Int where 1 <= it <= 16
type Amount = Int where 1 <= it <= 120
type Percent = Int where 0 <= it <= 40

// Returns the fewest scoops that make each amount up to `most`, or none where nothing does.
fn fewest_scoops(spoons: [Spoon], most: Int) -> List<Int?> {
  var fewest: List<Int?> = [0]
  for amount in 1..=most {
    shorter =
      spoons.filter_map(spoon => if spoon <= amount { fewest[amount - spoon] } else { none })
    fewest.push(shorter.min().map(scoops => scoops + 1))
  }

  fewest
}

fn effort(scoops: Int, amount: Int, ideal: Int) -> Fraction {
  Fraction(u64(scoops * max(amount, ideal).pow(4)), u64(min(amount, ideal).pow(4)))
}

fn list_spoons(spoons: [Spoon]) -> Text { spoons.map(spoon => "{spoon} tsp").join(", ") }

fn small(number: Fraction) -> Int { numerals.mixed(number).to_int() else panic("it's whole") }

test "no other amount or combination takes less effort" (
  spoons: [Spoon; 3],
  ideal: Amount,
  stray: Percent,
) {
  var efforts = List<Fraction>()
  for amount, fewest in fewest_scoops(spoons, 2 * ideal) {
    if fewest is some(scoops) and 100 * (amount - ideal).abs() <= stray * ideal {
      efforts.push(effort(scoops, amount, ideal))
    }
  }

  request = ask("serves 1\n{ideal} tsp oil +-{stray}%", 1, list_spoons(spoons))
  if efforts.is_empty() {
    expect find_plan(request) fails Refusal { .. }
    return
  }

  line = find_plan(request).lines[0]
  :scoops(scoops) = line.portion else panic("oil is scooped")
  teaspoons = small(line.amount.over(Fraction(5)))
  taken = effort(scoops.sum(scoop => small(Fraction.whole(scoop.times))), teaspoons, ideal)
  expect not efforts.any(other => other.is_below(taken))
}

type Count = Int where 1 <= it <= 12
type Form = whole | volume | weight | both

// `amount` is the number of items or the volume, and `grams` is the weight, if the form has them.
type Written { form: Form, amount: Count, grams: Count, stray: Percent }

// The grams in a step of the scale.
type Step = Int where 1 <= it <= 5

// Volumes are in parts of a teaspoon, so that measures can be halves and thirds.
type Parts = Int where 1 <= it <= 6

fn Written.line(self, at: Int, parts: Parts = 1) -> Text {
  volume = "{numerals.mixed(Fraction(u64(@amount), u64(parts)))} tsp"
  amounts = match @form {
    :whole => "{@amount} whole"
    :volume => volume
    :weight => "{@grams} g"
    :both => if at == 1 { "{@grams} g ({volume})" } else { "{volume} ({@grams} g)" }
  }

  "\n{amounts} x{at} +-{@stray}%"
}

fn with_step(request: Request, step: Step?) -> Request {
  with_scale(request, step.map(grams => "{grams} g") else "")
}

// An amount in the recipe, and the sizes that it has to be made up of.
type Means { amount: Int, sizes: List<Spoon>, is_weighed: Bool = false }

fn Written.means(self, spoons: [Spoon], step: Step?) -> List<Means> {
  var means = List<Means>()
  if @form is :whole { means.push(Means { amount: @amount, sizes: [1] }) }
  if @form is :volume | :both { means.push(Means { amount: @amount, sizes: spoons }) }
  if @form is :weight | :both and step is some(grams) {
    means.push(Means { amount: @grams, sizes: [grams], is_weighed: true })
  }

  means
}

// Says whether the recipe works when it's scaled by top / bottom.
fn works(written: [Written], spoons: [Spoon], step: Step?, top: Int, bottom: Int) -> Bool {
  written.all(each => each.means(spoons, step).any(means => {
    most = 2 * means.amount * top / bottom
    fewest = fewest_scoops(means.sizes, most)
    any amount in 0..=most {
      gap = (amount * bottom - means.amount * top).abs()
      fewest[amount] is not none and 100 * gap <= each.stray * means.amount * top
    }
  }))
}

// Says whether the scale is no less than the one asked for, and lets some ingredient have all that
// the one asked for calls for.
fn can_be_enough(
  written: [Written],
  spoons: [Spoon],
  step: Step?,
  scale: Scale,
  asked: Scale,
) -> Bool {
  (top, bottom) = scale
  not is_smaller(scale, asked) and written.any(each => each.means(spoons, step).any(means => {
    most = 2 * means.amount * top / bottom
    fewest = fewest_scoops(means.sizes, most)
    any amount in 0..=most {
      gap = (amount * bottom - means.amount * top).abs()
      fewest[amount] is not none
        and 100 * gap <= each.stray * means.amount * top
        and amount * asked.1 >= means.amount * asked.0
    }
  }))
}

test "a request is refused just when no nearby batch works, and names just what's stuck" (
  written: [Written; 3],
  spoons: [Spoon; 2],
  step: Step?,
  serves: Count,
  wanted: Count,
  nearby: Percent,
) {
  at_least = each(false, true)

  // If any scale works, so does the lowest one that's allowed, or else one at which some amount has
  // just come into an ingredient's range.
  var scales: List<(Int, Int)> = [(wanted * (100 - nearby), serves * 100), (wanted, serves)]
  var text = "serves {serves}"
  for at, each in written {
    text.add(each.line(at))
    for means in each.means(spoons, step) {
      for amount in 1..=2 * means.amount * wanted / serves + 1 {
        scales.push((amount * 100, means.amount * (100 + each.stray)))
      }
    }
  }

  is_workable = scales.any(((top, bottom)) => {
    100 * (top * serves - wanted * bottom).abs() <= nearby * wanted * bottom
      and works(written, spoons, step, top, bottom)
      and (not at_least or can_be_enough(written, spoons, step, (top, bottom), (wanted, serves)))
  })

  asked = with_step(ask(text, u64(wanted), list_spoons(spoons), u64(nearby)), step)
  request = Request { ..asked, at_least }
  if is_workable {
    expect find_plan(request).lines.size == 3
  } else {
    stuck = [0, 1, 2].filter(at => not works([written[at]], spoons, step, wanted, serves))
    expect at_least or not stuck.is_empty()
    expect stuck_in(request) == stuck.map(at => "x{at}")
  }
}

// The rest is a plain model of README.md's "How it chooses". Here a scale is top / bottom recipes.
type Scale = (Int, Int)

type Lines = List<Written> where 1 <= it.size <= 3

type Case {
  written: Lines,
  spoons: [Spoon; 3],
  step: Step?,
  parts: Parts,
  serves: Count,
  wanted: Count,
  at_least: Bool,
}

fn Case.request(self, nearby: Percent) -> Request {
  var text = "serves {@serves}"
  for at, each in @written { text.add(each.line(at, @parts)) }
  measures = @spoons.map(spoon => "{spoon}/{@parts} tsp").join(", ")
  Request {
    ..with_step(ask(text, u64(@wanted), measures, u64(nearby)), @step),
    at_least: @at_least,
  }
}

fn Case.servings(self, scale: Scale) -> Fraction { Fraction(u64(scale.0 * @serves), u64(scale.1)) }

// Returns every nearby scale that's worth trying and that works.
fn Case.candidates(self, nearby: Percent) -> List<Scale> {
  // The nearest that works on either side is at the edge of some ingredient's range.
  var edges: List<Scale> = [(@wanted, @serves)], steps: List<Scale> = [(1, @serves), (1, 2)]
  for each in @written {
    if each.form is :whole { steps.push((1, each.amount)) }
    for means in each.means(@spoons, @step) {
      for amount in 1..=2 * means.amount * @wanted / @serves + 1 {
        edges.push((amount * 100, means.amount * (100 + each.stray)))
        edges.push((amount * 100, means.amount * (100 - each.stray)))
      }
    }
  }

  var workable = edges.filter(scale => @is_allowed(scale, nearby))
  workable.sort_with((a, b) => is_smaller(a, b))
  var scales = List<Scale>()
  if workable.first_where(s => s.0 * @serves >= @wanted * s.1) is some(up) { scales.push(up) }
  if workable.last_where(s => s.0 * @serves <= @wanted * s.1) is some(down) { scales.push(down) }

  for (top, bottom) in steps {
    exact_top = @wanted * bottom
    for count in exact_top / (@serves * top) - 1..=exact_top.ceil_div(@serves * top) + 1 {
      if @is_allowed((count * top, bottom), nearby) { scales.push((count * top, bottom)) }
    }
  }

  scales
}

fn Case.is_allowed(self, scale: Scale, nearby: Percent) -> Bool {
  (top, bottom) = scale
  100 * (top * @serves - @wanted * bottom).abs() <= nearby * @wanted * bottom
    and works(@written, @spoons, @step, top, bottom)
    and (not @at_least or can_be_enough(@written, @spoons, @step, scale, (@wanted, @serves)))
}

type Way { means: Means, amount: Int, effort: Fraction, stretch: Fraction }

fn Way.rank(self) -> [Fraction; 4] {
  [@effort, Fraction(if @means.is_weighed { 0 } else { 1 }), @stretch, Fraction(u64(@amount))]
}

// Returns the scale for which this way would be exact.
fn Way.own_scale(self) -> Scale { (@amount, @means.amount) }

// Returns every way that's in range, from the least effort up. Weighing comes first in a tie.
fn Case.ways(self, each: Written, scale: Scale) -> List<Way> {
  var ways = List<Way>()
  for means in each.means(@spoons, @step) {
    ideal = means.amount * scale.0
    for amount, fewest in fewest_scoops(means.sizes, 2 * ideal / scale.1) {
      gap = (amount * scale.1 - ideal).abs()
      if fewest is some(scoops) and 100 * gap <= each.stray * ideal {
        stretch = weighed(Fraction(1), Fraction(u64(amount * scale.1)), Fraction(u64(ideal)), 1)
        count = if means.is_weighed { 1 } else { scoops }
        cost = weighed(Fraction(u64(count)), stretch, Fraction(1), 4)
        ways.push(Way { means, amount, effort: cost, stretch })
      }
    }
  }

  ways.sort_with((a, b) => is_better(a.rank(), b.rank()))
  ways
}

// Adds up the ways' efforts, and half a scoop more for each that isn't exact.
fn charge(ways: [Way]) -> Fraction {
  var total = Fraction(0)
  for way in ways {
    total = total.plus(way.effort)
    if not way.stretch.equals(Fraction(1)) { total = total.plus(Fraction(1, 2)) }
  }

  total
}

fn Case.is_enough(self, way: Way) -> Bool { not is_smaller(way.own_scale(), (@wanted, @serves)) }

// Returns each ingredient's handiest way. If that isn't enough, returns the most convenient batch
// in which one of them has its handiest way that is.
fn Case.batch(self, scale: Scale) -> List<Way> {
  handiest = @written.map(each => @ways(each, scale)[0])
  if not @at_least or handiest.any(way => @is_enough(way)) { return handiest }

  var batches = List<List<Way>>()
  for at, each in @written {
    if @ways(each, scale).first_where(way => @is_enough(way)) is some(raised) {
      var batch = copy handiest
      batch[at] = raised
      batches.push(batch)
    }
  }

  batches.sort_with((a, b) => charge(a).is_below(charge(b)))
  batches[0]
}

fn is_smaller(a: Scale, b: Scale) -> Bool { a.0 * b.1 < b.0 * a.1 }

// While everything strays the same way, moves the scale until something is exact or it's at the
// edge of nearby.
fn Case.settled(self, scale: Scale, nearby: Percent) -> Scale {
  var stops: List<Scale> = @batch(scale).map(way => way.own_scale())
  is_short = stops.all(made => is_smaller(made, scale))
  if not is_short and not stops.all(made => is_smaller(scale, made)) { return scale }

  stops.push((@wanted * (if is_short { 100 - nearby } else { 100 + nearby }), @serves * 100))
  stops.sort_with((a, b) => if is_short { is_smaller(b, a) } else { is_smaller(a, b) })
  if @servings(stops[0]).equals(@servings(scale)) { scale } else { @settled(stops[0], nearby) }
}

// Multiplies the cost by the larger of `a` and `b` over the smaller, to this power.
fn weighed(cost: Fraction, a: Fraction, b: Fraction, power: Int) -> Fraction {
  var total = cost
  for _ in 0..power {
    total = total.times(if a.is_below(b) { b.over(a) } else { a.over(b) })
  }

  total
}

// Returns a batch's effort, its distance from the servings wanted, and its servings.
fn Case.rank(self, scale: Scale) -> [Fraction; 3] {
  total = charge(@batch(scale))
  servings = @servings(scale)
  wanted = Fraction(u64(@wanted))
  [weighed(total, servings, wanted, 3), servings.distance(wanted), servings]
}

fn is_better(a: [Fraction], b: [Fraction]) -> Bool {
  for at in 0..a.size {
    if not a[at].equals(b[at]) { return a[at].is_below(b[at]) }
  }

  false
}

fn expect_models_choice(case: Case, nearby: Percent) {
  var scales = case.candidates(nearby).map(scale => case.settled(scale, nearby))
  scales.sort_with((a, b) => is_better(case.rank(a), case.rank(b)))
  request = case.request(nearby)
  if scales.first() is some(best) {
    found = find_plan(request)
    expect numerals.mixed(found.servings) == numerals.mixed(case.servings(best))
    ways = case.batch(best)
    for at, line in found.lines {
      way = ways[at]
      expect (line.portion is :steps(_, _)) == way.means.is_weighed
      expect line.amount.over(line.written.amount)
        .equals(Fraction(u64(way.amount), u64(way.means.amount)))
    }
  } else {
    stuck = [0, 1, 2].first_items(case.written.size)
      .filter(at => not works([case.written[at]], case.spoons, case.step, case.wanted, case.serves))
    expect case.at_least or not stuck.is_empty()
    expect stuck_in(request) == stuck.map(at => "x{at}")
  }
}

test "the batch that wins is the model's" (case: Case, nearby: Percent) {
  expect_models_choice(Case { ..case, at_least: each(false, true) }, nearby)
}

// Drawn values lean toward the ends of their ranges, where there's seldom much to choose between.
test "the batch that wins is the model's, on evenly spread cases" {
  var rng = random.new(each(0..10))
  has_scale = each(false, true)
  at_least = each(false, true)
  forms: List<Form> = if has_scale {
    [:whole, :volume, :weight, :both, :both]
  } else {
    [:whole, :volume, :volume]
  }

  for _ in 0..40 {
    written = List.filled_by(1 + rng.below(3), _ => Written {
      form: forms[rng.below(forms.size)],
      amount: 1 + rng.below(12),
      grams: 1 + rng.below(12),
      stray: rng.below(2) * rng.below(41),
    })

    case = Case {
      written,
      spoons: [1 + rng.below(4), 1 + rng.below(8), 1 + rng.below(16)],
      step: if has_scale { 1 + rng.below(5) } else { none },
      parts: 1 + rng.below(6),
      serves: 1 + rng.below(12),
      wanted: 1 + rng.below(12),
      at_least,
    }

    expect_models_choice(case, rng.below(41))
  }
}

// With wide tolerances and little room to move, the handiest amounts are often all short.
test "the batch that wins is the model's, where it takes more scoops to make enough" {
  var rng = random.new(each(0..10))
  forms: List<Form> = [:whole, :volume, :volume, :both]
  for _ in 0..40 {
    written = List.filled_by(1 + rng.below(3), _ => Written {
      form: forms[rng.below(forms.size)],
      amount: 1 + rng.below(12),
      grams: 1 + rng.below(12),
      stray: 15 + rng.below(26),
    })

    case = Case {
      written,
      spoons: [1 + rng.below(2), 3 + rng.below(6), 6 + rng.below(11)],
      step: 3 + rng.below(3),
      parts: 1,
      serves: 4 + rng.below(9),
      wanted: 4 + rng.below(9),
      at_least: true,
    }

    expect_models_choice(case, rng.below(16))
  }
}

// Only about one random case in 10,000 tells these rules from raising to the size that's tried.
test "an ingredient is only raised to the servings wanted, and only if all are short of those" {
  (lines, spoons, serves, wanted) = each(
    ([(9, 30), (5, 25), (9, 30)], [9, 5, 5], 10, 11),
    ([(11, 10), (12, 20), (7, 40)], [1, 16, 9], 12, 10),
  )
  written = lines.map(((amount, stray)) => Written { form: :volume, amount, grams: 1, stray })
  case = Case {
    written,
    spoons: [spoons[0], spoons[1], spoons[2]],
    step: none,
    parts: 1,
    serves,
    wanted,
    at_least: true,
  }

  expect_models_choice(case, 35)
}
