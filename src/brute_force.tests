// A model that counts in whole teaspoons, and tries every amount. It says what can be measured, and
// so when a request has to be refused.
import ./fraction { Fraction }
import ./numerals
import ./plan { Request }
import ./refusal { Refusal }
import ./search { find_plan }
import ./search_helpers { ask, stuck_in, with_scale }

pub type Spoon = Int where 1 <= it <= 16
type Amount = Int where 1 <= it <= 120
pub type Percent = Int where 0 <= it <= 40

// Returns the fewest scoops that make each amount up to `most`, or none where nothing does.
fn fewest_scoops(spoons: [Spoon], most: Int) -> List<Int?> {
  var fewest: List<Int?> = [0]
  for amount in 1..=most {
    shorter =
      spoons.filter_map(spoon => if spoon <= amount { fewest[amount - spoon] } else { none })
    fewest.push(shorter.min().map(scoops => scoops + 1))
  }

  fewest
}

fn effort(scoops: Int, amount: Int, ideal: Int) -> Fraction {
  Fraction(u64(scoops * max(amount, ideal).pow(4)), u64(min(amount, ideal).pow(4)))
}

fn list_spoons(spoons: [Spoon], parts: Parts = 1) -> Text {
  spoons.map(spoon => "{spoon}/{parts} tsp").join(", ")
}

fn small(number: Fraction) -> Int { numerals.mixed(number).to_int() else panic("it's whole") }

test "no other amount or combination takes less effort" (
  spoons: [Spoon; 3],
  ideal: Amount,
  stray: Percent,
) {
  var efforts = List<Fraction>()
  for amount, fewest in fewest_scoops(spoons, 2 * ideal) {
    if fewest is some(scoops) and 100 * (amount - ideal).abs() <= stray * ideal {
      efforts.push(effort(scoops, amount, ideal))
    }
  }

  request = ask("serves 1\n{ideal} tsp oil +-{stray}%", 1, list_spoons(spoons))
  if efforts.is_empty() {
    expect find_plan(request) fails Refusal { .. }
    return
  }

  line = find_plan(request).lines[0]
  :scoops(scoops) = line.portion else panic("oil is scooped")
  teaspoons = small(line.amount.over(Fraction(5)))
  taken = effort(scoops.sum(scoop => small(Fraction.whole(scoop.times))), teaspoons, ideal)
  expect not efforts.any(other => other.is_below(taken))
}

pub type Count = Int where 1 <= it <= 12
pub type Form = whole | volume | weight | both

// `amount` is the number of items or the volume, and `grams` is the weight, if the form has them.
pub data Written { form: Form, amount: Count, grams: Count, stray: Percent }

// The grams in a step of the scale.
pub type Step = Int where 1 <= it <= 5

// Volumes are in parts of a teaspoon, so that measures can be halves and thirds.
pub type Parts = Int where 1 <= it <= 6

fn Written.line(self, at: Int, parts: Parts) -> Text {
  volume = "{numerals.mixed(Fraction(u64(@amount), u64(parts)))} tsp"
  amounts = match @form {
    :whole => "{@amount} whole"
    :volume => volume
    :weight => "{@grams} g"
    :both => if at == 1 { "{@grams} g ({volume})" } else { "{volume} ({@grams} g)" }
  }

  "\n{amounts} x{at} +-{@stray}%"
}

// An amount in the recipe, and the sizes that it has to be made up of.
pub data Means { amount: Int, sizes: List<Spoon>, is_weighed: Bool = false }

fn Written.means(self, spoons: [Spoon], step: Step?) -> List<Means> {
  var means = List<Means>()
  if @form is :whole { means.push(Means { amount: @amount, sizes: [1] }) }
  if @form is :volume | :both { means.push(Means { amount: @amount, sizes: spoons }) }
  if @form is :weight | :both and step is some(grams) {
    means.push(Means { amount: @grams, sizes: [grams], is_weighed: true })
  }

  means
}

// A batch's size, as top / bottom times the recipe.
pub type Ratio = (Int, Int)

pub fn is_smaller(a: Ratio, b: Ratio) -> Bool { a.0 * b.1 < b.0 * a.1 }

// A request, in the model's terms.
pub data Case {
  written: List<Written>,
  spoons: List<Spoon>,
  step: Step?,
  parts: Parts = 1,
  serves: Count,
  wanted: Count,
  nearby: Percent,
  at_least: Bool,
}

pub fn Case.request(self) -> Request {
  var text = "serves {@serves}"
  for at, each in @written { text.add(each.line(at, @parts)) }
  request = ask(text, u64(@wanted), list_spoons(@spoons, @parts), u64(@nearby))
  Request { ..with_scale(request, @step.map(grams => "{grams} g") else ""), at_least: @at_least }
}

pub fn Case.asked(self) -> Ratio { (@wanted, @serves) }

// An amount that the means can make, and the fewest scoops or steps that make it.
pub data Measured { means: Means, amount: Int, scoops: Int }

// Returns the ratio for which this amount would be exact.
pub fn Measured.own_ratio(self) -> Ratio { (@amount, @means.amount) }

// Tries every amount of the ingredient, and returns those that can be measured and are in range.
pub fn Case.in_range(self, each: Written, ratio: Ratio) -> List<Measured> {
  (top, bottom) = ratio
  var found = List<Measured>()
  for means in each.means(@spoons, @step) {
    ideal = means.amount * top
    for amount, fewest in fewest_scoops(means.sizes, 2 * ideal / bottom) {
      if fewest is some(scoops) and 100 * (amount * bottom - ideal).abs() <= each.stray * ideal {
        found.push(Measured { means, amount, scoops })
      }
    }
  }

  found
}

// Says whether the amount is all that the servings wanted call for.
pub fn Case.is_enough(self, measured: Measured) -> Bool {
  not is_smaller(measured.own_ratio(), @asked())
}

fn Case.can_be_enough(self, ratio: Ratio) -> Bool {
  not is_smaller(ratio, @asked())
    and @written.any(each => @in_range(each, ratio).any(measured => @is_enough(measured)))
}

// Says whether the cook would accept some batch of this size.
pub fn Case.is_allowed(self, ratio: Ratio) -> Bool {
  (top, bottom) = ratio
  100 * (top * @serves - @wanted * bottom).abs() <= @nearby * @wanted * bottom
    and @written.all(each => not @in_range(each, ratio).is_empty())
    and (not @at_least or @can_be_enough(ratio))
}

// Returns each ratio at which some amount is at either edge of an ingredient's range.
pub fn Case.edges(self) -> List<Ratio> {
  var edges = List<Ratio>()
  for each in @written {
    for means in each.means(@spoons, @step) {
      for amount in 1..=2 * means.amount * @wanted / @serves + 1 {
        edges.push((amount * 100, means.amount * (100 + each.stray)))
        edges.push((amount * 100, means.amount * (100 - each.stray)))
      }
    }
  }

  edges
}

// Expects a refusal that names just the ingredients that can't be measured as asked.
pub fn expect_refusal(case: Case) {
  var stuck = List<Text>()
  for at, each in case.written {
    if case.in_range(each, case.asked()).is_empty() { stuck.push("x{at}") }
  }

  expect case.at_least or not stuck.is_empty()
  expect stuck_in(case.request()) == stuck
}

test "a request is refused just when no nearby batch works, and names just what's stuck" (
  written: [Written; 3],
  spoons: [Spoon; 2],
  step: Step?,
  serves: Count,
  wanted: Count,
  nearby: Percent,
) {
  case = Case { written, spoons, step, serves, wanted, nearby, at_least: each(false, true) }

  // If any ratio works, so does the lowest one that's allowed, or else one at which some amount has
  // just come into an ingredient's range.
  lowest: List<Ratio> = [(wanted * (100 - nearby), serves * 100), case.asked()]
  if (lowest + case.edges()).any(ratio => case.is_allowed(ratio)) {
    expect find_plan(case.request()).lines.size == 3
  } else {
    expect_refusal(case)
  }
}
