// A model that counts in whole teaspoons, and tries every amount. It says what can be measured, and
// so when a request has to be refused.
import ./fraction { Fraction }
import ./numerals
import ./plan { Request }
import ./refusal { Refusal }
import ./search { find_plan }
import ./search_helpers { ask, stuck_in, with_scale }

pub type Spoon = Int where 1 <= it <= 16
type Amount = Int where 1 <= it <= 120
pub type Percent = Int where 0 <= it <= 40

// Returns the fewest scoops that make each amount up to `most`, or none where nothing does.
pub fn fewest_scoops(spoons: [Spoon], most: Int) -> List<Int?> {
  var fewest: List<Int?> = [0]
  for amount in 1..=most {
    shorter =
      spoons.filter_map(spoon => if spoon <= amount { fewest[amount - spoon] } else { none })
    fewest.push(shorter.min().map(scoops => scoops + 1))
  }

  fewest
}

fn effort(scoops: Int, amount: Int, ideal: Int) -> Fraction {
  Fraction(u64(scoops * max(amount, ideal).pow(4)), u64(min(amount, ideal).pow(4)))
}

fn list_spoons(spoons: [Spoon]) -> Text { spoons.map(spoon => "{spoon} tsp").join(", ") }

fn small(number: Fraction) -> Int { numerals.mixed(number).to_int() else panic("it's whole") }

test "no other amount or combination takes less effort" (
  spoons: [Spoon; 3],
  ideal: Amount,
  stray: Percent,
) {
  var efforts = List<Fraction>()
  for amount, fewest in fewest_scoops(spoons, 2 * ideal) {
    if fewest is some(scoops) and 100 * (amount - ideal).abs() <= stray * ideal {
      efforts.push(effort(scoops, amount, ideal))
    }
  }

  request = ask("serves 1\n{ideal} tsp oil +-{stray}%", 1, list_spoons(spoons))
  if efforts.is_empty() {
    expect find_plan(request) fails Refusal { .. }
    return
  }

  line = find_plan(request).lines[0]
  :scoops(scoops) = line.portion else panic("oil is scooped")
  teaspoons = small(line.amount.over(Fraction(5)))
  taken = effort(scoops.sum(scoop => small(Fraction.whole(scoop.times))), teaspoons, ideal)
  expect not efforts.any(other => other.is_below(taken))
}

pub type Count = Int where 1 <= it <= 12
pub type Form = whole | volume | weight | both

// `amount` is the number of items or the volume, and `grams` is the weight, if the form has them.
pub data Written { form: Form, amount: Count, grams: Count, stray: Percent }

// The grams in a step of the scale.
pub type Step = Int where 1 <= it <= 5

// Volumes are in parts of a teaspoon, so that measures can be halves and thirds.
pub type Parts = Int where 1 <= it <= 6

pub fn Written.line(self, at: Int, parts: Parts = 1) -> Text {
  volume = "{numerals.mixed(Fraction(u64(@amount), u64(parts)))} tsp"
  amounts = match @form {
    :whole => "{@amount} whole"
    :volume => volume
    :weight => "{@grams} g"
    :both => if at == 1 { "{@grams} g ({volume})" } else { "{volume} ({@grams} g)" }
  }

  "\n{amounts} x{at} +-{@stray}%"
}

pub fn with_step(request: Request, step: Step?) -> Request {
  with_scale(request, step.map(grams => "{grams} g") else "")
}

// An amount in the recipe, and the sizes that it has to be made up of.
pub data Means { amount: Int, sizes: List<Spoon>, is_weighed: Bool = false }

pub fn Written.means(self, spoons: [Spoon], step: Step?) -> List<Means> {
  var means = List<Means>()
  if @form is :whole { means.push(Means { amount: @amount, sizes: [1] }) }
  if @form is :volume | :both { means.push(Means { amount: @amount, sizes: spoons }) }
  if @form is :weight | :both and step is some(grams) {
    means.push(Means { amount: @grams, sizes: [grams], is_weighed: true })
  }

  means
}

// Here a scale is top / bottom recipes.
pub type Scale = (Int, Int)

pub fn is_smaller(a: Scale, b: Scale) -> Bool { a.0 * b.1 < b.0 * a.1 }

// Says whether the recipe works when it's scaled by top / bottom.
pub fn works(written: [Written], spoons: [Spoon], step: Step?, top: Int, bottom: Int) -> Bool {
  written.all(each => each.means(spoons, step).any(means => {
    most = 2 * means.amount * top / bottom
    fewest = fewest_scoops(means.sizes, most)
    any amount in 0..=most {
      gap = (amount * bottom - means.amount * top).abs()
      fewest[amount] is not none and 100 * gap <= each.stray * means.amount * top
    }
  }))
}

// Says whether the scale is no less than the one asked for, and lets some ingredient have all that
// the one asked for calls for.
pub fn can_be_enough(
  written: [Written],
  spoons: [Spoon],
  step: Step?,
  scale: Scale,
  asked: Scale,
) -> Bool {
  (top, bottom) = scale
  not is_smaller(scale, asked) and written.any(each => each.means(spoons, step).any(means => {
    most = 2 * means.amount * top / bottom
    fewest = fewest_scoops(means.sizes, most)
    any amount in 0..=most {
      gap = (amount * bottom - means.amount * top).abs()
      fewest[amount] is not none
        and 100 * gap <= each.stray * means.amount * top
        and amount * asked.1 >= means.amount * asked.0
    }
  }))
}

test "a request is refused just when no nearby batch works, and names just what's stuck" (
  written: [Written; 3],
  spoons: [Spoon; 2],
  step: Step?,
  serves: Count,
  wanted: Count,
  nearby: Percent,
) {
  at_least = each(false, true)

  // If any scale works, so does the lowest one that's allowed, or else one at which some amount has
  // just come into an ingredient's range.
  var scales: List<(Int, Int)> = [(wanted * (100 - nearby), serves * 100), (wanted, serves)]
  var text = "serves {serves}"
  for at, each in written {
    text.add(each.line(at))
    for means in each.means(spoons, step) {
      for amount in 1..=2 * means.amount * wanted / serves + 1 {
        scales.push((amount * 100, means.amount * (100 + each.stray)))
      }
    }
  }

  is_workable = scales.any(((top, bottom)) => {
    100 * (top * serves - wanted * bottom).abs() <= nearby * wanted * bottom
      and works(written, spoons, step, top, bottom)
      and (not at_least or can_be_enough(written, spoons, step, (top, bottom), (wanted, serves)))
  })

  asked = with_step(ask(text, u64(wanted), list_spoons(spoons), u64(nearby)), step)
  request = Request { ..asked, at_least }
  if is_workable {
    expect find_plan(request).lines.size == 3
  } else {
    stuck = [0, 1, 2].filter(at => not works([written[at]], spoons, step, wanted, serves))
    expect at_least or not stuck.is_empty()
    expect stuck_in(request) == stuck.map(at => "x{at}")
  }
}
