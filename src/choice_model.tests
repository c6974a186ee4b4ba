// A plain model of README.md's "How it chooses", which says which of the workable batches wins.
import random
import ./brute_force {
  Case, Count, Form, Measured, Parts, Percent, Ratio, Spoon, Step, Written, expect_refusal,
  is_smaller,
}
import ./fraction { Fraction }
import ./numerals
import ./search { find_plan }

fn Case.servings(self, ratio: Ratio) -> Fraction { Fraction(u64(ratio.0 * @serves), u64(ratio.1)) }

// Returns every nearby ratio that's worth trying and that works.
fn Case.candidates(self) -> List<Ratio> {
  // The nearest that works on either side is at the edge of some ingredient's range.
  var workable = ([@asked()] + @edges()).filter(ratio => @is_allowed(ratio))
  workable.sort_with((a, b) => is_smaller(a, b))
  var ratios = List<Ratio>()
  if workable.first_where(each => not is_smaller(each, @asked())) is some(up) { ratios.push(up) }
  if workable.last_where(each => not is_smaller(@asked(), each)) is some(down) { ratios.push(down) }

  var steps: List<Ratio> = [(1, @serves), (1, 2)]
  for each in @written {
    if each.form is :whole { steps.push((1, each.amount)) }
  }

  for (top, bottom) in steps {
    exact_top = @wanted * bottom
    for count in exact_top / (@serves * top) - 1..=exact_top.ceil_div(@serves * top) + 1 {
      if @is_allowed((count * top, bottom)) { ratios.push((count * top, bottom)) }
    }
  }

  ratios
}

// Multiplies the cost by the larger of `a` and `b` over the smaller, to this power.
fn penalized(cost: Fraction, a: Fraction, b: Fraction, power: Int) -> Fraction {
  var total = cost
  for _ in 0..power {
    total = total.times(if a.is_below(b) { b.over(a) } else { a.over(b) })
  }

  total
}

// An amount that's in range, and how convenient it is.
type Way { measured: Measured, effort: Fraction, stretch: Fraction }

fn Way.new(measured: Measured, ratio: Ratio) -> Way {
  actual = Fraction(u64(measured.amount * ratio.1))
  ideal = Fraction(u64(measured.means.amount * ratio.0))
  stretch = penalized(Fraction(1), actual, ideal, 1)
  scoops = if measured.means.is_weighed { 1 } else { measured.scoops }
  Way { measured, effort: penalized(Fraction(u64(scoops)), stretch, Fraction(1), 4), stretch }
}

fn Way.rank(self) -> [Fraction; 4] {
  weighing_first = Fraction(if @measured.means.is_weighed { 0 } else { 1 })
  [@effort, weighing_first, @stretch, Fraction(u64(@measured.amount))]
}

// Returns every way that's in range, from the least effort up. Weighing comes first in a tie.
fn Case.ways(self, each: Written, ratio: Ratio) -> List<Way> {
  var ways = @in_range(each, ratio).map(measured => Way(measured, ratio))
  ways.sort_with((a, b) => is_better(a.rank(), b.rank()))
  ways
}

// Adds up the ways' efforts, and half a scoop more for each that isn't exact.
fn charge(ways: [Way]) -> Fraction {
  var total = Fraction(0)
  for way in ways {
    total = total.plus(way.effort)
    if not way.stretch.equals(Fraction(1)) { total = total.plus(Fraction(1, 2)) }
  }

  total
}

// Returns each ingredient's handiest way. If that isn't enough, returns the most convenient batch
// in which one of them has its handiest way that is.
fn Case.batch(self, ratio: Ratio) -> List<Way> {
  handiest = @written.map(each => @ways(each, ratio)[0])
  if not @at_least or handiest.any(way => @is_enough(way.measured)) { return handiest }

  var batches = List<List<Way>>()
  for at, each in @written {
    if @ways(each, ratio).first_where(way => @is_enough(way.measured)) is some(raised) {
      var batch = copy handiest
      batch[at] = raised
      batches.push(batch)
    }
  }

  batches.sort_with((a, b) => charge(a).is_below(charge(b)))
  batches[0]
}

// While everything strays the same way, moves the ratio until something is exact or it's at the
// edge of nearby.
fn Case.settled(self, ratio: Ratio) -> Ratio {
  var stops: List<Ratio> = @batch(ratio).map(way => way.measured.own_ratio())
  is_short = stops.all(made => is_smaller(made, ratio))
  if not is_short and not stops.all(made => is_smaller(ratio, made)) { return ratio }

  stops.push((@wanted * (if is_short { 100 - @nearby } else { 100 + @nearby }), @serves * 100))
  stops.sort_with((a, b) => if is_short { is_smaller(b, a) } else { is_smaller(a, b) })
  if @servings(stops[0]).equals(@servings(ratio)) { ratio } else { @settled(stops[0]) }
}

// Returns a batch's effort, its distance from the servings wanted, and its servings.
fn Case.rank(self, ratio: Ratio) -> [Fraction; 3] {
  total = charge(@batch(ratio))
  servings = @servings(ratio)
  wanted = Fraction(u64(@wanted))
  [penalized(total, servings, wanted, 3), servings.distance(wanted), servings]
}

fn is_better(a: [Fraction], b: [Fraction]) -> Bool {
  for at in 0..a.size {
    if not a[at].equals(b[at]) { return a[at].is_below(b[at]) }
  }

  false
}

fn expect_models_choice(case: Case) {
  var ratios = case.candidates().map(ratio => case.settled(ratio))
  ratios.sort_with((a, b) => is_better(case.rank(a), case.rank(b)))
  best = ratios.first() else return expect_refusal(case)

  found = find_plan(case.request())
  expect numerals.mixed(found.servings) == numerals.mixed(case.servings(best))
  ways = case.batch(best)
  for at, line in found.lines {
    measured = ways[at].measured
    expect (line.portion is :steps(_, _)) == measured.means.is_weighed
    expect line.amount.over(line.written.amount)
      .equals(Fraction(u64(measured.amount), u64(measured.means.amount)))
  }
}

type Lines = List<Written> where 1 <= it.size <= 3

test "the batch that wins is the model's" (
  written: Lines,
  spoons: [Spoon; 3],
  step: Step?,
  parts: Parts,
  serves: Count,
  wanted: Count,
  nearby: Percent,
) {
  at_least = each(false, true)
  expect_models_choice(Case { written, spoons, step, parts, serves, wanted, nearby, at_least })
}

// The lowest and the highest that a number may be.
type Span = (Int, Int)

fn draw(edit rng: random.Rng, span: Span) -> Int {
  (low, high) = span
  if low == high { low } else { low + rng.below(high - low + 1) }
}

// What the parts of a seeded case are drawn from. With `is_half_exact`, about half of the
// ingredients may not stray at all.
type Spread {
  forms: List<Form>,
  stray: Span,
  is_half_exact: Bool = false,
  spoons: List<Span>,
  step: Span?,
  parts: Span,
  servings: Span,
  nearby: Span,
  at_least: Bool,
}

fn Spread.draw_written(self, edit rng: random.Rng) -> Written {
  Written {
    form: @forms[rng.below(@forms.size)],
    amount: draw(edit rng, (1, 12)),
    grams: draw(edit rng, (1, 12)),
    stray: (if @is_half_exact { rng.below(2) } else { 1 }) * draw(edit rng, @stray),
  }
}

fn Spread.draw_case(self, edit rng: random.Rng) -> Case {
  line_count = draw(edit rng, (1, 3))
  Case {
    written: List.filled_by(line_count, _ => @draw_written(edit rng)),
    spoons: @spoons.map(span => draw(edit rng, span)),
    step: @step.map(span => draw(edit rng, span)),
    parts: draw(edit rng, @parts),
    serves: draw(edit rng, @servings),
    wanted: draw(edit rng, @servings),
    nearby: draw(edit rng, @nearby),
    at_least: @at_least,
  }
}

fn expect_models_choices(seed: Int, spread: Spread) {
  var rng = random.new(seed)
  for _ in 0..40 { expect_models_choice(spread.draw_case(edit rng)) }
}

// Drawn values lean toward the ends of their ranges, where there's seldom much to choose between.
test "the batch that wins is the model's, on evenly spread cases" {
  has_scale = each(false, true)
  forms: List<Form> = if has_scale {
    [:whole, :volume, :weight, :both, :both]
  } else {
    [:whole, :volume, :volume]
  }

  expect_models_choices(each(0..10), Spread {
    forms,
    stray: (0, 40),
    is_half_exact: true,
    spoons: [(1, 4), (1, 8), (1, 16)],
    step: if has_scale { (1, 5) } else { none },
    parts: (1, 6),
    servings: (1, 12),
    nearby: (0, 40),
    at_least: each(false, true),
  })
}

// With wide tolerances and little room to move, the handiest amounts are often all short.
test "the batch that wins is the model's, where it takes more scoops to make enough" {
  expect_models_choices(each(0..10), Spread {
    forms: [:whole, :volume, :volume, :both],
    stray: (15, 40),
    spoons: [(1, 2), (3, 8), (6, 16)],
    step: (3, 5),
    parts: (1, 1),
    servings: (4, 12),
    nearby: (0, 15),
    at_least: true,
  })
}

// Only about one random case in 10,000 tells these rules from raising to the size that's tried.
test "an ingredient is only raised to the servings wanted, and only if all are short of those" {
  (lines, spoons, serves, wanted) = each(
    ([(9, 30), (5, 25), (9, 30)], [9, 5, 5], 10, 11),
    ([(11, 10), (12, 20), (7, 40)], [1, 16, 9], 12, 10),
  )
  expect_models_choice(Case {
    written: lines.map(((amount, stray)) => Written { form: :volume, amount, grams: 1, stray }),
    spoons: [spoons[0], spoons[1], spoons[2]],
    step: none,
    serves,
    wanted,
    nearby: 35,
    at_least: true,
  })
}
