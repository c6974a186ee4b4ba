// A plain model of README.md's "How it chooses", which says which of the workable batches wins.
import random
import ./brute_force {
  Count, Form, Means, Parts, Percent, Scale, Spoon, Step, Written, can_be_enough, fewest_scoops,
  is_smaller, with_step, works,
}
import ./fraction { Fraction }
import ./numerals
import ./plan { Request }
import ./search { find_plan }
import ./search_helpers { ask, stuck_in }

type Lines = List<Written> where 1 <= it.size <= 3

type Case {
  written: Lines,
  spoons: [Spoon; 3],
  step: Step?,
  parts: Parts,
  serves: Count,
  wanted: Count,
  at_least: Bool,
}

fn Case.request(self, nearby: Percent) -> Request {
  var text = "serves {@serves}"
  for at, each in @written { text.add(each.line(at, @parts)) }
  measures = @spoons.map(spoon => "{spoon}/{@parts} tsp").join(", ")
  Request {
    ..with_step(ask(text, u64(@wanted), measures, u64(nearby)), @step),
    at_least: @at_least,
  }
}

fn Case.servings(self, scale: Scale) -> Fraction { Fraction(u64(scale.0 * @serves), u64(scale.1)) }

// Returns every nearby scale that's worth trying and that works.
fn Case.candidates(self, nearby: Percent) -> List<Scale> {
  // The nearest that works on either side is at the edge of some ingredient's range.
  var edges: List<Scale> = [(@wanted, @serves)], steps: List<Scale> = [(1, @serves), (1, 2)]
  for each in @written {
    if each.form is :whole { steps.push((1, each.amount)) }
    for means in each.means(@spoons, @step) {
      for amount in 1..=2 * means.amount * @wanted / @serves + 1 {
        edges.push((amount * 100, means.amount * (100 + each.stray)))
        edges.push((amount * 100, means.amount * (100 - each.stray)))
      }
    }
  }

  var workable = edges.filter(scale => @is_allowed(scale, nearby))
  workable.sort_with((a, b) => is_smaller(a, b))
  var scales = List<Scale>()
  if workable.first_where(s => s.0 * @serves >= @wanted * s.1) is some(up) { scales.push(up) }
  if workable.last_where(s => s.0 * @serves <= @wanted * s.1) is some(down) { scales.push(down) }

  for (top, bottom) in steps {
    exact_top = @wanted * bottom
    for count in exact_top / (@serves * top) - 1..=exact_top.ceil_div(@serves * top) + 1 {
      if @is_allowed((count * top, bottom), nearby) { scales.push((count * top, bottom)) }
    }
  }

  scales
}

fn Case.is_allowed(self, scale: Scale, nearby: Percent) -> Bool {
  (top, bottom) = scale
  100 * (top * @serves - @wanted * bottom).abs() <= nearby * @wanted * bottom
    and works(@written, @spoons, @step, top, bottom)
    and (not @at_least or can_be_enough(@written, @spoons, @step, scale, (@wanted, @serves)))
}

type Way { means: Means, amount: Int, effort: Fraction, stretch: Fraction }

fn Way.rank(self) -> [Fraction; 4] {
  [@effort, Fraction(if @means.is_weighed { 0 } else { 1 }), @stretch, Fraction(u64(@amount))]
}

// Returns the scale for which this way would be exact.
fn Way.own_scale(self) -> Scale { (@amount, @means.amount) }

// Returns every way that's in range, from the least effort up. Weighing comes first in a tie.
fn Case.ways(self, each: Written, scale: Scale) -> List<Way> {
  var ways = List<Way>()
  for means in each.means(@spoons, @step) {
    ideal = means.amount * scale.0
    for amount, fewest in fewest_scoops(means.sizes, 2 * ideal / scale.1) {
      gap = (amount * scale.1 - ideal).abs()
      if fewest is some(scoops) and 100 * gap <= each.stray * ideal {
        stretch = weighed(Fraction(1), Fraction(u64(amount * scale.1)), Fraction(u64(ideal)), 1)
        count = if means.is_weighed { 1 } else { scoops }
        cost = weighed(Fraction(u64(count)), stretch, Fraction(1), 4)
        ways.push(Way { means, amount, effort: cost, stretch })
      }
    }
  }

  ways.sort_with((a, b) => is_better(a.rank(), b.rank()))
  ways
}

// Adds up the ways' efforts, and half a scoop more for each that isn't exact.
fn charge(ways: [Way]) -> Fraction {
  var total = Fraction(0)
  for way in ways {
    total = total.plus(way.effort)
    if not way.stretch.equals(Fraction(1)) { total = total.plus(Fraction(1, 2)) }
  }

  total
}

fn Case.is_enough(self, way: Way) -> Bool { not is_smaller(way.own_scale(), (@wanted, @serves)) }

// Returns each ingredient's handiest way. If that isn't enough, returns the most convenient batch
// in which one of them has its handiest way that is.
fn Case.batch(self, scale: Scale) -> List<Way> {
  handiest = @written.map(each => @ways(each, scale)[0])
  if not @at_least or handiest.any(way => @is_enough(way)) { return handiest }

  var batches = List<List<Way>>()
  for at, each in @written {
    if @ways(each, scale).first_where(way => @is_enough(way)) is some(raised) {
      var batch = copy handiest
      batch[at] = raised
      batches.push(batch)
    }
  }

  batches.sort_with((a, b) => charge(a).is_below(charge(b)))
  batches[0]
}

// While everything strays the same way, moves the scale until something is exact or it's at the
// edge of nearby.
fn Case.settled(self, scale: Scale, nearby: Percent) -> Scale {
  var stops: List<Scale> = @batch(scale).map(way => way.own_scale())
  is_short = stops.all(made => is_smaller(made, scale))
  if not is_short and not stops.all(made => is_smaller(scale, made)) { return scale }

  stops.push((@wanted * (if is_short { 100 - nearby } else { 100 + nearby }), @serves * 100))
  stops.sort_with((a, b) => if is_short { is_smaller(b, a) } else { is_smaller(a, b) })
  if @servings(stops[0]).equals(@servings(scale)) { scale } else { @settled(stops[0], nearby) }
}

// Multiplies the cost by the larger of `a` and `b` over the smaller, to this power.
fn weighed(cost: Fraction, a: Fraction, b: Fraction, power: Int) -> Fraction {
  var total = cost
  for _ in 0..power {
    total = total.times(if a.is_below(b) { b.over(a) } else { a.over(b) })
  }

  total
}

// Returns a batch's effort, its distance from the servings wanted, and its servings.
fn Case.rank(self, scale: Scale) -> [Fraction; 3] {
  total = charge(@batch(scale))
  servings = @servings(scale)
  wanted = Fraction(u64(@wanted))
  [weighed(total, servings, wanted, 3), servings.distance(wanted), servings]
}

fn is_better(a: [Fraction], b: [Fraction]) -> Bool {
  for at in 0..a.size {
    if not a[at].equals(b[at]) { return a[at].is_below(b[at]) }
  }

  false
}

fn expect_models_choice(case: Case, nearby: Percent) {
  var scales = case.candidates(nearby).map(scale => case.settled(scale, nearby))
  scales.sort_with((a, b) => is_better(case.rank(a), case.rank(b)))
  request = case.request(nearby)
  if scales.first() is some(best) {
    found = find_plan(request)
    expect numerals.mixed(found.servings) == numerals.mixed(case.servings(best))
    ways = case.batch(best)
    for at, line in found.lines {
      way = ways[at]
      expect (line.portion is :steps(_, _)) == way.means.is_weighed
      expect line.amount.over(line.written.amount)
        .equals(Fraction(u64(way.amount), u64(way.means.amount)))
    }
  } else {
    stuck = [0, 1, 2].first_items(case.written.size)
      .filter(at => not works([case.written[at]], case.spoons, case.step, case.wanted, case.serves))
    expect case.at_least or not stuck.is_empty()
    expect stuck_in(request) == stuck.map(at => "x{at}")
  }
}

test "the batch that wins is the model's" (case: Case, nearby: Percent) {
  expect_models_choice(Case { ..case, at_least: each(false, true) }, nearby)
}

// Drawn values lean toward the ends of their ranges, where there's seldom much to choose between.
test "the batch that wins is the model's, on evenly spread cases" {
  var rng = random.new(each(0..10))
  has_scale = each(false, true)
  at_least = each(false, true)
  forms: List<Form> = if has_scale {
    [:whole, :volume, :weight, :both, :both]
  } else {
    [:whole, :volume, :volume]
  }

  for _ in 0..40 {
    written = List.filled_by(1 + rng.below(3), _ => Written {
      form: forms[rng.below(forms.size)],
      amount: 1 + rng.below(12),
      grams: 1 + rng.below(12),
      stray: rng.below(2) * rng.below(41),
    })

    case = Case {
      written,
      spoons: [1 + rng.below(4), 1 + rng.below(8), 1 + rng.below(16)],
      step: if has_scale { 1 + rng.below(5) } else { none },
      parts: 1 + rng.below(6),
      serves: 1 + rng.below(12),
      wanted: 1 + rng.below(12),
      at_least,
    }

    expect_models_choice(case, rng.below(41))
  }
}

// With wide tolerances and little room to move, the handiest amounts are often all short.
test "the batch that wins is the model's, where it takes more scoops to make enough" {
  var rng = random.new(each(0..10))
  forms: List<Form> = [:whole, :volume, :volume, :both]
  for _ in 0..40 {
    written = List.filled_by(1 + rng.below(3), _ => Written {
      form: forms[rng.below(forms.size)],
      amount: 1 + rng.below(12),
      grams: 1 + rng.below(12),
      stray: 15 + rng.below(26),
    })

    case = Case {
      written,
      spoons: [1 + rng.below(2), 3 + rng.below(6), 6 + rng.below(11)],
      step: 3 + rng.below(3),
      parts: 1,
      serves: 4 + rng.below(9),
      wanted: 4 + rng.below(9),
      at_least: true,
    }

    expect_models_choice(case, rng.below(16))
  }
}

// Only about one random case in 10,000 tells these rules from raising to the size that's tried.
test "an ingredient is only raised to the servings wanted, and only if all are short of those" {
  (lines, spoons, serves, wanted) = each(
    ([(9, 30), (5, 25), (9, 30)], [9, 5, 5], 10, 11),
    ([(11, 10), (12, 20), (7, 40)], [1, 16, 9], 12, 10),
  )
  written = lines.map(((amount, stray)) => Written { form: :volume, amount, grams: 1, stray })
  case = Case {
    written,
    spoons: [spoons[0], spoons[1], spoons[2]],
    step: none,
    parts: 1,
    serves,
    wanted,
    at_least: true,
  }

  expect_models_choice(case, 35)
}
