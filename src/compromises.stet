// Finds each way in which a plan differs from what was asked for. report.stet puts them in words.
import ./fraction { Fraction, differ, is_less }
import ./plan { Line, Plan }

pub type Compromise =
  | servings
  | amount(line_at: Size)
  | all_short(at_most: Fraction)
  | all_over(at_least: Fraction)

// It's below 0 if the line's amount is short of what the recipe calls for at these servings, above
// 0 if it's over, and 0 if it's exact.
spec fn surplus(plan: Plan, line: Line, servings: Fraction) -> Int {
  written = line.written.amount
  serves = plan.request.recipe.serves
  line.amount.top() * serves.top() * written.bottom() * servings.bottom()
    - line.amount.bottom() * serves.bottom() * written.top() * servings.top()
}

// Plan's claims say "short" and "over" by comparing a line's amount with its ideal, which only
// speaks of the plan's own servings. For those, the two ways to say it agree.
pub proof fn surplus_agrees_with_ideal(plan: Plan) {
  claim every line in plan.lines {
    (surplus(plan, line, plan.servings) < 0) == is_less(line.amount, line.ideal)
      and (surplus(plan, line, plan.servings) > 0) == is_less(line.ideal, line.amount)
  }
}

pub spec fn is_all_short(plan: Plan) -> Bool {
  plan.lines.size > 0 and every line in plan.lines { surplus(plan, line, plan.servings) < 0 }
}

pub spec fn is_all_over(plan: Plan) -> Bool {
  plan.lines.size > 0 and every line in plan.lines { surplus(plan, line, plan.servings) > 0 }
}

// Says that some ingredient is exact for these servings, and that none would make more.
pub spec fn makes_at_most(plan: Plan, servings: Fraction) -> Bool {
  (any line in plan.lines { surplus(plan, line, servings) == 0 })
    and every line in plan.lines { surplus(plan, line, servings) <= 0 }
}

// Says that some ingredient is exact for these servings, and that none would make less.
pub spec fn makes_at_least(plan: Plan, servings: Fraction) -> Bool {
  (any line in plan.lines { surplus(plan, line, servings) == 0 })
    and every line in plan.lines { surplus(plan, line, servings) >= 0 }
}

pub fn find(plan: Plan) -> List<Compromise> {
  // Everything that differs from what was asked for is listed, and nothing else is.
  claim result.has(:servings) == differ(plan.servings, plan.request.wanted)
  claim every at, line in plan.lines { result.has(:amount(at)) == differ(line.amount, line.ideal) }
  claim every each in result {
    if each is :amount(at) { at < plan.lines.size }
  }

  claim result.is_empty()
    == (not differ(plan.servings, plan.request.wanted)
      and every line in plan.lines { not differ(line.amount, line.ideal) })

  // The real yield comes last, and only once.
  claim if is_all_short(plan) { result.last() is some(:all_short(_)) }
  claim if is_all_over(plan) { result.last() is some(:all_over(_)) }
  claim every at, each in result {
    match each {
      :all_short(most) => at == result.size - 1 and is_all_short(plan) and makes_at_most(plan, most)
      :all_over(least) =>
        at == result.size - 1 and is_all_over(plan) and makes_at_least(plan, least)
      else => true
    }
  }

  var found = List<Compromise>()
  if not plan.servings.equals(plan.request.wanted) { found.push(:servings) }
  for at, line in plan.lines {
    // These say which lines are listed so far, which saves the prover a long search.
    invariant found.has(:servings) == differ(plan.servings, plan.request.wanted)
    invariant every each in found {
      if each is :amount(done) { done < at }
    }

    invariant every done, earlier in plan.lines[..at] {
      found.has(:amount(done)) == differ(earlier.amount, earlier.ideal)
    }

    if not line.amount.equals(line.ideal) { found.push(:amount(at)) }
  }

  if real_yield(plan) is some(bound) { found.push(bound) }
  found
}

// Returns none unless every ingredient strays the same way.
fn real_yield(plan: Plan) -> Compromise? {
  claim match result {
    some(:all_short(most)) => is_all_short(plan) and makes_at_most(plan, most)
    some(:all_over(least)) => is_all_over(plan) and makes_at_least(plan, least)
    some(_) => false
    none => not is_all_short(plan) and not is_all_over(plan)
  }

  (least, most) = try fraction.extremes(plan.lines.map(line => own_yield(plan, line)))
  if most.is_below(plan.servings) { return :all_short(most) }
  if plan.servings.is_below(least) { return :all_over(least) }
  none
}

// Returns the servings for which the line's amount would be exact.
fn own_yield(plan: Plan, line: Line) -> Fraction {
  claim every servings: Fraction {
    surplus(plan, line, servings)
      == result.top() * servings.bottom() - servings.top() * result.bottom()
  }

  line.amount.times(plan.request.recipe.serves).over(line.written.amount)
}
