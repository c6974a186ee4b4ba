// A scaled recipe that keeps the rules. Nothing can be proved about the search that proposes one,
// so its answer is checked here, and the claims say that no Plan can skip the check.
import big { Nat }
import ./amounts { Quantity }
import ./fraction { Fraction, Positive, is_less }
import ./kitchen { Measure, Scale, Scoop, add_up_to }
import ./recipe { Ingredient, Recipe }
import ./units { Kind }
import ./tolerance { Tolerance, allows, is_within }

// What the cook asks for. `nearby` is how far the yield may be from the servings wanted. With
// `at_least`, they're also the fewest that will do.
pub data Request {
  recipe: Recipe,
  measures: List<Measure>,
  scale: Scale? = none,
  wanted: Positive,
  nearby: Tolerance,
  at_least: Bool = false,
}

pub type Portion = items(Nat) | scoops(List<Scoop>) | steps(Scale, Nat)

fn Portion.kind(self) -> Kind {
  match self {
    :items(_) => :whole
    :scoops(_) => :volume
    :steps(_, _) => :weight
  }
}

// A batch that hasn't been checked yet, with a portion for each ingredient, in the recipe's order.
pub data Proposal { servings: Positive, portions: List<Portion> }

// `written` is the recipe's quantity of the kind that the portion measures. `amount` is what the
// portion comes to, and `ideal` is what exact scaling would give.
pub data Line {
  ingredient: Ingredient,
  written: Quantity,
  portion: Portion,
  amount: Fraction,
  ideal: Fraction,
}

pub fn Line.is_short(self) -> Bool { @amount.is_below(@ideal) }

pub type Plan {
  pub readonly request: Request,
  pub readonly servings: Positive,
  pub readonly lines: List<Line>,
}
  // **Nothing left out.** Every ingredient has its line, with more than none of it.
  claim @lines.size == @request.recipe.ingredients.size
  claim every at, line in @lines { line.ingredient == @request.recipe.ingredients[at] }
  claim every line in @lines { line.amount.top() > 0 }

  // **Whole eggs, and the cook's own measures and scale.**
  claim every line in @lines { is_measurable(line, @request.measures, @request.scale) }

  // **No guessed densities.** What's weighed is scaled from a weight on the ingredient's own line,
  // and what's scooped from a volume there.
  claim every line in @lines { line.ingredient.quantities.has(line.written) }

  // **In range.** Each amount is near enough to its share of the batch that's really made.
  claim every line in @lines { is_scaled(line, @request.recipe.serves, @servings) }
  claim every line in @lines { is_within(line.amount, line.ideal, line.ingredient.stray) }
  claim is_within(@servings, @request.wanted, @request.nearby)

  // **The actual yield.** If everything is short, the batch really makes less than it says, and if
  // everything is over, it makes more. That's only so where no truer yield would be nearby.
  claim if every line in @lines { is_less(line.amount, line.ideal) } {
    is_at_edge(@servings, @request) and not is_less(@request.wanted, @servings)
  }

  claim if every line in @lines { is_less(line.ideal, line.amount) } {
    is_at_edge(@servings, @request) and not is_less(@servings, @request.wanted)
  }

  // **Enough.** If the servings wanted are the fewest that will do, the batch doesn't say that it
  // makes fewer. Nor does it really: some ingredient has all that so many servings call for.
  claim if @request.at_least { not is_less(@servings, @request.wanted) }
  claim if @request.at_least {
    any line in @lines { not is_less(line.amount, line.ideal) }
  }

  claim if @request.at_least {
    any line in @lines { is_enough(line, @request) }
  }

// Says that the line's amount is no less than the recipe's × wanted / serves.
pub spec fn is_enough(line: Line, request: Request) -> Bool {
  written = line.written.amount
  serves = request.recipe.serves
  line.amount.top() * written.bottom() * request.wanted.bottom() * serves.top()
    >= line.amount.bottom() * written.top() * request.wanted.top() * serves.bottom()
}

// What isn't short in a batch of at least the servings wanted is enough for them.
proof fn not_short_is_enough(line: Line, request: Request, servings: Positive) {
  claim if is_scaled(line, request.recipe.serves, servings)
      and not is_less(servings, request.wanted)
      and not is_less(line.amount, line.ideal) {
    is_enough(line, request)
  }
}

// Says that the servings are just as far from those wanted as they may be.
spec fn is_at_edge(servings: Fraction, request: Request) -> Bool {
  wanted = request.wanted.top() * servings.bottom()
  gap = (servings.top() * request.wanted.bottom() - wanted).abs()
  gap * request.nearby.bottom() == wanted * request.nearby.top()
}

// Says that the line's amount is a whole number of an ingredient that won't divide, the exact sum
// of scoops of the cook's measures, or a whole number of steps on the cook's scale.
pub spec fn is_measurable(line: Line, owned: [Measure], owned_scale: Scale?) -> Bool {
  match line.portion {
    :items(count) => line.written.kind is :whole
      and line.amount.top() == count.value()
      and line.amount.bottom() == 1
    :scoops(scoops) => line.written.kind is :volume
      and (every scoop in scoops { owned.has(scoop.measure) })
      and add_up_to(scoops, line.amount)
    :steps(scale, steps) => line.written.kind is :weight
      and owned_scale == some(scale)
      and line.amount.top() == steps.value() * scale.step.top() * scale.unit.size
      and line.amount.bottom() == scale.step.bottom()
  }
}

// Says that the line's ideal is the recipe's amount × servings / serves.
spec fn is_scaled(line: Line, serves: Positive, servings: Positive) -> Bool {
  written = line.written.amount
  line.ideal.top() == written.top() * servings.top() * serves.bottom()
    and line.ideal.bottom() == written.bottom() * servings.bottom() * serves.top()
}

// Says that the line keeps every rule for this ingredient, in a batch of these servings.
pub spec fn is_sound(
  line: Line,
  ingredient: Ingredient,
  request: Request,
  servings: Positive,
) -> Bool {
  line.ingredient == ingredient
    and ingredient.quantities.has(line.written)
    and line.amount.top() > 0
    and is_measurable(line, request.measures, request.scale)
    and is_scaled(line, request.recipe.serves, servings)
    and is_within(line.amount, line.ideal, ingredient.stray)
}

// What's wrong with the search's answer. The last two are for a refusal.
pub type Flaw =
  | wrong_size
  | yield_too_far
  | wrong_kind
  | measure_not_owned
  | scale_not_owned
  | out_of_range
  | not_the_actual_yield
  | too_few_servings
  | wrongly_stuck
  | nothing_stuck

pub fn Plan.checked(request: Request, proposal: Proposal) -> Plan {
  claim if succeeds {
    result.request == request and result.servings == proposal.servings
  }

  ingredients = request.recipe.ingredients
  if proposal.portions.size != ingredients.size { fail Flaw.wrong_size }
  if not allows(request.nearby, proposal.servings, request.wanted) { fail Flaw.yield_too_far }

  var lines = List<Line>()
  for at, ingredient in ingredients {
    lines.push(checked_line(request, proposal.servings, ingredient, proposal.portions[at]))
  }

  if has_truer_yield(request, proposal.servings, lines) { fail Flaw.not_the_actual_yield }
  if request.at_least and (proposal.servings.is_below(request.wanted) or are_all_short(lines)) {
    fail Flaw.too_few_servings
  }

  prove every line in lines {
    if request.at_least and not is_less(line.amount, line.ideal) { is_enough(line, request) }
  } by {
    not_short_is_enough(line, request, proposal.servings)
  }

  Plan { request, servings: proposal.servings, lines }
}

fn are_all_short(lines: [Line]) -> Bool { lines.all(line => line.is_short()) }

fn has_truer_yield(request: Request, servings: Positive, lines: [Line]) -> Bool {
  wanted = request.wanted
  is_furthest = is_at_limit(request, servings)
  can_fall = not is_furthest or wanted.is_below(servings)
  can_rise = not is_furthest or servings.is_below(wanted)
  (can_fall and are_all_short(lines))
    or (can_rise and lines.all(line => line.ideal.is_below(line.amount)))
}

fn is_at_limit(request: Request, servings: Positive) -> Bool {
  claim result == is_at_edge(servings, request)

  // The gap and the servings wanted are put over the same denominator, which then cancels.
  gap = servings.distance(request.wanted).numerator
  wanted = request.wanted.numerator.mul(servings.denominator)
  Fraction { numerator: gap, denominator: wanted }.equals(request.nearby)
}

pub fn checked_line(
  request: Request,
  servings: Positive,
  ingredient: Ingredient,
  portion: Portion,
) -> Line {
  claim if succeeds { is_sound(result, ingredient, request, servings) }

  written = ingredient.quantities.first_where(quantity => quantity.kind == portion.kind())
    else fail Flaw.wrong_kind
  amount = match portion {
    :items(count) => Fraction.whole(count)
    :scoops(scoops) => {
      if not scoops.all(scoop => request.measures.has(scoop.measure)) {
        fail Flaw.measure_not_owned
      }

      kitchen.total_volume(scoops)
    }
    :steps(scale, steps) => {
      if request.scale != some(scale) { fail Flaw.scale_not_owned }
      scale.weight(steps)
    }
  }

  ideal = request.recipe.ideal_amount(written, servings)
  if not allows(ingredient.stray, amount, ideal) { fail Flaw.out_of_range }
  Line { ingredient, written, portion, amount, ideal }
}
