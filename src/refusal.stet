// A request that no nearby batch meets, and the ingredients in the way. The search has to show how
// it would measure each of the others, so that its list can be checked here.
import ./amounts { Quantity }
import ./plan { Flaw, Line, Portion, Request, is_enough, is_sound }
import ./recipe { Ingredient }
import ./tolerance { Tolerance, allows_a_whole_number, no_whole_number_within }

// `lines` has each ingredient's line for the servings wanted, or none if it's stuck.
pub type Refusal { pub readonly request: Request, pub readonly lines: List<Line?> }
  claim @lines.size == @request.recipe.ingredients.size

  // **There's a reason.** Something is stuck, or else it's all short and the cook won't have that.
  claim (any line in @lines { line is none }) or falls_short(@lines, @request)

  // **None is missed.** An ingredient that isn't stuck can be measured, by the rules for a Plan.
  claim every at, ingredient in @request.recipe.ingredients {
    if @lines[at] is some(line) { is_sound(line, ingredient, @request, @request.wanted) }
  }

  // **None is plainly blamed in error.** That settles it for an ingredient that won't divide, or
  // that's weighed. To rule out every mix of measures would take a second search.
  claim every at, ingredient in @request.recipe.ingredients {
    if @lines[at] is none { has_no_plain_way(ingredient, @request) }
  }

spec fn falls_short(lines: [Line?], request: Request) -> Bool {
  request.at_least and every each in lines { each is some(line) and not is_enough(line, request) }
}

spec fn has_no_plain_way(ingredient: Ingredient, request: Request) -> Bool {
  opaque
  every quantity in ingredient.quantities { is_out_of_reach(quantity, ingredient.stray, request) }
}

// Says that no number of whole items, of scoops of any one measure, or of the scale's steps is
// within range.
spec fn is_out_of_reach(quantity: Quantity, stray: Tolerance, request: Request) -> Bool {
  opaque
  top = quantity.amount.top() * request.wanted.top() * request.recipe.serves.bottom()
  bottom = quantity.amount.bottom() * request.wanted.bottom() * request.recipe.serves.top()
  match quantity.kind {
    :whole => no_whole_number_within(top, bottom, stray)
    :volume => every measure in request.measures {
      volume_top = measure.count.top() * measure.unit.size
      no_whole_number_within(top * measure.count.bottom(), bottom * volume_top, stray)
    }
    :weight => if request.scale is some(scale) {
      weight_top = scale.step.top() * scale.unit.size
      no_whole_number_within(top * scale.step.bottom(), bottom * weight_top, stray)
    } else {
      true
    }
  }
}

// `portions` has one for each ingredient at the servings wanted, or none where the search has none.
pub fn Refusal.checked(request: Request, portions: [Portion?]) -> Refusal {
  claim if succeeds { result.request == request }

  ingredients = request.recipe.ingredients
  if portions.size != ingredients.size { fail Flaw.wrong_size }

  var lines = List<Line?>()
  for at, ingredient in ingredients {
    invariant lines.size == at
    invariant every each in lines {
      if each is some(line) { line.is_short() == not is_enough(line, request) }
    }

    if portions[at] is some(portion) {
      lines.push(plan.checked_line(request, request.wanted, ingredient, portion))
    } else {
      if has_plain_way(ingredient, request) { fail Flaw.wrongly_stuck }
      lines.push(none)
    }
  }

  is_too_little = request.at_least and lines.all(each => each is some(line) and line.is_short())
  if not lines.any(line => line is none) and not is_too_little { fail Flaw.nothing_stuck }
  Refusal { request, lines }
}

fn has_plain_way(ingredient: Ingredient, request: Request) -> Bool {
  claim result == not has_no_plain_way(ingredient, request)

  ingredient.quantities.any(quantity => is_in_reach(quantity, ingredient.stray, request))
}

fn is_in_reach(quantity: Quantity, stray: Tolerance, request: Request) -> Bool {
  claim result == not is_out_of_reach(quantity, stray, request)

  ideal = request.recipe.ideal_amount(quantity, request.wanted)
  match quantity.kind {
    :whole => allows_a_whole_number(stray, ideal)
    :volume => {
      for measure in request.measures {
        if allows_a_whole_number(stray, ideal.over(measure.volume())) { return true }
      }

      false
    }
    :weight =>
      request.scale is some(scale) and allows_a_whole_number(stray, ideal.over(scale.step_weight()))
  }
}

// Returns the ingredients that can't be measured at the servings wanted, in the recipe's order.
pub fn Refusal.stuck(self) -> List<Ingredient> {
  claim result.size > 0 or falls_short(@lines, @request)
  claim every at, ingredient in @request.recipe.ingredients {
    if @lines[at] is none { result.has(ingredient) }
  }

  claim every ingredient in result {
    @request.recipe.ingredients.has(ingredient) and has_no_plain_way(ingredient, @request)
  }

  // None is blamed that the search showed how to measure, even if that took a mix of measures.
  claim every blamed in result {
    any at, ingredient in @request.recipe.ingredients {
      ingredient == blamed and @lines[at] is none
    }
  }

  var stuck = List<Ingredient>()
  for at, ingredient in @request.recipe.ingredients {
    if @lines[at] is none { stuck.push(ingredient) }
  }

  stuck
}
