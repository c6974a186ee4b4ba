// The words that the cook reads.
import big { Nat }
import printf
import unicode
import ./amounts { Quantity }
import ./compromises { Compromise, is_all_over, is_all_short, makes_at_least, makes_at_most }
import ./fraction { Fraction, Positive, differ }
import ./kitchen { Measure, Scale, Scoop, add_up_to }
import ./numerals
import ./plan { Line, Plan, is_measurable }
import ./reading {
  ends_with_note, says_number, says_rounded_servings, says_scoop, says_scoops, says_servings,
  says_steps, says_volume, says_weight, whole_in,
}
import ./recipe { Ingredient }
import ./refusal { Refusal }
import ./tolerance
import ./units { Unit }

pub fn describe_plan(plan: Plan) -> Text {
  // The yield, the table of all the rows and the compromises are each printed whole.
  claim any describe_yield(yield_of) returned made {
    any rows(rows_of) returned cells {
      any unicode.format_table(laid_out, _) returned table_text {
        any describe_compromises(notes_of) returned notes {
          yield_of == plan
            and rows_of == plan
            and notes_of == plan
            and laid_out == cells
            and result.ends_with(made + "\n\n" + table_text + "\n" + notes)
        }
      }
    }
  }

  title = plan.request.recipe.title.map(text => "{printf.replace_control_chars(text)}\n") else ""
  layout = unicode.format_table(rows(plan), [])
  "{title}{describe_yield(plan)}\n\n{layout}\n{describe_compromises(plan)}"
}

fn describe_yield(plan: Plan) -> Text {
  // It gives the servings that the amounts were worked out for, and their ratio to the recipe's.
  // Unless they're easy to read, it leads with them rounded.
  claim any made: Text, ratio: Text {
    says_number(ratio, plan.servings.over(plan.request.recipe.serves))
      and ((result == "Makes " + made + " (" + ratio + " × the recipe)"
          and says_servings(made, plan.servings)
          and is_easy_to_read(plan.servings))
        or any exact: Text {
          result == "Makes " + made + " (exactly " + exact + ", or " + ratio + " × the recipe)"
            and says_rounded_servings(made, plan.servings)
            and says_number(exact, plan.servings)
        })
  }

  ratio = numerals.mixed(plan.servings.over(plan.request.recipe.serves))
  if plan.servings.in_lowest_terms().denominator.compare(Nat.from_u64(10)) <= 0 {
    return "Makes {describe_servings(plan.servings)} ({ratio} × the recipe)"
  }

  exact = numerals.mixed(plan.servings)
  "Makes {describe_rounded_servings(plan.servings)} (exactly {exact}, or {ratio} × the recipe)"
}

// Says that the number can be written with a denominator of 10 or less.
spec fn is_easy_to_read(number: Fraction) -> Bool {
  any same: Fraction { same.bottom() <= 10 and not differ(same, number) }
}

fn rows(plan: Plan) -> List<List<Text>> {
  // Every ingredient has its row, and a cook who follows the row gets the line's amount.
  claim result.size == plan.lines.size
  claim every at, line in plan.lines {
    can_follow(result[at], line, plan.request.measures, plan.request.scale)
  }

  plan.lines.map(line => row(line))
}

// Says that the cells have the ingredient's name and amount. If it won't divide, that's in digits
// alone. If it's weighed, the cook has a scale that shows just that. Otherwise the printed scoops
// are of the cook's measures, and add up to the printed amount.
spec fn can_follow(cells: [Text], line: Line, owned: [Measure], owned_scale: Scale?) -> Bool {
  match cells {
    [name, count] => name == line.ingredient.name
      and line.written.kind is :whole
      and whole_in(count) is some(items)
      and items * line.amount.bottom() == line.amount.top()
    [name, weight, "= on the scale"] => name == line.ingredient.name
      and line.written.kind is :weight
      and says_weight(weight, line.amount)
      and owned_scale is some(scale)
      and any steps: Nat {
        steps.value() > 0 and says_steps(weight, scale, steps.value())
      }
    [name, volume, how] => name == line.ingredient.name
      and line.written.kind is :volume
      and says_volume(volume, line.amount)
      and how.bytes.strip_prefix("= ") is some(listed)
      and any scoops: List<Scoop> {
        says_scoops(listed, scoops)
          and (every scoop in scoops { owned.has(scoop.measure) })
          and add_up_to(scoops, line.amount)
      }
    else => false
  }
}

fn row(line: Line) -> List<Text> {
  claim every owned: List<Measure>, owned_scale: Scale? {
    if is_measurable(line, owned, owned_scale) and line.amount.top() > 0 {
      can_follow(result, line, owned, owned_scale)
    }
  }

  name = line.ingredient.name
  match line.portion {
    :items(_) => [name, numerals.mixed(line.amount)]
    :scoops(scoops) => [
      name,
      describe_scooped(line.amount, scoops),
      "= {describe_scoops(largest_first(scoops))}",
    ]
    :steps(scale, steps) => [name, describe_weighed(scale, steps), "= on the scale"]
  }
}

fn describe_weighed(scale: Scale, steps: Nat) -> Text {
  claim says_steps(result, scale, steps.value())

  "{numerals.exact_decimal(scale.shown(steps))} {scale.unit.name}"
}

fn describe_scooped(volume: Fraction, scoops: [Scoop]) -> Text {
  claim says_volume(result, volume)

  is_metric = scoops.all(scoop => not scoop.measure.unit.is_cup_or_spoon)
  if is_metric { Unit.ml.describe_amount(volume) } else { units.describe_volume(volume) }
}

fn largest_first(scoops: [Scoop]) -> List<Scoop> {
  claim is_permutation(result, scoops)
  claim every scoop in result { scoops.has(scoop) }
  claim every volume: Fraction {
    if add_up_to(scoops, volume) { add_up_to(result, volume) }
  }

  var sorted = copy scoops
  sorted.sort_with((a, b) => b.measure.volume().is_below(a.measure.volume()))
  sorted
}

fn describe_scoops(scoops: [Scoop]) -> Text {
  claim if scoops.size > 0 { says_scoops(result, scoops) }

  // A scooped row can't be taken for a weighed one, which saves the prover a long search in `row`.
  claim "= " + result != "= on the scale"

  terms = scoops.map(scoop => describe_scoop(scoop))

  // No scoop's text holds a comma, so the list splits back into the same scoops.
  proof if terms.size > 0 { reading.terms_read_back(terms, ", ") }
  terms.join(", ")
}

fn describe_scoop(scoop: Scoop) -> Text {
  claim says_scoop(result, scoop) and reading.is_term(result)

  proof reading.scoop_reads_back(scoop, scoop.measure.label())
  "{scoop.times} × {scoop.measure.label()}"
}

fn describe_servings(servings: Fraction) -> Text {
  claim says_servings(result, servings)

  "{numerals.mixed(servings)} {servings_word(servings)}"
}

fn describe_rounded_servings(servings: Fraction) -> Text {
  claim says_rounded_servings(result, servings)

  "{numerals.rounded(servings)} {servings_word(numerals.nearest_tenth(servings))}"
}

fn servings_word(figure: Fraction) -> Str {
  if Fraction(1).is_below(figure) { "servings" } else { "serving" }
}

fn describe_compromises(plan: Plan) -> Text {
  claim (result == "No compromises.\n")
    == (not differ(plan.servings, plan.request.wanted)
      and every line in plan.lines { not differ(line.amount, line.ideal) })

  // If every ingredient is short, or every one is over, the last line says what's really made.
  claim if is_all_short(plan) {
    any figure: Text, servings: Fraction {
      ends_with_note(
        result,
        "Every ingredient is short, so this really makes at most " + figure + ".",
      )
        and says_servings(figure, servings)
        and makes_at_most(plan, servings)
    }
  }

  claim if is_all_over(plan) {
    any figure: Text, servings: Fraction {
      ends_with_note(
        result,
        "Every ingredient is over, so this really makes at least " + figure + ".",
      )
        and says_servings(figure, servings)
        and makes_at_least(plan, servings)
    }
  }

  // Otherwise it doesn't end with a number of servings.
  claim if result.ends_with(" serving.\n") or result.ends_with(" servings.\n") {
    is_all_short(plan) or is_all_over(plan)
  }

  // A cook who won't accept fewer servings never has a batch that's all short.
  claim if plan.request.at_least { not is_all_short(plan) }

  // Settling this before any text is built saves the prover a long search.
  prove if plan.request.at_least { not is_all_short(plan) }

  listed = compromises.find(plan)
  if listed.is_empty() { return "No compromises.\n" }

  notes = listed.map(compromise => "- {note(plan, compromise)}\n")
  text = "Compromises:\n{notes.join("")}"

  // The text's last line is the last compromise's note.
  spec last = listed[listed.size - 1]
  proof reading.last_line_reads_back("Compromises:\n", notes)
  prove ends_with_note(text, note(plan, last))
  proof if last is :servings | :amount(_) {
    reading.other_note_gives_no_servings(text, note(plan, last))
  }

  text
}

fn note(plan: Plan, compromise: Compromise) -> Text {
  claim match compromise {
    :all_short(most) => result
      == "Every ingredient is short, so this really makes at most " + describe_servings(most) + "."
    :all_over(least) => result
      == "Every ingredient is over, so this really makes at least " + describe_servings(least) + "."
    else => result.ends_with(" wanted.") or result.ends_with(" allowed).")
  }

  match compromise {
    :servings => {
      wanted = plan.request.wanted
      "The yield is {difference(plan.servings, wanted)} than the {describe_servings(wanted)} wanted."
    }
    :amount(at) => {
      line = plan.lines[at]
      name = printf.replace_control_chars(line.ingredient.name)
      allowed = tolerance.percent(line.ingredient.stray)
      "{name}: {difference(line.amount, line.ideal)} than this batch calls for ({allowed} allowed)."
    }
    :all_short(most) =>
      "Every ingredient is short, so this really makes at most {describe_servings(most)}."
    :all_over(least) =>
      "Every ingredient is over, so this really makes at least {describe_servings(least)}."
  }
}

fn difference(actual: Fraction, ideal: Positive) -> Text {
  share = tolerance.percent(actual.distance(ideal).over(ideal))
  "{share} {if actual.is_below(ideal) { "less" } else { "more" }}"
}

pub fn describe_refusal(refused: Refusal) -> Text {
  request = refused.request
  wanted = describe_servings(request.wanted)
  goal = if request.at_least { "makes enough" } else { "works" }
  var text = "no batch within {tolerance.percent(request.nearby)} of {wanted} {goal}.\n"
  stuck = refused.stuck()
  if stuck.is_empty() {
    text.add("For {wanted}, every ingredient would be short.\n")
  } else {
    text.add("For {wanted}, these can't be measured closely enough:\n")
  }

  for ingredient in stuck {
    first = ingredient.quantities[0]
    ideal = request.recipe.ideal_amount(first, request.wanted)
    name = printf.replace_control_chars(ingredient.name)
    allowed = tolerance.percent(ingredient.stray)
    text.add("- {name}: {describe_as_written(first, ideal)} ({allowed} allowed)\n")
  }

  text.add("Let them stray further, or try other measures or a wider --nearby.")
  if request.scale is none and stuck.any(ingredient => has_only_a_weight(ingredient)) {
    text.add("\nA weight needs a scale, as in --scale \"5 g\", or else a volume in parentheses, ")
    text.add("as in \"120 g (1 cup) flour\".")
  }

  text
}

fn has_only_a_weight(ingredient: Ingredient) -> Bool {
  ingredient.quantities.all(quantity => quantity.kind is :weight)
}

// Writes an amount in the terms that the recipe's own quantity was written in.
fn describe_as_written(written: Quantity, amount: Fraction) -> Text {
  unit = written.unit else return numerals.mixed(amount)
  if unit.is_cup_or_spoon { units.describe_volume(amount) } else { unit.describe_amount(amount) }
}
