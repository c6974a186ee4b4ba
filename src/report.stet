// The words that the cook reads.
import printf
import unicode
import ./fraction { Fraction, Positive }
import ./kitchen { Scoop }
import ./numerals
import ./plan { Line, Plan, Request }
import ./recipe { Ingredient, Kind }
import ./tolerance
import ./units

pub fn describe_plan(plan: Plan) -> Text {
  recipe = plan.request.recipe
  var text = ""
  if recipe.title is some(title) { text.add("{printf.replace_control_chars(title)}\n") }

  scale = numerals.mixed(plan.servings.over(recipe.serves))
  text.add("Makes {describe_servings(plan.servings)} ({scale} × the recipe)\n\n")
  text.add(unicode.format_table(plan.lines.map(line => row(line)), []))

  notes = compromises(plan).map(compromise => "- {note(plan, compromise)}\n")
  text + if notes.is_empty() { "\nNo compromises.\n" } else { "\nCompromises:\n{notes.join("")}" }
}

fn row(line: Line) -> List<Text> {
  var cells: List<Text> = [line.ingredient.name, describe_amount(line.ingredient.kind, line.amount)]
  if line.portion is :scoops(scoops) { cells.push("= {describe_scoops(scoops)}") }
  cells
}

fn describe_scoops(scoops: [Scoop]) -> Text {
  var largest_first = copy scoops
  largest_first.sort_with((a, b) => b.measure.volume().is_below(a.measure.volume()))
  largest_first.map(scoop => "{scoop.times} × {scoop.measure.label()}").join(", ")
}

fn describe_amount(kind: Kind, amount: Fraction) -> Text {
  match kind {
    :whole => numerals.mixed(amount)
    :measured => units.describe_volume(amount)
  }
}

fn describe_servings(servings: Fraction) -> Text {
  "{numerals.mixed(servings)} {if Fraction(1).is_below(servings) { "servings" } else { "serving" }}"
}

type Compromise = servings | amount(line_at: Size)

fn compromises(plan: Plan) -> List<Compromise> {
  // Everything that differs from what was asked for is listed, and nothing else is.
  claim result.has(:servings) == differ(plan.servings, plan.request.wanted)
  claim every at, line in plan.lines { result.has(:amount(at)) == differ(line.amount, line.ideal) }

  var found = List<Compromise>()
  if not plan.servings.equals(plan.request.wanted) { found.push(:servings) }
  for at, line in plan.lines {
    if not line.amount.equals(line.ideal) { found.push(:amount(at)) }
  }

  found
}

spec fn differ(a: Fraction, b: Fraction) -> Bool { a.top() * b.bottom() != b.top() * a.bottom() }

fn note(plan: Plan, compromise: Compromise) -> Text {
  match compromise {
    :servings => {
      wanted = plan.request.wanted
      "The yield is {difference(plan.servings, wanted)} than the {describe_servings(wanted)} wanted."
    }
    :amount(at) => {
      line = plan.lines[at]
      name = printf.replace_control_chars(line.ingredient.name)
      allowed = tolerance.percent(line.ingredient.stray)
      "{name}: {difference(line.amount, line.ideal)} than this batch calls for ({allowed} allowed)."
    }
  }
}

fn difference(actual: Fraction, ideal: Positive) -> Text {
  share = tolerance.percent(actual.distance(ideal).over(ideal))
  "{share} {if actual.is_below(ideal) { "less" } else { "more" }}"
}

pub fn describe_unworkable(request: Request, stuck: [Ingredient]) -> Text {
  wanted = describe_servings(request.wanted)
  var text = "no batch within {tolerance.percent(request.nearby)} of {wanted} works.\n"
  text.add("For {wanted}, these can't be measured closely enough:\n")
  for ingredient in stuck {
    ideal = ingredient.amount.times(request.wanted).over(request.recipe.serves)
    name = printf.replace_control_chars(ingredient.name)
    allowed = tolerance.percent(ingredient.stray)
    text.add("- {name}: {describe_amount(ingredient.kind, ideal)} ({allowed} allowed)\n")
  }

  text + "Let them stray further, or try other measures or a wider --nearby."
}
