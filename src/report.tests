import big { Nat }
import ./plan { Proposal, Request }

fn crepes(wanted: u64) -> Request {
  Request {
    recipe: recipe.parse("title Crêpes\nserves 4\n2 whole eggs\n1 cup milk", Fraction(1, 10)),
    measures: kitchen.parse_measures("1 tbsp, 1/2 cup"),
    wanted: Fraction(wanted),
    nearby: Fraction(1, 4),
  }
}

// Describes a batch of 6 servings, with 3 eggs and this much milk.
fn describe(wanted: u64, tablespoons: u64, half_cups: u64) -> Text {
  request = crepes(wanted)
  milk: List<Scoop> = [
    Scoop { measure: request.measures[0], times: Nat.from_u64(tablespoons) },
    Scoop { measure: request.measures[1], times: Nat.from_u64(half_cups) },
  ]
  portions: List<plan.Portion> = [:items(Nat.from_u64(3)), :scoops(milk)]
  describe_plan(Plan.checked(request, Proposal { servings: Fraction(6), portions }))
}

test "an exact batch has no compromises" {
  expect describe(6, 8, 2) == """
    Crêpes
    Makes 6 servings (1 1/2 × the recipe)

    eggs  3
    milk  1 1/2 cups  = 2 × 1/2 cup, 8 × 1 tbsp

    No compromises.

    """
}

test "each compromise has a note" {
  expect describe(5, 7, 2) == """
    Crêpes
    Makes 6 servings (1 1/2 × the recipe)

    eggs  3
    milk  1 cup + 7 tbsp  = 2 × 1/2 cup, 7 × 1 tbsp

    Compromises:
    - The yield is 20% more than the 5 servings wanted.
    - milk: about 4.2% less than this batch calls for (10% allowed).

    """
}

test "a refusal says what couldn't be measured" {
  request = crepes(1)
  milk: List<Scoop> = [Scoop { measure: request.measures[0], times: Nat.from_u64(4) }]
  expect describe_refusal(Refusal.checked(request, [none, some(:scoops(milk))])) == """
    no batch within 25% of 1 serving works.
    For 1 serving, these can't be measured closely enough:
    - eggs: 1/2 (10% allowed)
    Let them stray further, or try other measures or a wider --nearby.
    """
}

test "a refusal says when everything can be measured, but only short" {
  request = Request { ..crepes(11), nearby: Fraction(0), at_least: true }
  milk: List<Scoop> = [Scoop { measure: request.measures[1], times: Nat.from_u64(5) }]
  portions: List<plan.Portion?> = [some(:items(Nat.from_u64(5))), some(:scoops(milk))]
  expect describe_refusal(Refusal.checked(request, portions)) == """
    no batch within 0% of 11 servings makes enough.
    For 11 servings, every ingredient would be short.
    Let them stray further, or try other measures or a wider --nearby.
    """
}
