import ./fraction { Fraction }
import ./kitchen
import ./portion_helpers { items, scoops }

// Halves a recipe whose egg and salt are stuck, and whose figs and milk aren't.
fn refuse(portions: [Portion?], text: Str = "1 whole egg\n1 tsp salt") -> List<Text> {
  request = Request {
    recipe: recipe.parse("serves 2\n2 whole figs\n1 cup milk\n{text}", Fraction(1, 20)),
    measures: kitchen.parse_measures("1 cup, 1/2 cup"),
    wanted: Fraction(1),
    nearby: Fraction(0),
  }

  Refusal.checked(request, portions).stuck().map(ingredient => copy ingredient.name)
}

expect refuse([items(1), scoops(1, "1/2 cup"), none, none]) == ["egg", "salt"]

expect refuse([items(1), scoops(1, "1/2 cup"), none]) fails :wrong_size
expect refuse([items(1), scoops(1, "1/2 cup")], "") fails :nothing_stuck

// A stuck ingredient can't be left off the list.
expect refuse([items(1), scoops(1, "1/2 cup"), items(each(0, 1)), none]) fails :out_of_range
expect refuse([items(1), scoops(1, "1/2 cup"), none, scoops(1, "1/2 tsp")]) fails :measure_not_owned

// Nor can one that's easy to measure be put on it.
expect refuse([none, scoops(1, "1/2 cup"), none, none]) fails :wrongly_stuck
expect refuse([items(1), none, none, none]) fails :wrongly_stuck

test "a weight is only stuck if no number of steps will do" {
  request = Request {
    recipe: recipe.parse("serves 1\n12 g yeast", Fraction(1, 20)),
    measures: [],
    wanted: Fraction(1),
    nearby: Fraction(0),
  }

  coarse = Request { ..request, scale: kitchen.parse_scale(each("", "5 g", "1 oz")) }
  expect Refusal.checked(coarse, [none]).stuck().size == 1
  fine = Request { ..request, scale: kitchen.parse_scale(each("4 g", "2.5 g", "0.01 oz")) }
  expect Refusal.checked(fine, [none]) fails :wrongly_stuck
}

// Without a scale, it's the volume that counts, wherever it is on the line.
expect refuse([items(1), scoops(1, "1/2 cup"), none], "120 g (1 cup) flour") fails :wrongly_stuck
expect refuse([items(1), scoops(1, "1/2 cup"), none], "240 g (1/3 cup) honey") == ["honey"]

// Refuses 5 servings, which call for 2 1/2 of each, and returns how many are stuck.
fn refuse_fruit(figs: u64, dates: u64, at_least: Bool) -> Int {
  request = Request {
    recipe: recipe.parse("serves 2\n1 whole fig\n1 whole date", Fraction(1, 5)),
    measures: [],
    wanted: Fraction(5),
    nearby: Fraction(0),
    at_least,
  }

  Refusal.checked(request, [items(figs), items(dates)]).stuck().size
}

test "with nothing stuck, a refusal only passes if it's all short and the cook won't have that" {
  expect refuse_fruit(2, 2, at_least: true) == 0
  expect refuse_fruit(2, 2, at_least: false) fails :nothing_stuck
  expect refuse_fruit(each(2, 3), 3, at_least: true) fails :nothing_stuck
}
