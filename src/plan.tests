import ./portion_helpers { items, scoops, steps }

fn pancakes() -> Request {
  Request {
    recipe: recipe.parse("serves 4\n2 whole eggs +-20%\n1 cup milk", Fraction(1, 20)),
    measures: kitchen.parse_measures("1/2 cup, 1 tbsp"),
    wanted: Fraction(5),
    nearby: Fraction(1, 5),
  }
}

fn propose(servings: u64, take portions: List<Portion>) -> Plan {
  Plan.checked(pancakes(), Proposal { servings: Fraction(servings), portions })
}

test "a sound proposal becomes a plan, with its amounts worked out" {
  plan = propose(6, [items(3), scoops(3, "1/2 cup")])
  expect plan.lines[0].amount.equals(Fraction(3)) and plan.lines[1].amount.equals(Fraction(360))
}

test "both ends of a range are allowed" {
  portions: List<Portion> = [items(each(2, 3)), scoops(each(19, 21), "1 tbsp")]
  request = Request { ..pancakes(), nearby: Fraction(0) }
  plan = Plan.checked(request, Proposal { servings: Fraction(5), portions })
  expect plan.lines[0].ideal.equals(Fraction(5, 2)) and plan.lines[1].ideal.equals(Fraction(300))
}

test "a batch in which everything strays one way only passes if no truer yield is nearby" {
  expect propose(5, [items(2), scoops(19, "1 tbsp")]) fails :not_the_actual_yield
  expect propose(5, [items(3), scoops(21, "1 tbsp")]) fails :not_the_actual_yield

  // These are the amounts for 4, so they're all short of 4.08, which is 20% from 5.1 and from 3.4.
  proposal = Proposal { servings: Fraction(408, 100), portions: [items(2), scoops(2, "1/2 cup")] }
  expect Plan.checked(Request { ..pancakes(), wanted: Fraction(51, 10) }, proposal).lines.size == 2
  smaller = Request { ..pancakes(), wanted: Fraction(34, 10) }
  expect Plan.checked(smaller, proposal) fails :not_the_actual_yield
}

test "a batch that makes too few only passes if the cook would accept fewer" {
  // The first says that it makes 4. The second says 5, but everything in it is short.
  (servings, nearby, tablespoons) = each((4, Fraction(1, 5), 16), (5, Fraction(0), 19))
  portions: List<Portion> = [items(2), scoops(u64(tablespoons), "1 tbsp")]
  proposal = Proposal { servings: Fraction(u64(servings)), portions }
  request = Request { ..pancakes(), nearby }
  expect Plan.checked(request, proposal).lines.size == 2
  expect Plan.checked(Request { ..request, at_least: true }, proposal) fails :too_few_servings
}

test "exactly the servings wanted is enough, even if some ingredients are short" {
  request = Request { ..pancakes(), nearby: Fraction(0), at_least: true }
  portions: List<Portion> = [items(2), scoops(each(20, 21), "1 tbsp")]
  expect Plan.checked(request, Proposal { servings: Fraction(5), portions }).lines.size == 2
}

expect propose(6, [items(3)]) fails :wrong_size
expect propose(8, [items(4), scoops(4, "1/2 cup")]) fails :yield_too_far
expect propose(4, [scoops(1, "1 tbsp"), scoops(2, "1/2 cup")]) fails :wrong_kind
expect propose(4, [items(2), items(48)]) fails :wrong_kind
expect propose(4, [items(2), scoops(1, "1 cup")]) fails :measure_not_owned
expect propose(5, [items(each(0, 1, 4)), scoops(20, "1 tbsp")]) fails :out_of_range
expect propose(5, [items(2), scoops(each(0, 18, 22), "1 tbsp")]) fails :out_of_range

// Checks one ingredient's portion, for a cook who has a tablespoon and this scale, if it's one.
fn check_line(line: Str, scale: Str, take portion: Portion) -> Line {
  request = Request {
    ..pancakes(),
    recipe: recipe.parse("serves 5\n{line}", Fraction(1, 20)),
    scale: kitchen.parse_scale(scale),
  }

  checked_line(request, Fraction(5), request.recipe.ingredients[0], portion)
}

expect check_line("100 g rice", "5 g", steps(21, "5 g")).amount.equals(Fraction(105_000))
expect check_line("100 g rice", "5 g", steps(each(0, 18, 22), "5 g")) fails :out_of_range
expect check_line("100 g rice", each("", "25 g", "5 oz"), steps(20, "5 g")) fails :scale_not_owned

// These come to the right number, but of the wrong thing.
expect check_line("15 l milk", "5 g", steps(3, "5 g")) fails :wrong_kind
expect check_line("5000 whole peas", "5 g", steps(1, "5 g")) fails :wrong_kind
expect check_line("15 g salt", "5 g", scoops(1000, "1 tbsp")) fails :wrong_kind

test "a portion is judged by the line's amount of its own kind" {
  line = each("2 tbsp (20 g) oil", "20 g (2 tbsp) oil")
  expect check_line(line, "5 g", steps(4, "5 g")).ideal.equals(Fraction(20_000))
  expect check_line(line, "5 g", scoops(2, "1 tbsp")).ideal.equals(Fraction(30))
  expect check_line(line, "5 g", steps(6, "5 g")) fails :out_of_range
}
