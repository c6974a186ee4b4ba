// What can be wrong with a line of a recipe, and what the cook is told about it.

const unit_names = "cups, tbsp, tsp, ml, l, g, kg, oz, lb or whole"

const amount_advice =
  "take it out, give it a line of its own, or write a size with a hyphen, as in \"14-oz can\""

pub table Mistake  | message: Str {
  bad_serves       | "expected a number above 0, as in \"serves 4\""
  repeated         | "an earlier line already gives this"
  no_unit          | "expected {unit_names}, as in \"1 cup milk\" or \"2 whole eggs\""
  bad_amount       | "expected an amount above 0, such as 2, 0.5 or 1 1/2"
  maybe_mixed      | "is a space missing? For a fraction such as 11/2, write 1 1/2 or 5 1/2"
  maybe_thousands  | "does the point mark thousands? For a number such as 1.500, write 1500 or 1.5"
  mixed_sum        | "a weight and a volume can't be added together"
  amounts_disagree | "the amount in parentheses is more than 15% away from the first"
  no_name          | "the ingredient has no name"
  amount_in_name   | "the name has an amount in it, which wouldn't be scaled: {amount_advice}"
  bad_stray        | "expected a percentage below 100%, as in \"+-5%\""
  unmarked_percent | "a percentage at the end needs +- before it, or a \"+-5%\" after it"
}
