fn labels(list: Str) -> Text {
  parse_measures(list).map(measure => measure.label()).join("; ")
}

expect labels("1 cup, ⅓ Cup,0.5 teaspoon, 1 1/2 tbsp,") == "1 cup; 1/3 cup; 1/2 tsp; 1 1/2 tbsp"
expect labels("") == ""
expect labels("2.5 ml, 250mL, ½l, 2 liters") == "2 1/2 ml; 250 ml; 1/2 l; 2 l"
expect labels("1 cup, 5 g") fails NotAMeasure { text: "5 g" }

expect labels(each("cup", "1", "0 cup", "1 cup 1 tsp", "1cup", "ml", "0ml")) fails NotAMeasure {
  ..,
}

test "scoops of different units add up exactly" {
  measures = parse_measures("1/3 cup, 1/2 tbsp, 1/8 tsp")
  scoops = measures.map(measure => Scoop { measure, times: Nat.from_u64(2) })
  expect total_volume(scoops).equals(Fraction(705, 4))
  expect total_volume([]).is_zero()
}

test "a scale's step is a whole number or a decimal above 0, in g or oz" {
  expect parse_scale(each("5 g", "5g", " 5.0 Grams "))?.step_weight() is some(five)
    and five.equals(Fraction(5000))
  expect parse_scale(each("0.1 oz", ".1oz", "0.10 ounce"))?.step_weight() is some(tenth)
    and tenth.equals(Fraction(2835))
}

expect parse_scale(each("", "5", "g", "0 g", "0.0 oz", "-1 g", "1/8 oz", "½ g", "1 1/2 g")) is none
expect parse_scale(each("1 kg", "1 lb", "5 ml", "1 tsp", "5 g, 1 oz", "1 g + 1 g")) is none
