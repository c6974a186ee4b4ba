expect Unit.parse(each("cup", "Cups")) == :cup
expect Unit.parse(each("tbsp", "Tbsp.", "tablespoons")) == :tbsp
expect Unit.parse(each("tsp", "tsps", "teaspoon")) == :tsp
expect Unit.parse(each("ml", "mL", "mls.", "millilitre", "Milliliters")) == :ml
expect Unit.parse(each("l", "L", "litres", "liter")) == :l
expect Unit.parse(each("g", "G.", "grams")) == :g
expect Unit.parse(each("kg", "kgs", "Kilogram")) == :kg
expect Unit.parse(each("oz", "oz.", "ounces")) == :oz
expect Unit.parse(each("lb", "lbs.", "pounds")) == :lb
expect Unit.parse(each("", "s", "t", "T", "mg", "cupcakes")) is none

expect describe_volume(Fraction(240)) == "1 cup"
expect describe_volume(Fraction(80)) == "1/3 cup"
expect describe_volume(Fraction(540)) == "2 1/4 cups"
expect describe_volume(Fraction(85)) == "5 tbsp + 2 tsp"
expect describe_volume(Fraction(485)) == "2 cups + 1 tsp"
expect describe_volume(Fraction(545, 2)) == "1 cup + 2 tbsp + 1/2 tsp"
expect describe_volume(Fraction(5, 8)) == "1/8 tsp"
