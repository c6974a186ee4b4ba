// What the search's examples and its two models share.
import ./fraction { Fraction }
import ./kitchen
import ./plan { Request }
import ./recipe
import ./refusal { Refusal }
import ./search { find_plan }

pub const usual = "1 cup, 1/2 cup, 1/3 cup, 1/4 cup, 1 tbsp, 1 tsp, 1/2 tsp, 1/4 tsp"

// Ingredients may only stray if they say so.
pub fn ask(text: Str, wanted: u64, measures: Str = usual, nearby_percent: u64 = 0) -> Request {
  Request {
    recipe: recipe.parse(text, Fraction(0)),
    measures: kitchen.parse_measures(measures),
    wanted: Fraction(wanted),
    nearby: Fraction(nearby_percent, 100),
  }
}

pub fn with_scale(request: Request, step: Str) -> Request {
  Request { ..request, scale: kitchen.parse_scale(step) }
}

// Returns the names in the refusal, or none if there's a batch.
pub fn stuck_in(request: Request) -> List<Text>? {
  _ = find_plan(request) catch Refusal(refused) {
    return refused.stuck().map(ingredient => copy ingredient.name)
  }

  none
}
