// Portions for the tests that stand in for the search.
import big { Nat }
import ./kitchen { Scoop }
import ./plan { Portion }

pub fn items(count: u64) -> Portion { :items(Nat.from_u64(count)) }

pub fn scoops(times: u64, measure: Str) -> Portion {
  :scoops([Scoop { measure: kitchen.parse_measures(measure)[0], times: Nat.from_u64(times) }])
}

pub fn steps(count: u64, step: Str) -> Portion {
  :steps(kitchen.parse_scale(step) else panic("it's a step"), Nat.from_u64(count))
}
