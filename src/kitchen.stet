// The measures and the scale that a cook owns, and scoops of those measures.
import big { Nat }
import ./fraction { Fraction, Positive }
import ./numerals { Terminating }
import ./units { Unit, VolumeUnit }

// A cup, a spoon or a jug, as it's labeled.
pub data Measure { count: Positive, unit: VolumeUnit }

pub fn Measure.volume(self) -> Fraction { @unit.amount(@count) }

pub fn Measure.label(self) -> Text { @unit.describe(@count) }

pub data NotAMeasure { text: Text }

// Reads a list such as "1 cup, 1/3 cup, 5 ml".
pub fn parse_measures(list: Str) -> List<Measure> {
  var measures = List<Measure>()
  for item in list.split(',') {
    text = item.trim()
    if text.is_empty() { continue }
    measures.push(parse_measure(text) else fail NotAMeasure { text })
  }

  measures
}

fn parse_measure(text: Str) -> Measure? {
  (number, unit) = try units.split_unit(text)
  Measure { count: try numerals.parse_positive(number), unit: try VolumeUnit.of(unit) }
}

pub type Step = Terminating where not it.numerator.is_zero()
pub type ScaleUnit = Unit where it is :g | :oz

// A kitchen scale, which shows whole steps of this many of its unit.
pub data Scale { step: Step, unit: ScaleUnit }

// Reads a step such as "5 g" or "0.1 oz".
pub fn parse_scale(text: Str) -> Scale? {
  (number, unit) = try units.split_unit(text.trim())
  Scale { step: try Step.of(try numerals.parse_terminating(number)), unit: try ScaleUnit.of(unit) }
}

// Returns the number that the scale shows for this many steps.
pub fn Scale.shown(self, steps: Nat) -> Terminating { @step.times(Fraction.whole(steps)) }

pub fn Scale.weight(self, steps: Nat) -> Fraction { @unit.amount(@shown(steps)) }

pub fn Scale.step_weight(self) -> Fraction { @unit.amount(@step) }

// One measure, filled level a number of times.
pub data Scoop { measure: Measure, times: Nat }

// Says that the scoops come to exactly this volume: cut a millilitre into as many parts as the
// volume's denominator, and each scoop is a whole number of parts, which add up to its numerator.
pub spec fn add_up_to(scoops: [Scoop], volume: Fraction) -> Bool {
  (every scoop in scoops { volume.bottom() % scoop.measure.count.bottom() == 0 })
    and volume.top() == scoops.sum(scoop => parts_in(scoop, volume.bottom()))
}

spec fn parts_in(scoop: Scoop, parts_per_ml: Int) -> Int {
  count = scoop.measure.count
  volume_top = scoop.times.value() * count.top() * scoop.measure.unit.size
  volume_top * (parts_per_ml / count.bottom())
}

pub fn total_volume(scoops: [Scoop]) -> Fraction {
  claim add_up_to(scoops, result)

  denominator = common_denominator(scoops)
  var numerator = Nat.zero()
  for at, scoop in scoops {
    invariant numerator.value() == scoops[..at].sum(done => parts_in(done, denominator.value()))

    volume = Fraction.whole(scoop.times).times(scoop.measure.volume())
    division = denominator.div_rem(volume.denominator) else panic("a denominator isn't zero")
    numerator = numerator.add(volume.numerator.mul(division.quotient))
  }

  Fraction { numerator, denominator }
}

fn common_denominator(scoops: [Scoop]) -> Nat {
  claim result.value() > 0
  claim every scoop in scoops { result.value() % scoop.measure.count.bottom() == 0 }

  var product = Nat.from_u64(1)
  for scoop in scoops { product = product.mul(scoop.measure.count.denominator) }

  product
}
