// Weights as the lifter wrote them, and their one conversion to the app's unit.
import json { Json }

pub type Unit = lb | kg

pub type Hundredths = Decimal(2)

// Anything heavier is a slip of the pen.
pub type Amount = Hundredths where 0 <= it <= 10_000

pub data Weight { amount: Amount, unit: Unit }

pub Weight is Json

// Returns the exact mass, in units of 10^-10 kg, so that comparing two weights rounds neither.
pub fn Weight.mass(self) -> Int {
  match @unit {
    :lb => @amount.units * 45_359_237
    :kg => @amount.units * 100_000_000
  }
}

// The result is a bare number and not a Weight, so it can't be converted again by mistake.
pub fn Weight.amount_in(self, unit: Unit) -> Hundredths {
  claim if unit == @unit { result == @amount }

  // A pound is 0.45359237 kg by definition, and the result is within half a hundredth of exact.
  claim if @unit is :lb and unit is :kg {
    -50_000_000 <= result.units * 100_000_000 - @amount.units * 45_359_237 <= 50_000_000
  }

  claim if @unit is :kg and unit is :lb {
    -45_359_237 <= 2 * (result.units * 45_359_237 - @amount.units * 100_000_000) <= 45_359_237
  }

  step = Weight { amount: 0.01, unit }.mass()
  Hundredths.units((@mass() + step / 2) / step)
}

pub table unit_named(word: Str) -> Unit? {
  "lb" or "lbs" or "pound" or "pounds" or "#" => :lb
  "kg" or "kgs" or "kilo" or "kilos" or "kilogram" or "kilograms" => :kg
  else                                        => none
}
