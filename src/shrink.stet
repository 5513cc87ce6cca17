// The units that grain is measured in, and how much a wet load shrinks.
import json { Json }

pub type Bushels = Decimal(1)
pub type Percent = Decimal(2)
pub type PercentPerPoint = Decimal(4)

// Far more than the largest bin or ground pile, and small enough that no product overflows.
pub const max_bushels: Bushels = 100_000_000

// Wet bushels that are above zero, as a load's always are.
pub type Weight = Bushels where 0.1 <= it <= max_bushels

pub type Amount = Bushels where 0 <= it <= max_bushels
pub type Moisture = Percent where 0 <= it <= 100
pub type ShrinkFactor = PercentPerPoint where 0 <= it <= 100

// A load loses `shrink_factor` percent of its bushels for each point of moisture above standard.
pub data Terms is Json { standard_moisture: Moisture, shrink_factor: ShrinkFactor }

pub const usual_terms = Terms { standard_moisture: 15.00, shrink_factor: 1.4 }

// Hundredths of a point, times ten-thousandths of a percent, count hundred-millionths of a load.
const whole_load = 100_000_000

// Returns the bushels that a load loses, or none if it's so wet that it would lose more than it
// has.
pub fn Terms.shrink(self, wet: Weight, moisture: Moisture) -> Amount? {
  // **No shrink on dry grain.**
  claim if moisture <= @standard_moisture { result is some(lost) and lost == 0 }

  // **The elevator's factor.** Other loads lose the exact amount, rounded to a tenth of a bushel.
  claim if moisture > @standard_moisture and result is some(lost) {
    is_rounded(lost.units, wet.units * share_lost(self, moisture), 100 * 100 * 10_000)
  }

  claim (result is none) == is_too_wet(self, moisture)
  claim if result is some(lost) { lost <= wet }

  if moisture <= @standard_moisture { return Amount(0) }
  share = (moisture - @standard_moisture).units * @shrink_factor.units
  if share > whole_load { return none }
  Amount(wet.mul_div(share, whole_load, :half_up) else never)
}

// A farmer can't lose less of a load by bringing it in wetter.
pub proof fn wetter_never_shrinks_less(
  terms: Terms,
  wet: Weight,
  drier: Moisture,
  wetter: Moisture,
) {
  require drier <= wetter
  claim if terms.shrink(wet, wetter) is some(most) {
    terms.shrink(wet, drier) is some(least) and least <= most
  }
}

// Whether n is top / bottom, rounded to the nearest whole number, with a half going up.
pub spec fn is_rounded(n: Int, top: Int, bottom: Int) -> Bool {
  (2 * n - 1) * bottom <= 2 * top < (2 * n + 1) * bottom
}

spec fn share_lost(terms: Terms, moisture: Moisture) -> Int {
  (moisture.units - terms.standard_moisture.units) * terms.shrink_factor.units
}

pub spec fn is_too_wet(terms: Terms, moisture: Moisture) -> Bool {
  share_lost(terms, moisture) > 100 * 100 * 10_000
}
