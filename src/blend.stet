// The weighted-average moisture of the grain in a bin.
import server/store
import ./shrink { is_rounded, Moisture, Percent, Weight }

// The average is kept as the fraction `water / weight`, and is rounded only to be shown or charged.
// If it were kept in hundredths, a truckload would often be too small to move a full bin's.
//
// Taking grain out leaves the average as it is, so `weight` is what the bin held after its last
// delivery. `water` is in tenths of a bushel times hundredths of a percent.
pub type Blend {
  water: Int,
  weight: Weight,
  pub readonly lowest: Moisture,
  pub readonly highest: Moisture,
}
  claim @lowest.units * @weight.units <= @water <= @highest.units * @weight.units

pub Blend is store.Row

// The blend of one load alone.
pub fn Blend.of(wet: Weight, moisture: Moisture) -> Blend {
  claim result.weight == wet and result.lowest == moisture and result.highest == moisture

  Blend { water: wet.units * moisture.units, weight: wet, lowest: moisture, highest: moisture }
}

// Returns the blend that results from adding a load to `held` bushels of this one.
pub fn Blend.mixed(self, held: Weight, wet: Weight, moisture: Moisture) -> Blend {
  require held + wet <= shrink.max_bushels
  claim result.lowest == min(@lowest, moisture) and result.highest == max(@highest, moisture)

  // **Weighted by bushels.** The load brings all its water, and what's held brings its share.
  claim result.weight == held + wet
  claim is_rounded(result.water - wet.units * moisture.units, @water * held.units, @weight.units)

  // **Toward the load.** A wet load never makes a bin look drier, nor a dry one wetter.
  claim min(@moisture(), moisture) <= result.moisture() <= max(@moisture(), moisture)

  water_held =
    @water.mul_div(held.units, @weight.units, :half_up) else panic("a bin's water fits in an Int")

  proof share_is_in_range(
    @water, @weight.units, held.units, water_held, @lowest.units, @highest.units,
  )

  proof share_is_near(@water, @weight.units, held.units, water_held, @moisture().units)

  Blend {
    water: water_held + wet.units * moisture.units,
    weight: held + wet,
    lowest: min(@lowest, moisture),
    highest: max(@highest, moisture),
  }
}

pub fn Blend.moisture(self) -> Moisture {
  claim is_rounded(result.units, @water, @weight.units)

  // **Between the extremes.** Not even rounding takes the blend outside its loads' moistures.
  claim @lowest <= result <= @highest

  Moisture(Percent.units(@water.mul_div(1, @weight.units, :half_up) else never))
}

// The rounded share of the water that part of the grain has is within the same extremes.
proof fn share_is_in_range(water: Int, weight: Int, part: Int, share: Int, low: Int, high: Int) {
  require weight > 0 and part > 0 and low * weight <= water <= high * weight
  require is_rounded(share, water * part, weight)
  claim low * part <= share <= high * part
}

// That share is also within half a unit of the average that was `shown` for all of the grain.
proof fn share_is_near(water: Int, weight: Int, part: Int, share: Int, shown: Int) {
  require weight > 0 and part > 0
  require is_rounded(share, water * part, weight) and is_rounded(shown, water, weight)
  claim (2 * shown - 1) * part <= 2 * share <= (2 * shown + 1) * part
}
