// What one bin holds, and how a delivery or a withdrawal changes that.
//
// A load is a delivery or a withdrawal. The scale house sends its Weighing, its bin works that out
// as a Movement, and the ledger keeps that in a Booking, as an entry with a number.
import server/store
import ./blend { Blend }
import ./shrink { is_too_wet, max_bushels, Amount, Bushels, Moisture, Terms, Weight }

pub type Stock {
  pub readonly wet: Amount = 0,
  pub readonly dry: Amount = 0,
  pub readonly blend: Blend? = none,
}
  // **No phantom grain.** A bin never has more dry bushels than wet ones.
  claim @dry <= @wet
  claim (@blend is none) == (@wet == 0)

pub Stock is store.Row

// A load's figures. `dry` is what the bin was credited or charged.
pub data Movement { wet: Weight, moisture: Moisture, shrink: Amount, dry: Amount }

// Bushels that are added to a bin's totals, or taken from them where they're negative.
pub data Change { wet: Bushels, shrink: Bushels, dry: Bushels }

// How far withdrawals' charges were moved, to keep a bin's dry bushels from zero to its wet ones.
pub fn Change.adjustment(self) -> Bushels { @dry - (@wet - @shrink) }

pub fn Change.reversed(self) -> Change { Change { wet: -@wet, shrink: -@shrink, dry: -@dry } }

// A load's bushels as its ticket has them, which is without a sign for the way that they went.
pub fn Movement.as_change(self) -> Change { Change { wet: @wet, shrink: @shrink, dry: @dry } }

// What the scale house says of a load. The rest of its figures follow from its terms and its bin.
pub type Weighing = delivery(wet: Weight, moisture: Moisture) | withdrawal(wet: Weight)

pub type Refusal = too_wet | bin_full | not_enough_grain

pub fn Stock.empty() -> Stock { Stock {} }

// The blended moisture, or none if the bin is empty.
pub fn Stock.moisture(self) -> Moisture? {
  claim (result is none) == (@wet == 0)
  claim if result is some(moisture) and @blend is some(blend) {
    moisture == blend.moisture() and blend.lowest <= moisture <= blend.highest
  }

  @blend.map(blend => blend.moisture())
}

pub fn Stock.deliver(edit self, terms: Terms, wet: Weight, moisture: Moisture) -> Movement {
  claim never panics

  // **Refused for the true reason,** and accepted if there's none.
  claim if is_too_wet(terms, moisture) {
    fails Refusal.too_wet
  } else if old @wet + wet > 100_000_000 {
    fails Refusal.bin_full
  } else {
    succeeds
  }

  claim if fails { identical(self, old self) }

  // **Credited at its own moisture,** and the bin gains just what the entry says.
  claim if succeeds {
    result.wet == wet
      and result.moisture == moisture
      and terms.shrink(wet, moisture) == some(result.shrink)
      and result.dry == wet - result.shrink
      and @wet == old @wet + wet
      and @dry == old @dry + result.dry
  }

  // The load is mixed with what's left, and grain that has all gone no longer counts.
  claim if succeeds {
    match old @blend {
      some(blend) => @blend == some(blend.mixed(Weight(old @wet), wet, moisture))
      none => @blend == some(Blend.of(wet, moisture))
    }
  }

  shrink = terms.shrink(wet, moisture) else fail Refusal.too_wet
  if @wet + wet > max_bushels { fail Refusal.bin_full }
  dry = wet - shrink
  mixed = match @blend {
    some(blend) => blend.mixed(Weight(@wet), wet, moisture)
    none => Blend.of(wet, moisture)
  }

  self = Stock { wet: @wet + wet, dry: @dry + dry, blend: mixed }
  Movement { wet, moisture, shrink, dry }
}

pub fn Stock.withdraw(edit self, terms: Terms, wet: Weight) -> Movement {
  claim never panics

  // **No overdraft, and no truck turned away.** The bin's dry bushels have no say in a refusal.
  claim if wet > old @wet {
    fails Refusal.not_enough_grain
  } else if (old self).moisture() is some(moisture) and is_too_wet(terms, moisture) {
    fails Refusal.too_wet
  } else {
    succeeds
  }

  claim if fails { identical(self, old self) }

  // **Charged at the blend,** and the bin loses just what the entry says.
  claim if succeeds {
    result.wet == wet
      and some(result.moisture) == (old self).moisture()
      and terms.shrink(wet, result.moisture) == some(result.shrink)
      and @wet == old @wet - wet
      and @dry == old @dry - result.dry
  }

  // **The least adjustment.** Of all the charges that would leave the dry bushels between zero and
  // the wet ones, none is nearer to the load's own dry weight.
  claim if succeeds {
    every charge: Amount {
      if 0 <= old @dry - charge <= @wet {
        (result.dry - (wet - result.shrink)).abs() <= (charge - (wet - result.shrink)).abs()
      }
    }
  }

  // **No overcharge.** Not even an adjustment takes more dry bushels than the load weighed.
  claim if succeeds { result.dry <= wet }

  claim if @wet > 0 { @blend == old @blend }

  if wet > @wet { fail Refusal.not_enough_grain }
  moisture = @moisture() else panic("a bin with grain has a blend")
  shrink = terms.shrink(wet, moisture) else fail Refusal.too_wet
  wet_left = @wet - wet

  // The least charge leaves as many dry bushels as wet ones, and the greatest leaves none.
  dry = (wet - shrink).clamp(@dry - wet_left, @dry)
  self = if wet_left == 0 {
    Stock.empty()
  } else {
    Stock { wet: wet_left, dry: @dry - dry, blend: @blend }
  }

  Movement { wet, moisture, shrink, dry }
}

pub fn Stock.book(edit self, terms: Terms, weighing: Weighing) -> Movement {
  match weighing {
    :delivery(wet, moisture) => @deliver(terms, wet, moisture)
    :withdrawal(wet) => @withdraw(terms, wet)
  }
}
