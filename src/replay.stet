// What a bin would hold if it had been given its loads, as they stand today, from the start.
import ./shrink { Bushels, Terms }
import ./stock { Refusal, Stock, Weighing }

// A load as it stands, with the terms that it was recorded under. A voided one has no weighing.
pub data Standing { entry: Int, terms: Terms, weighing: Weighing? }

// `shrink` is the deliveries' minus the withdrawals', as a sheet's column adds up.
pub data Replayed { stock: Stock, shrink: Bushels }

pub data Refused { entry: Int, refusal: Refusal }

// Books each load in turn in an empty bin, and fails at the first that's refused.
pub fn replay(loads: [Standing]) -> Replayed {
  // **Right from the start.** It's the bin that the scale house would have had from these loads.
  claim succeeds == (bin_given(loads) is not none)
  claim if succeeds { bin_given(loads) == some(result.stock) }

  // **The earliest refusal** is the one that's given.
  claim if fails Refused { entry, refusal } {
    any at in 0..loads.size {
      loads[at].entry == entry
        and bin_given(loads[..at]) is some(held)
        and answer_to(held, loads[at]) == :refused(refusal)
    }
  }

  // **No grain from nowhere.** At no point has more gone out than had come in by then.
  claim if succeeds {
    every count in 0..=loads.size { net_wet(loads[..count]) >= 0 }
  }

  claim if succeeds { result.stock.wet.units == net_wet(loads) }

  var stock = Stock.empty(), shrink: Bushels = 0
  for at, load in loads {
    invariant bin_given(loads[..at]) == some(stock)
    invariant stock.wet.units == net_wet(loads[..at])

    weighing = load.weighing else continue
    movement = stock.book(load.terms, weighing) catch refusal {
      fail Refused { entry: load.entry, refusal }
    }

    shrink += if weighing is :delivery(_, _) { movement.shrink } else { -movement.shrink }
  }

  Replayed { stock, shrink }
}

type Verdict = accepted(Stock) | refused(Refusal)

// What the routes for loads do to a bin. Only the claims use this.
fn answer_to(held: Stock, load: Standing) -> Verdict {
  var stock = copy held
  _ = match load.weighing {
    some(:delivery(wet, moisture)) => stock.deliver(load.terms, wet, moisture)
    some(:withdrawal(wet)) => stock.withdraw(load.terms, wet)
    none => return :accepted(held)
  } catch refusal {
    return :refused(refusal)
  }

  :accepted(stock)
}

// A new bin after it's sent these loads, or none if it refuses one.
pub spec fn bin_given(loads: [Standing]) -> Stock? {
  last = loads.last() else return Stock.empty()
  held = try bin_given(loads[..loads.size - 1])
  if answer_to(held, last) is :accepted(stock) { stock } else { none }
}

// The tenths of a bushel that came in, minus those that went out.
pub spec fn net_wet(loads: [Standing]) -> Int {
  loads.sum(load => match load.weighing {
    some(:delivery(wet, _)) => wet.units
    some(:withdrawal(wet)) => -wet.units
    none => 0
  })
}
