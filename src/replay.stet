// What a bin would hold if it had been given its loads, as they stand today, from the start.
import ./shrink { Bushels, Terms }
import ./stock { Refusal, Stock, Weighing }

// A load as it stands, with the terms that it was recorded under. A voided one has no weighing.
pub data Standing { entry: Int, terms: Terms, weighing: Weighing? }

// `shrink` is the deliveries' minus the withdrawals', as a sheet's column adds up.
pub data Replayed { stock: Stock, shrink: Bushels }

pub data Refused { entry: Int, refusal: Refusal }

// Books each load in turn in an empty bin, and fails at the first that's refused.
pub fn replay(loads: [Standing]) -> Replayed {
  var stock = Stock.empty(), shrink: Bushels = 0
  for load in loads {
    weighing = load.weighing else continue
    moved = stock.book(load.terms, weighing) catch refusal {
      fail Refused { entry: load.entry, refusal }
    }

    shrink += if weighing is :delivery(_, _) { moved.shrink } else { -moved.shrink }
  }

  Replayed { stock, shrink }
}
