// One line of the ledger.
import server/store
import ./shrink { Bushels, Moisture, Terms }
import ./stock { Movement }

pub data Entry {
  bin: Text,
  at: Moment,
  event: Event,
  moisture_after: Moisture?,  // the bin's blend, or none if it was left empty
}

pub type Event = | load(Booking)

pub type Kind = delivery | withdrawal

// A load as it was ticketed, with the terms that it was worked out by.
pub data Booking { kind: Kind, terms: Terms, load: Movement }

// What an entry adds to the columns of its bin's sheets. A withdrawal's bushels are negative.
pub data Change { wet: Bushels, shrink: Bushels, dry: Bushels }

pub fn Change.adjustment(self) -> Bushels { @dry - (@wet - @shrink) }

pub fn Booking.change(self) -> Change {
  Movement { wet, shrink, dry, .. } = @load
  match @kind {
    :delivery => Change { wet, shrink, dry }
    :withdrawal => Change { wet: -wet, shrink: -shrink, dry: -dry }
  }
}

pub fn Event.change(self) -> Change {
  match self {
    :load(booking) => booking.change()
  }
}

pub Entry is store.Row {
  version = 2
  fn upgrade(take old: EntryV1) -> Entry {
    booking = Booking { kind: old.kind, terms: old.terms, load: old.load }
    Entry { bin: old.bin, at: old.at, event: :load(booking), moisture_after: old.moisture_after }
  }
}

// An entry as it was saved when every entry was a load.
data EntryV1 {
  bin: Text,
  at: Moment,
  kind: Kind,
  terms: Terms,
  load: Movement,
  moisture_after: Moisture?,
}

pub EntryV1 is store.Row
