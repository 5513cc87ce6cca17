// One line of the ledger, which is a load or a correction of one.
import server/store
import ./shrink { Moisture, Terms }
import ./stock { Change, Movement, Weighing }

pub data Entry {
  bin: Text,
  at: Moment,
  event: Event,
  moisture_after: Moisture?,  // the bin's blend, or none if it was left empty
}

pub type Event = load(Booking) | correction(Correction)

pub type Kind = delivery | withdrawal

pub fn Kind.of(weighing: Weighing) -> Kind {
  match weighing {
    :delivery(_, _) => :delivery
    :withdrawal(_) => :withdrawal
  }
}

// A load as it was ticketed, with the terms that it was worked out by.
pub data Booking { kind: Kind, terms: Terms, movement: Movement }

// Saved data has the field by this name.
pub Booking is store.Row { movement as "load" }

pub fn Booking.weighing(self) -> Weighing {
  match @kind {
    :delivery => :delivery(@movement.wet, @movement.moisture)
    :withdrawal => :withdrawal(@movement.wet)
  }
}

// Any load can be voided, but none can be turned into the other kind.
pub fn Booking.can_become(self, weighing: Weighing?) -> Bool {
  right = weighing else return true
  Kind.of(right) == @kind
}

pub type Reason = Text
  where it.char_count() <= 200 and not it.is_blank(), "must be 1 to 200 characters, and not blank"

// Gives the load that it `corrects` a new weighing, or voids it if there's none. `change` is the
// whole difference to the bin, including what later withdrawals are now charged.
pub data Correction { corrects: Int, weighing: Weighing?, reason: Reason, change: Change }

pub type CorrectionKind = correction | void

pub fn Correction.kind(self) -> CorrectionKind {
  if @weighing is none { :void } else { :correction }
}

// What an entry adds to the columns of its bin's sheets. A withdrawal's bushels are negative.
pub fn Booking.change(self) -> Change {
  match @kind {
    :delivery => @movement.as_change()
    :withdrawal => @movement.as_change().reversed()
  }
}

pub fn Event.kind_name(self) -> Str {
  match self {
    :load(booking) => booking.kind.name
    :correction(correction) => correction.kind().name
  }
}

pub fn Event.change(self) -> Change {
  match self {
    :load(booking) => booking.change()
    :correction(correction) => correction.change
  }
}

pub Entry is store.Row {
  version = 2
  fn upgrade(take old: EntryV1) -> Entry {
    booking = Booking { kind: old.kind, terms: old.terms, movement: old.load }
    Entry { bin: old.bin, at: old.at, event: :load(booking), moisture_after: old.moisture_after }
  }
}

// An entry as it was saved when every entry was a load.
data EntryV1 {
  bin: Text,
  at: Moment,
  kind: Kind,
  terms: Terms,
  load: Movement,
  moisture_after: Moisture?,
}

pub EntryV1 is store.Row
