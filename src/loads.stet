// The routes that record loads going into and out of a bin.
import error
import json { Json }
import server/http { Anyone, NoLimit, Request, Response }
import server/verbs { Verbs }
import ./bins { BinView }
import ./entry { Booking, Kind }
import ./shrink { Amount, Bushels, Moisture, Weight }
import ./state { Bin, State }
import ./stock { Movement, Refusal }
import ./used_key { Answer, Write }
import ./writes

pub fn add_routes(edit router: http.Router<()>) {
  router.write("POST /bins/:name/deliveries", deliver)
  router.write("POST /bins/:name/withdrawals", withdraw)
}

data Delivery is Json { wet_bushels: Weight, moisture: Moisture }

fn deliver(_: Anyone<NoLimit>, request: Request, name: Str, delivery: Delivery) -> Response {
  write = Write.load(name, :delivery(delivery.wet_bushels, delivery.moisture))
  writes.once(request, write, (state, tx) => {
    Answer.of(201, book_delivery(edit state, name, delivery, tx.now))
  })
}

fn book_delivery(edit state: State, name: Str, delivery: Delivery, at: Moment) -> Ticket {
  // **A fair delivery is accepted,** and it's booked as it was sent, in the bin that was named.
  claim succeeds
    == ((old state).bins.row(name) is some(bin)
      and bin.stock.wet + delivery.wet_bushels <= shrink.max_bushels
      and not shrink.is_too_wet(state.terms, delivery.moisture))

  claim if succeeds {
    is_on_record(result, state, name)
      and result.kind is :delivery
      and result.wet_bushels == delivery.wet_bushels
      and result.moisture == delivery.moisture
  }

  // **No lost load.** The ticket is for a new entry, even if an earlier one looks just the same.
  claim if succeeds { not (old state).entries.has(result.entry) }

  claim state.bins.differs_only_at(old state.bins, name) and state.terms == old state.terms

  var bin = error.found(state.bins.get(name))
  movement = bin.stock.deliver(state.terms, delivery.wet_bushels, delivery.moisture) catch refusal {
    fail error_for(refusal)
  }

  record(edit state, name, bin, :delivery, movement, at)
}

// There's no moisture here, because the bin's blend decides it.
data Withdrawal is Json { wet_bushels: Weight }

fn withdraw(_: Anyone<NoLimit>, request: Request, name: Str, withdrawal: Withdrawal) -> Response {
  writes.once(request, :load(name, :withdrawal(withdrawal.wet_bushels)), (state, tx) => {
    Answer.of(201, book_withdrawal(edit state, name, withdrawal.wet_bushels, tx.now))
  })
}

fn book_withdrawal(edit state: State, name: Str, wet: Weight, at: Moment) -> Ticket {
  // **A fair withdrawal is accepted,** and it's booked as it was sent, in the bin that was named.
  claim succeeds
    == ((old state).bins.row(name) is some(bin)
      and wet <= bin.stock.wet
      and bin.stock.moisture() is some(moisture)
      and not shrink.is_too_wet(state.terms, moisture))

  claim if succeeds {
    is_on_record(result, state, name) and result.kind is :withdrawal and result.wet_bushels == wet
  }

  claim if succeeds { not (old state).entries.has(result.entry) }

  claim state.bins.differs_only_at(old state.bins, name) and state.terms == old state.terms

  var bin = error.found(state.bins.get(name))
  movement = bin.stock.withdraw(state.terms, wet) catch refusal { fail error_for(refusal) }
  record(edit state, name, bin, :withdrawal, movement, at)
}

// The scale ticket for a load, and the bin as that load left it.
data Ticket is Json {
  entry: Int,
  at: Moment,
  kind: Kind,
  wet_bushels: Weight,
  moisture: Moisture,
  shrink_bushels: Amount,
  adjustment: Bushels,
  dry_bushels: Amount,
  bin: BinView,
}

// Whether a ticket shows just what's stored for its entry, and for the bin with this name.
spec fn is_on_record(ticket: Ticket, state: State, name: Str) -> Bool {
  state.entries.row(ticket.entry) is some(entry)
    and entry.bin == name
    and ticket.at == entry.at
    and entry.event is :load(booking)
    and ticket.kind == booking.kind
    and ticket.wet_bushels == booking.movement.wet
    and ticket.moisture == booking.movement.moisture
    and ticket.shrink_bushels == booking.movement.shrink
    and ticket.dry_bushels == booking.movement.dry
    and ticket.dry_bushels == ticket.wet_bushels - ticket.shrink_bushels + ticket.adjustment
    and state.bins.row(name) is some(bin)
    and ticket.bin.name == name
    and ticket.bin.wet_bushels == bin.stock.wet
    and ticket.bin.dry_bushels == bin.stock.dry
    and ticket.bin.moisture == bin.stock.moisture()
    and ticket.bin.lowest_moisture == bin.stock.blend?.lowest
    and ticket.bin.highest_moisture == bin.stock.blend?.highest
}

// Saves a load's entry along with the bin as it left it, and returns its ticket.
fn record(
  edit state: State,
  name: Str,
  bin: Bin,
  kind: Kind,
  movement: Movement,
  at: Moment,
) -> Ticket {
  booking = Booking { kind, terms: state.terms, movement }
  number = state.record(name, bin, :load(booking), at)
  Ticket {
    entry: number,
    at,
    kind,
    wet_bushels: movement.wet,
    moisture: movement.moisture,
    shrink_bushels: movement.shrink,
    adjustment: movement.adjustment(),
    dry_bushels: movement.dry,
    bin: bins.view(name, bin),
  }
}

// The message begins with `preface`, which can say which load is meant.
pub fn error_for(refusal: Refusal, preface: error.Sentence = "") -> error.Error {
  match refusal {
    :too_wet => error.new(
      422,
      "{preface}At that moisture the load would shrink by more than its size.",
      code: "too_wet",
    )
    :bin_full => error.conflict(
      "{preface}That's more than a bin can be recorded as holding.",
      code: "bin_full",
    )
    :not_enough_grain =>
      error.conflict("{preface}The bin doesn't hold that much.", code: "not_enough_grain")
  }
}
