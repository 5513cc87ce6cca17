// The routes that record loads going into and out of a bin.
import error
import format { Flat }
import json { Json }
import server/http { Anyone, NoLimit, Request, Response }
import server/verbs { Verbs }
import ./bins { BinView }
import ./entry { Booking, Kind }
import ./shrink { Amount, Bushels, Moisture, Terms, Weight }
import ./state { State }
import ./stock { Movement, Refusal, Stock, Weighing }
import ./used_key { Answer }
import ./writes { Done }

pub fn add_routes(edit router: http.Router<()>) {
  router.write("POST /bins/:name/deliveries", deliver)
  router.write("POST /bins/:name/withdrawals", withdraw)
}

data Delivery is Json { wet_bushels: Weight, moisture: Moisture }

fn deliver(_: Anyone<NoLimit>, request: Request, name: Str, delivery: Delivery) -> Response {
  book_once(request, name, :delivery(delivery.wet_bushels, delivery.moisture))
}

// There's no moisture here, because the bin's blend decides it.
data Withdrawal is Json { wet_bushels: Weight }

fn withdraw(_: Anyone<NoLimit>, request: Request, name: Str, withdrawal: Withdrawal) -> Response {
  book_once(request, name, :withdrawal(withdrawal.wet_bushels))
}

fn book_once(request: Request, name: Str, weighing: Weighing) -> Response {
  writes.once(request, :load(name, weighing), (state, tx) => {
    ticket = book_load(edit state, name, weighing, tx.now)
    Done { answer: Answer.of(201, ticket), load_entry: ticket.entry }
  })
}

// A Movement as it's shown, on a ticket or when its load is looked up.
pub data Figures {
  wet_bushels: Weight,
  moisture: Moisture,
  shrink_bushels: Amount,
  adjustment: Bushels,
  dry_bushels: Amount,
}

pub fn Figures.of(movement: Movement) -> Figures {
  Figures {
    wet_bushels: movement.wet,
    moisture: movement.moisture,
    shrink_bushels: movement.shrink,
    adjustment: movement.as_change().adjustment(),
    dry_bushels: movement.dry,
  }
}

// The scale ticket for a load, and the bin as that load left it.
data Ticket is Json { entry: Int, at: Moment, kind: Kind, figures: Flat<Figures>, bin: BinView }

fn book_load(edit state: State, name: Str, weighing: Weighing, at: Moment) -> Ticket {
  // **A fair load is accepted,** and it's booked as it was sent, in the bin that was named.
  claim succeeds
    == ((old state).bins.row(name) is some(bin) and is_fair(weighing, bin.stock, state.terms))

  claim if succeeds {
    is_on_record(result, state, name) and is_as_weighed(result, weighing)
  }

  // **No lost load.** The ticket is for a new entry, even if an earlier one looks just the same.
  claim if succeeds { not (old state).entries.has(result.entry) }

  claim state.bins.differs_only_at(old state.bins, name) and state.terms == old state.terms

  var bin = error.found(state.bins.get(name))
  movement = bin.stock.book(state.terms, weighing) catch refusal { fail error_for(refusal) }
  booking = Booking { kind: Kind.of(weighing), terms: state.terms, movement }
  Ticket {
    entry: state.record(name, bin, :load(booking), at),
    at,
    kind: booking.kind,
    figures: Flat(Figures.of(movement)),
    bin: bins.view(name, bin),
  }
}

spec fn is_fair(weighing: Weighing, held: Stock, terms: Terms) -> Bool {
  match weighing {
    :delivery(wet, moisture) =>
      held.wet + wet <= shrink.max_bushels and not shrink.is_too_wet(terms, moisture)
    :withdrawal(wet) => wet <= held.wet
      and held.moisture() is some(moisture)
      and not shrink.is_too_wet(terms, moisture)
  }
}

spec fn is_as_weighed(ticket: Ticket, weighing: Weighing) -> Bool {
  shown = ticket.figures.value
  match weighing {
    :delivery(wet, moisture) =>
      ticket.kind is :delivery and shown.wet_bushels == wet and shown.moisture == moisture
    :withdrawal(wet) => ticket.kind is :withdrawal and shown.wet_bushels == wet
  }
}

// Whether a ticket shows just what's stored for its entry, and for the bin with this name.
spec fn is_on_record(ticket: Ticket, state: State, name: Str) -> Bool {
  shown = ticket.figures.value
  state.entries.row(ticket.entry) is some(entry)
    and entry.bin == name
    and ticket.at == entry.at
    and entry.event is :load(booking)
    and ticket.kind == booking.kind
    and shown.wet_bushels == booking.movement.wet
    and shown.moisture == booking.movement.moisture
    and shown.shrink_bushels == booking.movement.shrink
    and shown.dry_bushels == booking.movement.dry
    and shown.dry_bushels == shown.wet_bushels - shown.shrink_bushels + shown.adjustment
    and state.bins.row(name) is some(bin)
    and ticket.bin.name == name
    and ticket.bin.wet_bushels == bin.stock.wet
    and ticket.bin.dry_bushels == bin.stock.dry
    and ticket.bin.moisture == bin.stock.moisture()
    and ticket.bin.lowest_moisture == bin.stock.blend?.lowest
    and ticket.bin.highest_moisture == bin.stock.blend?.highest
}

// The message begins with `preface`, which can say which load is meant.
pub fn error_for(refusal: Refusal, preface: error.Sentence = "") -> error.Error {
  match refusal {
    :too_wet => error.new(
      422,
      "{preface}At that moisture the load would shrink by more than its size.",
      code: "too_wet",
    )
    :bin_full => error.conflict(
      "{preface}That's more than a bin can be recorded as holding.",
      code: "bin_full",
    )
    :not_enough_grain =>
      error.conflict("{preface}The bin doesn't hold that much.", code: "not_enough_grain")
  }
}
