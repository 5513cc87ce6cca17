// The routes that record loads going into and out of a bin.
import error
import json { Json }
import server/http { Anyone, Created, NoLimit, Reply, Request, Response }
import server/rules
import server/verbs { Verbs }
import ./bins { BinView }
import ./shrink { Amount, Bushels, Load, Moisture }
import ./state { database, Bin, Entry, Kind, State }
import ./stock { Movement, Refusal }

pub fn add_routes(edit router: http.Router<()>) {
  router.write("POST /bins/:name/deliveries", deliver)
  router.write("POST /bins/:name/withdrawals", withdraw)
}

data Delivery is Json { wet_bushels: Load, moisture: Moisture }

fn deliver(_: Anyone<NoLimit>, request: Request, name: Str, delivery: Delivery) -> Response {
  database.write(request, rules.no_caller(), (state, tx) => {
    var bin = error.found(state.bins.get(name))
    load = bin.stock.deliver(state.terms, delivery.wet_bushels, delivery.moisture) catch refusal {
      fail error_for(refusal)
    }

    record(edit state, name, bin, :delivery, load, tx.now)
  })
}

// There's no moisture here, because the bin's blend decides it.
data Withdrawal is Json { wet_bushels: Load }

fn withdraw(_: Anyone<NoLimit>, request: Request, name: Str, withdrawal: Withdrawal) -> Response {
  database.write(request, rules.no_caller(), (state, tx) => {
    var bin = error.found(state.bins.get(name))
    load = bin.stock.withdraw(state.terms, withdrawal.wet_bushels) catch refusal {
      fail error_for(refusal)
    }

    record(edit state, name, bin, :withdrawal, load, tx.now)
  })
}

// The scale ticket for a load, and the bin as that load left it.
data Ticket is Json {
  entry: Int,
  at: Moment,
  kind: Kind,
  wet_bushels: Load,
  moisture: Moisture,
  shrink_bushels: Amount,
  adjustment: Bushels,
  dry_bushels: Amount,
  bin: BinView,
}

// Saves a load's entry along with the bin as it left it, and returns its ticket.
fn record(
  edit state: State,
  name: Str,
  bin: Bin,
  kind: Kind,
  load: Movement,
  at: Moment,
) -> Response {
  moisture_after = bin.stock.moisture()
  entry = Entry { bin: name, at, kind, terms: state.terms, load, moisture_after }
  number = state.entries.size() + 1
  state.entries.insert(number, entry)
  state.bins.put(name, bin)
  ticket = Ticket {
    entry: number,
    at,
    kind,
    wet_bushels: load.wet,
    moisture: load.moisture,
    shrink_bushels: load.shrink,
    adjustment: load.adjustment(),
    dry_bushels: load.dry,
    bin: bins.view(name, bin),
  }

  Created(ticket).respond()
}

fn error_for(refusal: Refusal) -> error.Error {
  match refusal {
    :too_wet => error.new(
      422,
      "At that moisture the load would shrink by more than its size.",
      code: "too_wet",
    )
    :bin_full =>
      error.conflict("That's more than a bin can be recorded as holding.", code: "bin_full")
    :not_enough_wet => error.conflict("The bin doesn't hold that much.", code: "not_enough_grain")
    :not_enough_dry => error.conflict(
      "The bin doesn't hold that many dry bushels. To empty it, withdraw all of its wet bushels at once.",
      code: "not_enough_dry_bushels",
    )
  }
}
