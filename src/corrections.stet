// The routes that correct or void a load, and show how it stands.
import error
import json { Json }
import system
import server/http { Anyone, Created, NoLimit, Reply, Request, Response }
import server/rules
import server/verbs { Verbs }
import ./bins { BinView }
import ./entry { Correction, Booking, CorrectionKind, Entry, Kind, Reason }
import ./history { NoChange }
import ./loads
import ./replay { Refused }
import ./shrink { Amount, Bushels, Load, Moisture }
import ./state { database, Bin, State }
import ./stock { Movement, Weighing }

pub fn add_routes(edit router: http.Router<()>) {
  // These go through a bin's whole history, and a load must never become too old to correct.
  router.with(http.Options { cpu: 60s, memory: system.no_limit }, group => {
    group.read("GET /loads/:entry", show)
    group.write("POST /loads/:entry/corrections", correct)
    group.write("POST /loads/:entry/void", void)
  })
}

// A correction's number isn't a load's, so it gets 404 too.
fn find_load(state: State, number: Int) -> (Entry, Booking) {
  entry = error.found(state.entries.get(number))
  :load(booking) = entry.event else fail error.not_found()
  (entry, booking)
}

data Figures {
  wet_bushels: Load,
  moisture: Moisture,
  shrink_bushels: Amount,
  adjustment: Bushels,
  dry_bushels: Amount,
}

fn Figures.of(load: Movement) -> Figures {
  Figures {
    wet_bushels: load.wet,
    moisture: load.moisture,
    shrink_bushels: load.shrink,
    adjustment: load.adjustment(),
    dry_bushels: load.dry,
  }
}

// `now` is null if the load is voided.
data LoadView { entry: Int, at: Moment, kind: Kind, bin: Text, recorded: Figures, now: Figures? }

LoadView is Json { writes_null = true }

fn show(_: Anyone, request: Request, entry: Int) -> LoadView {
  database.read(request, state => {
    (found, booking) = find_load(state, entry)
    LoadView {
      entry,
      at: found.at,
      kind: booking.kind,
      bin: found.bin,
      recorded: Figures.of(booking.load),
      now: history.load_now(state.entries_of(found.bin), entry).map(load => Figures.of(load)),
    }
  })
}

data RightFigures { wet_bushels: Load, moisture: Moisture?, reason: Reason }

RightFigures is Json { null_is_none = false }

fn correct(_: Anyone<NoLimit>, request: Request, entry: Int, right: RightFigures) -> Response {
  weighing: Weighing = match right.moisture {
    some(moisture) => :delivery(right.wet_bushels, moisture)
    none => :withdrawal(right.wet_bushels)
  }

  database.write(request, rules.no_caller(), (state, tx) => {
    Created(book_correction(edit state, entry, weighing, right.reason, tx.now)).respond()
  })
}

data Voiding is Json { reason: Reason }

fn void(_: Anyone<NoLimit>, request: Request, entry: Int, voiding: Voiding) -> Response {
  database.write(request, rules.no_caller(), (state, tx) => {
    Created(book_correction(edit state, entry, none, voiding.reason, tx.now)).respond()
  })
}

// What a correction added to the columns of its bin's sheets, and the bin as it left it.
data Receipt is Json {
  entry: Int,
  at: Moment,
  kind: CorrectionKind,
  corrects: Int,
  reason: Text,
  wet_bushels: Bushels,
  shrink_bushels: Bushels,
  adjustment: Bushels,
  dry_bushels: Bushels,
  bin: BinView,
}

// Gives the load that it `corrects` this weighing, or voids it if there's none.
fn book_correction(
  edit state: State,
  corrects: Int,
  weighing: Weighing?,
  reason: Reason,
  at: Moment,
) -> Receipt {
  (corrected, booking) = find_load(state, corrects)
  name = corrected.bin
  if not booking.can_become(weighing) {
    fail error.bad_request("A delivery needs a moisture, and a withdrawal can't have one.")
  }

  held = state.bins.get(name) else panic("a bin is never removed")
  reworked = history.rework(state.entries_of(name), held.stock, corrects, weighing) catch e {
    fail match e {
      NoChange(_) => error.conflict("The load already stands that way.", code: "no_change")
      Refused(refused) =>
        loads.error_for(refused.refusal, "Load {refused.entry} would be refused. ")
    }
  }

  change = reworked.change
  correction = Correction { corrects, weighing, reason, change }
  bin = Bin { stock: reworked.stock }
  Receipt {
    entry: state.record(name, bin, :correction(correction), at),
    at,
    kind: correction.kind(),
    corrects,
    reason,
    wet_bushels: change.wet,
    shrink_bushels: change.shrink,
    adjustment: change.adjustment(),
    dry_bushels: change.dry,
    bin: bins.view(name, bin),
  }
}
