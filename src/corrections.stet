// The routes that correct or void a load, and show how it stands.
import error
import json { Json }
import system
import server/http { Anyone, NoLimit, Request, Response }
import server/verbs { Verbs }
import ./bins { BinView }
import ./entry { Correction, Booking, CorrectionKind, Entry, Kind, Reason }
import ./history { NoChange }
import ./loads { Figures }
import ./replay { bin_given, Refused, Standing }
import ./shrink { Bushels, Moisture, Weight }
import ./state { database, Bin, State }
import ./stock { Weighing }
import ./used_key { Answer }
import ./writes { Done }

pub fn add_routes(edit router: http.Router<()>) {
  // These go through a bin's whole history, and a load must never become too old to correct.
  router.with(http.Options { cpu: 60s, memory: system.no_limit }, group => {
    group.read("GET /loads/:entry", show)
    group.write("POST /loads/:entry/corrections", correct)
    group.write("POST /loads/:entry/void", void)
  })
}

// A correction's number isn't a load's, so it gets 404 too.
fn find_load(state: State, number: Int) -> (Entry, Booking) {
  entry = error.found(state.entries.get(number))
  :load(booking) = entry.event else fail error.not_found()
  (entry, booking)
}

// `now` is null if the load is voided.
data LoadView { entry: Int, at: Moment, kind: Kind, bin: Text, recorded: Figures, now: Figures? }

LoadView is Json { writes_null = true }

fn show(_: Anyone, request: Request, entry: Int) -> LoadView {
  database.read(request, state => {
    (found, booking) = find_load(state, entry)
    LoadView {
      entry,
      at: found.at,
      kind: booking.kind,
      bin: found.bin,
      recorded: Figures.of(booking.movement),
      now: history.load_now(state.entries_of(found.bin), entry)
        .map(movement => Figures.of(movement)),
    }
  })
}

data RightFigures { wet_bushels: Weight, moisture: Moisture?, reason: Reason }

RightFigures is Json { null_is_none = false }

fn correct(_: Anyone<NoLimit>, request: Request, entry: Int, right: RightFigures) -> Response {
  weighing: Weighing = match right.moisture {
    some(moisture) => :delivery(right.wet_bushels, moisture)
    none => :withdrawal(right.wet_bushels)
  }

  writes.once(request, :correct(entry, weighing, right.reason), (state, tx) => {
    receipt = book_correction(edit state, entry, weighing, right.reason, tx.now)
    Done { answer: Answer.of(201, receipt) }
  })
}

data Voiding is Json { reason: Reason }

fn void(_: Anyone<NoLimit>, request: Request, entry: Int, voiding: Voiding) -> Response {
  writes.once(request, :void(entry, voiding.reason), (state, tx) => {
    receipt = book_correction(edit state, entry, none, voiding.reason, tx.now)
    Done { answer: Answer.of(201, receipt) }
  })
}

// What a correction added to the columns of its bin's sheets, and the bin as it left it.
data Receipt is Json {
  entry: Int,
  at: Moment,
  kind: CorrectionKind,
  corrects: Int,
  reason: Text,
  wet_bushels: Bushels,
  shrink_bushels: Bushels,
  adjustment: Bushels,
  dry_bushels: Bushels,
  bin: BinView,
}

// Gives the load that it `corrects` this weighing, or voids it if there's none.
fn book_correction(
  edit state: State,
  corrects: Int,
  weighing: Weighing?,
  reason: Reason,
  at: Moment,
) -> Receipt {
  // **A fair correction is accepted,** however old its load is.
  claim succeeds
    == ((old state).entries.row(corrects) is some(corrected)
      and corrected.event is :load(booking)
      and booking.can_become(weighing)
      and loads_if(old state, corrected.bin, corrects, weighing)
        != loads_of(old state, corrected.bin)
      and bin_given(loads_if(old state, corrected.bin, corrects, weighing)) is not none)

  // **As if right from the start.** No other bin is touched.
  claim if succeeds {
    (old state).entries.row(corrects) is some(corrected)
      and state.bins.row(corrected.bin) is some(bin)
      and bin_given(loads_if(old state, corrected.bin, corrects, weighing)) == some(bin.stock)
      and state.bins.differs_only_at(old state.bins, corrected.bin)
      and result.bin == bins.view(corrected.bin, bin)
  }

  // It's booked as it was sent, in a new entry, and the receipt has the figures that were stored.
  claim if succeeds {
    not (old state).entries.has(result.entry)
      and state.entries.row(result.entry) is some(entry)
      and entry.event is :correction(booked)
      and booked.corrects == corrects
      and booked.weighing == weighing
      and booked.reason == reason
      and is_receipt_for(result, booked)
  }

  claim if fails { identical(state, old state) }

  (corrected, booking) = find_load(state, corrects)
  name = corrected.bin
  if not booking.can_become(weighing) {
    fail error.bad_request("A delivery needs a moisture, and a withdrawal can't have one.")
  }

  held = state.bins.get(name) else panic("a bin with entries is never removed")
  reworked = history.rework(state.entries_of(name), held.stock, corrects, weighing) catch e {
    fail match e {
      NoChange(_) => error.conflict("The load already stands that way.", code: "no_change")
      Refused(refused) =>
        loads.error_for(refused.refusal, "Load {refused.entry} would be refused. ")
    }
  }

  change = reworked.change
  correction = Correction { corrects, weighing, reason, change }
  bin = Bin { stock: reworked.stock }
  Receipt {
    entry: state.record(name, bin, :correction(correction), at),
    at,
    kind: correction.kind(),
    corrects,
    reason,
    wet_bushels: change.wet,
    shrink_bushels: change.shrink,
    adjustment: change.adjustment(),
    dry_bushels: change.dry,
    bin: bins.view(name, bin),
  }
}

spec fn loads_of(state: State, name: Str) -> [Standing] {
  history.standing(state.entries.entries().filter(((_, entry)) => entry.bin == name))
}

spec fn loads_if(state: State, name: Str, number: Int, weighing: Weighing?) -> [Standing] {
  history.amended(loads_of(state, name), number, weighing)
}

spec fn is_receipt_for(receipt: Receipt, correction: Correction) -> Bool {
  receipt.corrects == correction.corrects
    and receipt.reason == correction.reason
    and (receipt.kind is :void) == (correction.weighing is none)
    and receipt.wet_bushels == correction.change.wet
    and receipt.shrink_bushels == correction.change.shrink
    and receipt.dry_bushels == correction.change.dry
    and receipt.dry_bushels == receipt.wet_bushels - receipt.shrink_bushels + receipt.adjustment
}
