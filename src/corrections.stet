// The routes that correct or void a load.
import error
import json { Json }
import server/http { Anyone, Created, NoLimit, Reply, Request, Response }
import server/rules
import server/verbs { Verbs }
import ./bins { BinView }
import ./entry { Correction, CorrectionKind, Entry, Reason }
import ./history { NoChange }
import ./loads
import ./replay { Refused }
import ./shrink { Bushels, Load, Moisture }
import ./state { database, Bin, State }
import ./stock { Weighing }

pub fn add_routes(edit router: http.Router<()>) {
  router.write("POST /loads/:entry/corrections", correct)
  router.write("POST /loads/:entry/void", void)
}

data RightFigures { wet_bushels: Load, moisture: Moisture?, reason: Reason }

RightFigures is Json { null_is_none = false }

fn correct(_: Anyone<NoLimit>, request: Request, entry: Int, right: RightFigures) -> Response {
  weighing: Weighing = match right.moisture {
    some(moisture) => :delivery(right.wet_bushels, moisture)
    none => :withdrawal(right.wet_bushels)
  }

  database.write(request, rules.no_caller(), (state, tx) => {
    Created(book_correction(edit state, entry, weighing, right.reason, tx.now)).respond()
  })
}

data Voiding is Json { reason: Reason }

fn void(_: Anyone<NoLimit>, request: Request, entry: Int, voiding: Voiding) -> Response {
  database.write(request, rules.no_caller(), (state, tx) => {
    Created(book_correction(edit state, entry, none, voiding.reason, tx.now)).respond()
  })
}

// What a correction added to the columns of its bin's sheets, and the bin as it left it.
data Receipt is Json {
  entry: Int,
  at: Moment,
  kind: CorrectionKind,
  corrects: Int,
  reason: Text,
  wet_bushels: Bushels,
  shrink_bushels: Bushels,
  adjustment: Bushels,
  dry_bushels: Bushels,
  bin: BinView,
}

// Gives the load that it `corrects` this weighing, or voids it if there's none.
fn book_correction(
  edit state: State,
  corrects: Int,
  weighing: Weighing?,
  reason: Reason,
  at: Moment,
) -> Receipt {
  Entry { bin: name, event, .. } = error.found(state.entries.get(corrects))
  :load(booking) = event else fail error.not_found()
  if not booking.can_become(weighing) {
    fail error.bad_request("A delivery needs a moisture, and a withdrawal can't have one.")
  }

  held = state.bins.get(name) else panic("a bin is never removed")
  reworked = history.rework(state.events_of(name), held.stock, corrects, weighing) catch e {
    fail match e {
      NoChange(_) => error.conflict("The load already stands that way.", code: "no_change")
      Refused(refused) =>
        loads.error_for(refused.refusal, "Load {refused.entry} would be refused. ")
    }
  }

  change = reworked.change
  correction = Correction { corrects, weighing, reason, change }
  bin = Bin { stock: reworked.stock }
  Receipt {
    entry: state.record(name, bin, :correction(correction), at),
    at,
    kind: correction.kind(),
    corrects,
    reason,
    wet_bushels: change.wet,
    shrink_bushels: change.shrink,
    adjustment: change.adjustment(),
    dry_bushels: change.dry,
    bin: bins.view(name, bin),
  }
}
