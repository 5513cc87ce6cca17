// The routes that add and remove bins, and show what they hold.
import error
import json { Json }
import server/http { Anyone, NoLimit, Request, Response }
import server/verbs { Verbs }
import ./shrink { Amount, Moisture }
import ./state { database, Bin, BinName, State }
import ./stock { Stock }
import ./used_key { Answer }
import ./writes { Done }

// The manager's screen shows every bin at once, so there can't be an unlimited number.
const max_bins = 1_000

pub fn add_routes(edit router: http.Router<()>) {
  router.read("GET /bins", list)
  router.read("GET /bins/:name", show)
  router.write("POST /bins", add)
  router.write("DELETE /bins/:name", remove)
}

// An empty bin's moistures are null.
pub data BinView {
  name: Text,
  wet_bushels: Amount,
  dry_bushels: Amount,
  moisture: Moisture?,
  lowest_moisture: Moisture?,
  highest_moisture: Moisture?,
}

pub BinView is Json { writes_null = true }

data BinList is Json { bins: List<BinView> }

pub fn view(name: Str, bin: Bin) -> BinView {
  BinView {
    name,
    wet_bushels: bin.stock.wet,
    dry_bushels: bin.stock.dry,
    moisture: bin.stock.moisture(),
    lowest_moisture: bin.stock.blend?.lowest,
    highest_moisture: bin.stock.blend?.highest,
  }
}

fn list(_: Anyone, request: Request) -> BinList {
  database.read(request, state => BinList {
    bins: state.bins.all().to_list().map(((name, bin)) => view(name, bin)),
  })
}

fn show(_: Anyone, request: Request, name: Str) -> BinView {
  view(name, error.found(database.read(request, state => state.bins.get(name))))
}

data NewBin is Json { name: BinName }

fn add(_: Anyone<NoLimit>, request: Request, new: NewBin) -> Response {
  writes.once(request, :add_bin(new.name), (state, _) => {
    bin = Bin { stock: Stock.empty() }
    if state.bins.has(new.name) or state.bins.has_conflict(new.name, bin) {
      fail error.conflict("There's already a bin with that name.", code: "name_taken")
    }

    if state.bins.size() >= max_bins {
      fail error.conflict("There can be at most {max_bins} bins.", code: "too_many_bins")
    }

    state.bins.insert(new.name, bin)
    Done { answer: Answer.of(201, view(new.name, bin)) }
  })
}

fn remove(_: Anyone<NoLimit>, request: Request, name: Str) -> Response {
  writes.once(request, :remove_bin(name), (state, _) => {
    remove_unused(edit state, name)
    Done { answer: Answer { status: 204 } }
  })
}

fn remove_unused(edit state: State, name: Str) {
  // **An unused bin can be removed,** and no other can.
  claim succeeds
    == ((old state).bins.row(name) is some(bin)
      and bin.stock.wet == 0
      and every number: Int { (old state).entries.row(number)?.bin != some(name) })

  claim if succeeds { state.bins.row(name) is none }
  claim if fails { identical(state, old state) }

  // **Nothing else is touched.**
  claim state.bins.differs_only_at(old state.bins, name)
    and identical(state.entries, old state.entries)
    and state.terms == old state.terms

  bin = error.found(state.bins.get(name))
  if bin.stock.wet > 0 {
    fail error.conflict("The bin still has grain in it.", code: "not_empty")
  }

  if state.has_entries_in(name) {
    fail error.conflict(
      "The bin has had loads, and removing it would take them out of the ledgers.",
      code: "has_entries",
    )
  }

  state.bins.remove(name)
  state.bins_removed += 1
}
