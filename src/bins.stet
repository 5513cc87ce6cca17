// The routes that add bins and show what they hold.
import error
import json { Json }
import server/http { Anyone, Created, NoLimit, Reply, Request, Response }
import server/rules
import server/verbs { Verbs }
import ./state { database, Bin, BinName }

// The manager's screen shows every bin at once, so there can't be an unlimited number.
const max_bins = 1_000

pub fn add_routes(edit router: http.Router<()>) { router.write("POST /bins", add) }

data BinView is Json { name: Text }

data NewBin is Json { name: BinName }

fn add(_: Anyone<NoLimit>, request: Request, new: NewBin) -> Response {
  database.write(request, rules.no_caller(), (state, _) => {
    bin = Bin {}
    if state.bins.has(new.name) or state.bins.has_conflict(new.name, bin) {
      fail error.conflict("There's already a bin with that name.", code: "name_taken")
    }

    if state.bins.size() >= max_bins {
      fail error.conflict("There can be at most {max_bins} bins.", code: "too_many_bins")
    }

    state.bins.insert(new.name, bin)
    Created(BinView { name: new.name }).respond()
  })
}
