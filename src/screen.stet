// The manager's live view of every bin.
import json
import markup
import sse
import server/http { Anyone, Request }
import server/page
import server/rules
import server/updates
import server/verbs { Verbs }
import ./bins
import ./state { database, State }

const screen: Html = embed "screen.html"
const script: Literal = embed "screen.js"

pub fn add_routes(edit router: http.Router<()>) {
  router.read("GET /", (_: Anyone) => page.html(200, copy screen))
  router.read("GET /screen.js", (_: Anyone) => http.asset("text/javascript; charset=utf-8", script))
  router.stream("GET /live", watch)
}

// Each event has all of the bins, so a screen that reconnects needn't catch up on what it missed.
fn watch(_: Anyone, edit out: http.Stream, request: Request) {
  nothing_sent: Int? = none
  updates.stream(
    request,
    rules.no_caller(),
    updates.Options {},
    edit out,
    nothing_sent,
    () => (database.state(), database.members()),
    (state, sent, events) => {
      if sent != some(revision(state)) {
        sent = revision(state)
        events.push(sse.Event { name: "bins", data: json.encode(bins.view_all(state)) })
      }

      :wait
    },
  )
}

// This rises with each change to the bins, since no row is ever removed and a bin's stock changes
// only with a new entry.
fn revision(state: State) -> Int { state.bins.size() + state.entries.size() }
