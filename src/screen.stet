// The manager's live view of every bin.
import markup
import server/http { Anyone, Request }
import server/page
import server/updates
import server/verbs { Verbs }
import ./state { database }

const screen: Html = embed "screen.html"
const script: Literal = embed "screen.js"

pub fn add_routes(edit router: http.Router<()>) {
  router.read("GET /", (_: Anyone) => page.html(200, copy screen))
  router.read("GET /screen.js", (_: Anyone) => http.asset("text/javascript; charset=utf-8", script))
  router.stream("GET /live", watch)
}

// The screen reads GET /bins again at each event. The first comes at once, so a screen that
// reconnects catches up by itself.
fn watch(_: Anyone, edit out: http.Stream, request: Request) {
  updates.notify_on_change(request, "", edit out, () => some(database.state().revision()))
}
