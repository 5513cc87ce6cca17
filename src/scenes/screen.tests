// The manager's page, and the events that keep it live. test/screen.sh runs its script.
import tasks
import server/scenarios { OpenStream, anonymous }
import ../main { with_server }
import ./client { add_bin, bin_names, deliver, fill_north, next_view, remove_bin, withdraw }

with scenarios

test "the manager's page and its script are served" {
  with_server(() => {
    expect anonymous().get("/").body.contains(`<script src="/screen.js">`)
    script = anonymous().get("/screen.js")
    expect script.header("content-type").starts_with("text/javascript")
    expect script.body.contains(`EventSource("/live")`)
  })
}

test "an open screen is told at once, and again after each change to the bins" {
  with_server(() => {
    live = anonymous().stream("/live")
    expect next_view(live).int_at("bins.size") == 0
    _ = add_bin("north")
    expect next_view(live).json_at("bins.0.moisture") == "null"
    _ = deliver("north", "1000", "20")
    expect next_view(live).json_at("bins.0.dry_bushels") == "930.0"
    _ = withdraw("north", "100")
    expect next_view(live).json_at("bins.0.dry_bushels") == "837.0"

    expect withdraw("north", "5000").status() == 409
    expect live.read_for(20s).is_empty()
  })
}

// Reads the bins after each event, until the stream is quiet, and returns the last that it read.
fn follow(live: OpenStream) -> Text {
  var shown = ""
  while live.next(3s).end is not :gave_up { shown = anonymous().get("/bins").body }
  shown
}

test "after loads that come together, every screen ends on the true figures" {
  with_server(() => {
    fill_north()
    screens = [anonymous().stream("/live"), anonymous().stream("/live")]
    (shown, _) = simulate(
      only: [],
      () => tasks.all(
        () => tasks.map_index(2, i => follow(screens[i])),
        () => tasks.map_index(4, truck => {
          if truck % 2 == 0 {
            deliver("north", "900", "2{truck}")
          } else {
            withdraw("north", "900")
          }
        }),
      ),
    )

    for figures in shown { expect figures == anonymous().get("/bins").body }
  })
}

test "an open screen is told of each removal, whatever is added straight after it" {
  with_server(() => {
    for name in ["nroth", "south"] { _ = add_bin(name) }
    live = anonymous().stream("/live")
    expect next_view(live).int_at("bins.size") == 2
    _ = remove_bin("nroth")
    expect next_view(live).int_at("bins.size") == 1

    _ = remove_bin("south")
    _ = add_bin("north")
    expect follow(live) == anonymous().get("/bins").body and bin_names() == ["north"]
    expect remove_bin("south").status() == 404 and live.read_for(20s).is_empty()
  })
}

test "a removal and an addition that come together don't cancel out on the screen" {
  with_server(() => {
    _ = add_bin("south")
    live = anonymous().stream("/live")
    _ = next_view(live)
    (shown, _) = simulate(
      only: [],
      () => tasks.all(
        () => follow(live),
        () => tasks.all(() => remove_bin("south"), () => add_bin("north")),
      ),
    )

    expect shown == anonymous().get("/bins").body and bin_names() == ["north"]
  })
}
