// These tests run the real server on a simulated network, disk and clock.
import json
import server/scenarios { Reply, anonymous, kill, start }

with scenarios

fn with_server(scenario: fn()) { scenarios.run(main, scenario) }

fn add_bin(name: Str) -> Reply {
  anonymous().post("/bins", json.object().put("name", name).finish())
}

test "a bin survives a crash, and its name can't be used again in any case" {
  with_server(() => {
    expect add_bin("North").status() == 201
    kill()
    start([])
    expect add_bin(each("North", "north")).text_at("error") == "name_taken"
  })
}

test "a bin's name has to be plain" {
  with_server(() => {
    for name in ["", "a/b", "..", "=1+1", "<b>", "é"] { expect add_bin(name).status() == 400 }
    expect add_bin("a".repeat(41)).status() == 400
    expect add_bin("a".repeat(40)).status() == 201
  })
}
