// These tests run the real server on a simulated network, disk and clock.
import json
import server/scenarios { Reply, anonymous, kill, power_loss, start }

with scenarios

fn with_server(scenario: fn()) { scenarios.run(main, scenario) }

fn add_bin(name: Str) -> Reply {
  anonymous().post("/bins", json.object().put("name", name).finish())
}

test "a bin survives a crash, and its name can't be used again in any case" {
  with_server(() => {
    expect add_bin("North").status() == 201
    kill()
    start([])
    expect add_bin(each("North", "north")).text_at("error") == "name_taken"
  })
}

test "a bin's name has to be plain" {
  with_server(() => {
    for name in ["", "a/b", "..", "=1+1", "<b>", "é"] { expect add_bin(name).status() == 400 }
    expect add_bin("a".repeat(41)).status() == 400
    expect add_bin("a".repeat(40)).status() == 201
  })
}

fn deliver(bin: Str, wet: Str, moisture: Str) -> Reply {
  anonymous().post("/bins/{bin}/deliveries", "\{\"wet_bushels\":{wet},\"moisture\":{moisture}}")
}

// A bin's wet bushels, dry bushels and moisture.
fn holdings(bin: Str) -> Text {
  shown = anonymous().get("/bins/{bin}")
  ["wet_bushels", "dry_bushels", "moisture"].map(field => shown.json_at(field)).join(" ")
}

test "deliveries are shrunk and blended in their own bin, and survive a power cut" {
  with_server(() => {
    _ = add_bin("north")
    _ = add_bin("south")
    expect deliver("north", "3000", "16").status() == 201
    ticket = deliver("north", "1000.0", "20.00")
    expect ticket.int_at("entry") == 2 and ticket.text_at("kind") == "delivery"
    expect ticket.json_at("shrink_bushels") == "70.0" and ticket.json_at("dry_bushels") == "930.0"
    expect ticket.json_at("bin")
      == `{"name":"north","wet_bushels":4000.0,"dry_bushels":3888.0,"moisture":17.00,"lowest_moisture":16.00,"highest_moisture":20.00}`

    power_loss()
    start([])
    expect anonymous().get("/bins").json_at("bins.0") == ticket.json_at("bin")
    expect holdings("south") == "0.0 0.0 null"
  })
}

test "a delivery that makes no sense is refused, and changes nothing" {
  with_server(() => {
    _ = add_bin("north")
    for wet in ["0", "-1", "0.05", "100000000.1", "1e30", "null"] {
      expect deliver("north", wet, "15").status() == 400
    }

    for moisture in ["-0.01", "15.005", "100.01", "null"] {
      expect deliver("north", "1", moisture).status() == 400
    }

    expect deliver("north", "1", "95").text_at("error") == "too_wet"
    expect deliver("nowhere", "1", "15").status() == 404
    expect anonymous().get("/bins/nowhere").status() == 404
    expect holdings("north") == "0.0 0.0 null"
  })
}
