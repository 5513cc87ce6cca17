// What the scenes share: a function for each request, and for reading what comes back.
import csv
import json
import time
import server/scenarios { OpenStream, Reply, TestClient, anonymous, checkpoint, move_clock }

with scenarios

pub fn add_bin(name: Str) -> Reply {
  anonymous().post("/bins", json.object().put("name", name).finish())
}

pub fn remove_bin(name: Str) -> Reply { anonymous().delete("/bins/{name}") }

pub fn deliver(bin: Str, wet: Str, moisture: Str) -> Reply {
  anonymous().post("/bins/{bin}/deliveries", "\{\"wet_bushels\":{wet},\"moisture\":{moisture}}")
}

pub fn withdraw(bin: Str, wet: Str) -> Reply {
  anonymous().post("/bins/{bin}/withdrawals", "\{\"wet_bushels\":{wet}}")
}

// A withdrawal's correction has no moisture.
pub fn correction_body(wet: Str, moisture: Str, reason: Str) -> Text {
  moisture_field = if moisture == "" { "" } else { "\"moisture\":{moisture}," }
  "\{\"wet_bushels\":{wet},{moisture_field}\"reason\":{json.quote(reason)}}"
}

pub fn correct(entry: Int, wet: Str, moisture: Str = "", reason: Str = "mistyped") -> Reply {
  anonymous().post("/loads/{entry}/corrections", correction_body(wet, moisture, reason))
}

pub fn void(entry: Int, reason: Str = "mistyped") -> Reply {
  anonymous().post("/loads/{entry}/void", json.object().put("reason", reason).finish())
}

pub fn set_terms(standard: Str, factor: Str) {
  terms = "\{\"standard_moisture\":{standard},\"shrink_factor\":{factor}}"
  expect anonymous().put("/terms", terms).status() == 200
}

pub fn keyed(key: Str, computer: Int = 1) -> TestClient {
  anonymous()
    .with_header("idempotency-key", key)
    .with_header("x-forwarded-for", "192.168.1.{computer}")
}

pub const the_truck = `{"wet_bushels":1000,"moisture":20}`

pub fn send_truck(key: Str, computer: Int = 1, body: Str = the_truck) -> Reply {
  keyed(key, computer).post("/bins/north/deliveries", body)
}

// A TestClient can't send an empty header, the same one twice, or a `host` of its own.
pub fn send_raw(route: Str, headers: Str, body: Str = "", kind: Str = "application/json") -> Reply {
  framing = "content-type: {kind}\r\ncontent-length: {body.size}"
  replies = scenarios.write("raw", "{route} HTTP/1.1\r\n{headers}\r\n{framing}\r\n\r\n{body}", 2s)
  scenarios.close("raw")
  replies[0]
}

pub fn set_clock(to: Str) {
  wanted = time.parse(to) else panic("that's a time")
  move_clock(wanted - Moment.from_ms(checkpoint().at))
}

pub fn refusal(reply: Reply) -> Text { "{reply.status()} {reply.text_at("error")}" }

pub fn expect_refusal(reply: Reply, why: Str, entry: Int) {
  expect refusal(reply) == why and reply.text_at("message").starts_with("Load {entry} ")
}

// These fields of a reply, as JSON and with spaces between them.
pub fn values(reply: Reply, fields: [Text]) -> Text {
  fields.map(field => reply.json_at(field)).join(" ")
}

fn values_or_refusal(reply: Reply, fields: [Text]) -> Text {
  if reply.status() == 201 { values(reply, fields) } else { refusal(reply) }
}

// What a ticket charges or credits, or else why the load was refused.
pub fn charge(reply: Reply) -> Text {
  values_or_refusal(reply, ["moisture", "shrink_bushels", "adjustment", "dry_bushels"])
}

// What a correction changed, or else why it was refused.
pub fn changes(reply: Reply) -> Text {
  values_or_refusal(reply, ["wet_bushels", "shrink_bushels", "adjustment", "dry_bushels"])
}

pub fn expect_repeat(reply: Reply, first: Reply) {
  expect reply.status() == first.status() and reply.body == first.body
  expect reply.header("x-already-done") == "1" and not first.contains("x-already-done")
}

pub fn expect_reused(reply: Reply) {
  expect refusal(reply) == "409 key_reused" and reply.header("x-key-conflict") == "key_reused"
  expect reply.header("cache-control") == "no-store"
}

pub fn holdings(bin: Str) -> Text {
  values(anonymous().get("/bins/{bin}"), ["wet_bushels", "dry_bushels", "moisture"])
}

pub fn bin_names() -> List<Text> {
  shown = anonymous().get("/bins")
  List.filled_by(shown.int_at("bins.size"), at => shown.text_at("bins.{at}.name"))
}

// A load's wet bushels, moisture, shrink, adjustment and dry bushels, as `recorded` or `now`.
pub fn load_as(when: Str, entry: Int) -> Text {
  shown = anonymous().get("/loads/{entry}")
  if shown.json_at(when) == "null" { return "null" }
  fields: List<Text> = ["wet_bushels", "moisture", "shrink_bushels", "adjustment", "dry_bushels"]
  values(shown, fields.map(field => Text("{when}.{field}")))
}

// The rows of a downloaded sheet below its header, without any quotes.
pub fn ledger(path: Str) -> List<Text> {
  sheet = anonymous().get(path)
  expect sheet.status() == 200
  csv.rows(sheet.body, ',')[1..].map(cells => cells.join(","))
}

// What the manager's page does: it waits for an event, and then reads the bins.
pub fn next_view(live: OpenStream) -> Reply {
  expect live.read_for(1s).size == 1
  anonymous().get("/bins")
}

// Adds a bin with 1,000 bushels at each of these moistures.
pub fn fill(bin: Str, moistures: [Str]) {
  expect add_bin(bin).status() == 201
  for moisture in moistures { expect deliver(bin, "1000", moisture).status() == 201 }
}

// North then has 4,000 wet bushels at 17%, which are 3,888 dry.
pub fn fill_north() {
  expect add_bin("north").status() == 201
  expect deliver("north", "3000", "16").status() == 201
  expect deliver("north", "1000", "20").status() == 201
}

// North's second delivery should have been at 20%.
pub fn mistype_north() {
  _ = add_bin("north")
  _ = deliver("north", "3000", "16")
  _ = deliver("north", "1000", "0.20")
  _ = withdraw("north", "500")
  expect holdings("north") == "3500.0 3458.0 12.05"
}

// Blends 200,000 bushels in north, and loads out every truck that its dry bushels cover in full.
pub fn blend_and_load_out_north() {
  _ = add_bin("north")
  _ = deliver("north", "100000", "13")
  _ = deliver("north", "100000", "17")
  expect holdings("north") == "200000.0 197200.0 15.00"
  for _ in 0..207 {
    expect charge(withdraw("north", "950")) == "15.00 0.0 0.0 950.0"
  }
}
