// Sends any of the model's writes to the server, and compares the two. A new route that writes
// needs a case of `model.Write`, an arm in `Sending.of` and a line in `sample_writes`.
import json
import server/scenarios { Reply, TestClient, anonymous }
import ../model { BinId, Elevator, Write, fixed }
import ./client { keyed, load_as, refusal, values }

with scenarios

// How a write is sent, and which fields of its answer the model gives. If none is listed, the model
// gives the whole body.
data Sending { method: Text, path: Text, body: List<(Text, Text)> = [], answer: List<Text> = [] }

const ticket_fields: List<Text> = [
  "entry", "kind", "wet_bushels", "moisture", "shrink_bushels", "adjustment", "dry_bushels", "bin",
]

const receipt_fields: List<Text> = [
  "entry", "kind", "corrects", "wet_bushels", "shrink_bushels", "adjustment", "dry_bushels", "bin",
]

// If it's `respelled`, a write has its numbers, names and reasons written another way.
fn Sending.of(write: Write, respelled: Bool) -> Sending {
  zero = if respelled { "0" } else { "" }
  match write {
    :deliver(bin, wet, moisture) => Sending {
      method: "POST",
      path: "{bin_path(bin, respelled)}/deliveries",
      body: [("wet_bushels", "{fixed(wet, 1)}{zero}"), ("moisture", "{fixed(moisture, 2)}{zero}")],
      answer: ticket_fields,
    }
    :withdraw(bin, wet) => Sending {
      method: "POST",
      path: "{bin_path(bin, respelled)}/withdrawals",
      body: [("wet_bushels", if respelled { "{wet}e-1" } else { fixed(wet, 1) })],
      answer: ticket_fields,
    }
    :correct(entry, wet, moisture, reason) => {
      var body: List<(Text, Text)> = [
        ("wet_bushels", "{fixed(wet, 1)}{zero}"),
        ("reason", quoted(reason, respelled)),
      ]
      if moisture is some(it) { body.push(("moisture", "{fixed(it, 2)}{zero}")) }
      Sending {
        method: "POST",
        path: "/loads/{zero}{entry}/corrections",
        body,
        answer: receipt_fields,
      }
    }
    :void(entry, reason) => Sending {
      method: "POST",
      path: "/loads/{zero}{entry}/void",
      body: [("reason", quoted(reason, respelled))],
      answer: receipt_fields,
    }
    :add_bin(bin) => Sending {
      method: "POST",
      path: "/bins",
      body: [("name", quoted(bin.name, respelled))],
    }
    :remove_bin(bin) => Sending { method: "DELETE", path: bin_path(bin, respelled) }
    :set_terms(standard, factor) => Sending {
      method: "PUT",
      path: "/terms",
      body: [
        ("standard_moisture", fixed(standard, 2)),
        ("shrink_factor", "{fixed(factor, 4)}{zero}"),
      ],
    }
  }
}

fn bin_path(bin: BinId, respelled: Bool) -> Text {
  "/bins/{bin.name.replace("o", if respelled { "%6f" } else { "o" })}"
}

fn quoted(text: Str, respelled: Bool) -> Text {
  json.quote(text).replace("o", if respelled { `\u006f` } else { "o" })
}

// A write that's `respelled` also has other spacing, and its fields in reverse.
pub fn send(client: TestClient, write: Write, respelled: Bool) -> Reply {
  sending = Sending.of(write, respelled)
  members = sending.body.map(((name, value)) => "\"{name}\":{value}")
  body = if respelled { "\{ {members.reversed().join(" ,\n")} }" } else { "\{{members.join(",")}}" }
  client.call(sending.method, sending.path, if members.is_empty() { "" } else { body })
}

// The server's reply to a write, as the model words it.
fn as_worded(write: Write, reply: Reply) -> Text {
  again = if reply.contains("x-already-done") { "again " } else { "" }
  if reply.status() >= 300 { return "{again}{refusal_and_load(reply)}" }
  fields = Sending.of(write, false).answer
  "{again}{reply.status()} {if fields.is_empty() { reply.body } else { values(reply, fields) }}"
}

// A refusal, and then the number of any load that its message names.
fn refusal_and_load(reply: Reply) -> Text {
  named = reply.text_at("message").words().filter(word => word.to_int() is not none)
  refusal(reply) + named.map(number => " {number}").join("")
}

// Checks that the server and the model answer a write alike, and then show the same bins.
pub fn send_to_both(
  edit plain: Elevator,
  write: Write,
  key: Text? = none,
  computer: Int = 1,
  respelled: Bool = false,
) -> Reply {
  client = if key is some(it) { keyed(it, computer) } else { anonymous() }
  reply = send(client, write, respelled)
  expect as_worded(write, reply) == plain.send(key, write)
  expect_same_bins(plain)
  reply
}

pub fn expect_same_bins(plain: Elevator) {
  views = plain.bins().map(bin => plain.view(bin)).join(",")
  expect anonymous().get("/bins").json_at("bins") == "[{views}]"
}

// This also asks for the corrections' numbers, and for the next number, which aren't loads'.
pub fn expect_same_loads(plain: Elevator) {
  for entry in 1..=plain.entries() + 1 { expect load_outcome(entry) == plain.load(entry) }
}

fn load_outcome(entry: Int) -> Text {
  shown = anonymous().get("/loads/{entry}")
  if shown.status() != 200 { return refusal(shown) }
  figures = "{load_as("recorded", entry)} {load_as("now", entry)}"
  "{shown.text_at("kind")} {shown.text_at("bin")} {figures}"
}

// These and `sample_writes` have each kind of write, and beside it those that differ in one value.
pub const sample_loads: List<Write> = [
  :deliver(:north, 1_000, 2_000),
  :deliver(:north2, 1_000, 2_000),
  :deliver(:north, 1_001, 2_000),
  :deliver(:north, 1_000, 2_001),
  :withdraw(:north, 1_000),
  :withdraw(:north2, 1_000),
  :withdraw(:north, 1_001),
]

pub const sample_writes: List<Write> = sample_loads + [
  :correct(1, 1_000, 2_000, "wrong"),
  :correct(2, 1_000, 2_000, "wrong"),
  :correct(1, 1_001, 2_000, "wrong"),
  :correct(1, 1_000, 2_001, "wrong"),
  :correct(1, 1_000, 2_000, "wrong "),
  :correct(3, 1_000, none, "wrong"),
  :void(1, "wrong"),
  :void(2, "wrong"),
  :void(1, "Wrong"),
  :add_bin(:south),
  :remove_bin(:south),
  :set_terms(1_500, 14_000),
  :set_terms(1_501, 14_000),
  :set_terms(1_500, 14_001),
]
