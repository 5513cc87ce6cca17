// Generated runs, in which the server is compared with the plain model in src/model.tests.
import json
import random
import server/scenarios { Reply, TestClient, anonymous, checkpoint, power_loss, start }
import ../main { with_computers, with_settings }
import ../model { BinId, Elevator, Write, fixed }
import ./client {
  add_bin, correct, deliver, expect_repeat, expect_reused, fill, keyed, ledger, load_as, refusal,
  remove_bin, set_clock, set_terms, values, void, withdraw,
}

with scenarios

// These are in the model's units. The wettest loads are too wet for the steepest factors.
type Tenths = Int where 1 <= it <= 20_000
type Reading = Int where 0 <= it <= 4_000
type Factor = Int where 0 <= it <= 50_000

type Action =
  | deliver(BinId, Tenths, Reading)
  | withdraw(BinId, Tenths)
  | leave(BinId, u8)  // Withdraws all but this many tenths, since charges are adjusted there.
  | correct(u8, Tenths, Reading)  // This and `void` pick an entry by counting round the ledger.
  | void(u8)
  | add_bin(BinId)
  | remove_bin(BinId)
  | set_terms(Reading, Factor)
  | set_clock(model.Time)
  | power_cut

type Actions = List<Action> where it.size <= 24

const ticket_fields: List<Text> = [
  "entry", "kind", "wet_bushels", "moisture", "shrink_bushels", "adjustment", "dry_bushels", "bin",
]

// A reply, as the model words it.
fn outcome(reply: Reply, fields: [Text]) -> Text {
  if reply.status() != 201 { return refusal_and_load(reply) }
  "201 {values(reply, fields)}"
}

fn withdraw_from_both(edit plain: Elevator, bin: BinId, wet: Int) {
  expect outcome(withdraw(bin.name, fixed(wet, 1)), ticket_fields) == plain.withdraw(bin, wet)
}

const receipt_fields: List<Text> = [
  "entry", "kind", "corrects", "wet_bushels", "shrink_bushels", "adjustment", "dry_bushels", "bin",
]

// A refusal, and then the number of any load that its message names.
fn refusal_and_load(reply: Reply) -> Text {
  named = reply.text_at("message").words().filter(word => word.to_int() is not none)
  refusal(reply) + named.map(number => " {number}").join("")
}

// The entry may be a correction's, or the one that's next to be recorded.
fn correct_in_both(edit plain: Elevator, pick: u8, right: (Int, Int)?) {
  entry = 1 + pick % (plain.entries() + 1)
  reason = "slip {pick}"
  reply = match right {
    some((wet, _)) if plain.is_withdrawal(entry) => correct(entry, fixed(wet, 1), reason: reason)
    some((wet, moisture)) => correct(entry, fixed(wet, 1), fixed(moisture, 2), reason)
    none => void(entry, reason)
  }

  expect outcome(reply, receipt_fields) == plain.correct(entry, right, reason)
}

fn load_outcome(entry: Int) -> Text {
  shown = anonymous().get("/loads/{entry}")
  if shown.status() != 200 { return refusal(shown) }
  figures = "{load_as("recorded", entry)} {load_as("now", entry)}"
  "{shown.text_at("kind")} {shown.text_at("bin")} {figures}"
}

fn status_or_refusal(reply: Reply) -> Text {
  if reply.status() < 300 { "{reply.status()}" } else { refusal(reply) }
}

fn act_on_both(edit plain: Elevator, action: Action) {
  set_clock(plain.time.utc)
  match action {
    :deliver(bin, wet, moisture) => {
      reply = deliver(bin.name, fixed(wet, 1), fixed(moisture, 2))
      expect outcome(reply, ticket_fields) == plain.deliver(bin, wet, moisture)
    }
    :withdraw(bin, wet) => withdraw_from_both(edit plain, bin, wet)
    :leave(bin, left) => withdraw_from_both(edit plain, bin, max(plain.held(bin).wet - left, 1))
    :correct(pick, wet, moisture) => correct_in_both(edit plain, pick, (wet, moisture))
    :void(pick) => correct_in_both(edit plain, pick, none)
    :add_bin(bin) => expect status_or_refusal(add_bin(bin.name)) == plain.add(bin)
    :remove_bin(bin) => expect status_or_refusal(remove_bin(bin.name)) == plain.remove(bin)
    :set_terms(standard, factor) => {
      body = "\{\"standard_moisture\":{fixed(standard, 2)},\"shrink_factor\":{fixed(factor, 4)}}"
      expect anonymous().put("/terms", body).body == body
      plain.standard = standard
      plain.factor = factor
    }
    :set_clock(to) => plain.time = to
    :power_cut => {
      power_loss()
      start([])
    }
  }
}

// A removed bin has no sheets, and so no rows.
fn bin_ledger(plain: Elevator, bin: BinId, month: Str) -> List<Text> {
  path = "/bins/{bin.name}/ledgers/{month}"
  if plain.bins().has(bin) { return ledger(path) }
  expect anonymous().get(path).status() == 404
  []
}

// Whichever month an entry is put in, a bin's sheets have to list each of its entries once and in
// turn, and every balance has to be what the bin really held at that point.
fn expect_true_history(plain: Elevator, bin: BinId) {
  var unlisted = plain.history(bin).reversed(), held = "0.0,0.0,"
  for (month, _) in model.months {
    for row in bin_ledger(plain, bin, month) {
      cells = row.split(',').list()
      if cells[3].to_int() is some(listed) {
        (number, held_after) = unlisted.pop() else panic("an entry is listed twice")
        expect listed == number
        held = held_after
      }

      expect cells[11..14].join(",") == held
    }
  }

  expect unlisted.is_empty()
}

fn expect_same_bins(plain: Elevator) {
  views = plain.bins().map(bin => plain.view(bin)).join(",")
  expect anonymous().get("/bins").json_at("bins") == "[{views}]"
}

// Checks every ticket, the bins after each action, and at the end every load and every sheet.
fn compare_with_model(actions: [Action]) {
  with_settings(["TIME_ZONE=America/Chicago"], () => {
    var plain = Elevator()
    for bin in BinId.all { expect add_bin(bin.name).status() == 201 }
    for action in actions {
      act_on_both(edit plain, action)
      expect_same_bins(plain)
    }

    for entry in 1..=plain.entries() { expect load_outcome(entry) == plain.load(entry) }
    for bin in BinId.all { expect_true_history(plain, bin) }
    for (month, last_day) in model.months {
      expect ledger("/ledgers/{month}")
        == BinId.all.flat_map(bin => plain.sheet(bin, month, last_day))
      expect bin_ledger(plain, :north, month) == plain.sheet(:north, month, last_day)
    }
  })
}

test "tickets, bins and sheets agree with a plain model" (actions: Actions) {
  compare_with_model(actions)
}

// Generated lists are short, and their numbers lean to the ends of their ranges. This has a long
// run of ordinary loads, which is what fills a bin with many moistures over several months.
test "tickets, bins and sheets agree with a plain model after a busy season" (seed: u64) {
  set_time_limit(120s)
  var rng = random.new(seed), actions = List<Action>()
  for _ in 0..112 {
    bin = BinId.all[rng.below(3)]
    actions.push(match rng.below(28) {
      0 => :set_terms(1_300 + rng.below(300), 10_000 + rng.below(10_000))
      1..=3 => :set_clock(model.Time.all[rng.below(model.Time.all.size)])
      4 => :leave(bin, 0)
      5 => :leave(bin, u8(rng.below(256)))
      6..=10 => :withdraw(bin, 1 + rng.below(15_000))
      11..=13 => :correct(u8(rng.below(256)), 1 + rng.below(20_000), 1_000 + rng.below(1_500))
      14..=15 => :void(u8(rng.below(256)))
      16 => :remove_bin(bin)
      17..=18 => :add_bin(bin)
      else => :deliver(bin, 1 + rng.below(20_000), 1_000 + rng.below(1_500))
    })
  }

  compare_with_model(actions)
}

// If it's `respelled`, a write has other spacing, its fields in reverse, and its numbers, names and
// reasons written another way.
fn send(client: TestClient, write: Write, respelled: Bool) -> Reply {
  (method, path, fields) = parts_of(write, respelled)
  members = fields.map(((name, value)) => "\"{name}\":{value}")
  body = if respelled { "\{ {members.reversed().join(" ,\n")} }" } else { "\{{members.join(",")}}" }
  client.call(method, path, if fields.is_empty() { "" } else { body })
}

fn parts_of(write: Write, respelled: Bool) -> (Text, Text, List<(Text, Text)>) {
  zero = if respelled { "0" } else { "" }
  match write {
    :deliver(bin, wet, moisture) => (
      "POST",
      "{bin_path(bin, respelled)}/deliveries",
      [("wet_bushels", "{fixed(wet, 1)}{zero}"), ("moisture", "{fixed(moisture, 2)}{zero}")],
    )
    :withdraw(bin, wet) => (
      "POST",
      "{bin_path(bin, respelled)}/withdrawals",
      [("wet_bushels", if respelled { "{wet}e-1" } else { fixed(wet, 1) })],
    )
    :correct(entry, wet, moisture, reason) => {
      var fields: List<(Text, Text)> = [
        ("wet_bushels", "{fixed(wet, 1)}{zero}"),
        ("reason", quoted(reason, respelled)),
      ]
      if moisture is some(it) { fields.push(("moisture", "{fixed(it, 2)}{zero}")) }
      ("POST", "/loads/{zero}{entry}/corrections", fields)
    }
    :void(entry, reason) =>
      ("POST", "/loads/{zero}{entry}/void", [("reason", quoted(reason, respelled))])
    :add_bin(bin) => ("POST", "/bins", [("name", quoted(bin.name, respelled))])
    :remove_bin(bin) => ("DELETE", bin_path(bin, respelled), [])
    :set_terms(standard, factor) => (
      "PUT",
      "/terms",
      [("standard_moisture", fixed(standard, 2)), ("shrink_factor", "{fixed(factor, 4)}{zero}")],
    )
  }
}

fn bin_path(bin: BinId, respelled: Bool) -> Text {
  "/bins/{bin.name.replace("o", if respelled { "%6f" } else { "o" })}"
}

fn quoted(text: Str, respelled: Bool) -> Text {
  json.quote(text).replace("o", if respelled { `\u006f` } else { "o" })
}

// Each kind of write, and beside it those that differ in just one value.
const writes: List<Write> = [
  :deliver(:north, 1_000, 2_000),
  :deliver(:north2, 1_000, 2_000),
  :deliver(:north, 1_001, 2_000),
  :deliver(:north, 1_000, 2_001),
  :withdraw(:north, 1_000),
  :withdraw(:north2, 1_000),
  :withdraw(:north, 1_001),
  :correct(1, 1_000, 2_000, "wrong"),
  :correct(2, 1_000, 2_000, "wrong"),
  :correct(1, 1_001, 2_000, "wrong"),
  :correct(1, 1_000, 2_001, "wrong"),
  :correct(1, 1_000, 2_000, "wrong "),
  :correct(3, 1_000, none, "wrong"),
  :void(1, "wrong"),
  :void(2, "wrong"),
  :void(1, "Wrong"),
  :add_bin(:south),
  :remove_bin(:south),
  :set_terms(1_500, 14_000),
  :set_terms(1_501, 14_000),
  :set_terms(1_500, 14_001),
]

test "on every route, a key is for one write, and any other value makes another" {
  write = writes[each(0..writes.size)]
  with_computers(() => {
    fill("north", ["16", "16"])
    _ = withdraw("north", "1")
    fill("north2", ["16"])
    if write is :remove_bin(bin) { _ = add_bin(bin.name) }
    first = send(keyed("4711"), write, false)
    expect first.status() < 300

    since = checkpoint()
    shown = [anonymous().get("/ledgers/2027-03").body, anonymous().get("/terms").body]
    for other in writes + [Write.add_bin(:north), Write.remove_bin(:north)] {
      reply = send(keyed("4711", 2), other, true)
      if other == write { expect_repeat(reply, first) } else { expect_reused(reply) }
    }

    expect [anonymous().get("/ledgers/2027-03").body, anonymous().get("/terms").body] == shown
    expect not since.was_logged("terms set")
  })
}

// What the model answers, for any write.
fn answer_to(write: Write, reply: Reply) -> Text {
  again = if reply.contains("x-already-done") { "again " } else { "" }
  answer = match write {
    :deliver(_, _, _) | :withdraw(_, _) => outcome(reply, ticket_fields)
    :correct(_, _, _, _) | :void(_, _) => outcome(reply, receipt_fields)
    else => status_or_refusal(reply)
  }

  "{again}{answer}"
}

// Corrections and voids go to any entry, and the other writes are few enough to recur.
fn draw_write(edit rng: random.Rng, plain: Elevator) -> Write {
  entry = 1 + rng.below(plain.entries() + 1)
  match rng.below(6) {
    0 => :correct(entry, 500, if plain.is_withdrawal(entry) { none } else { 1_800 }, "wrong")
    1 => :void(entry, "wrong")
    2 => writes[rng.below(7)]
    else => writes[rng.below(writes.size)]
  }
}

test "keyed writes agree with a plain model, whoever sends them again, and whenever" (seed: u64) {
  set_time_limit(120s)
  with_computers(() => {
    var rng = random.new(seed), plain = Elevator(), sent = List<(Text, Write)>()
    for bin in BinId.all { _ = add_bin(bin.name) }
    for step in 0..100 {
      match rng.below(16) {
        0 => act_on_both(edit plain, :power_cut)
        1..=3 => set_clock(model.Time.all[rng.below(model.Time.all.size)].utc)
        else => {}
      }

      fresh = (Text("{step}"), draw_write(edit rng, plain))
      earlier = copy rng.choice(sent) else copy fresh
      (key, write) = match rng.below(8) {
        0..=2 => earlier
        3 => (earlier.0, fresh.1)
        else => fresh
      }

      reply = send(keyed(key, 1 + rng.below(3)), write, rng.below(2) == 0)
      if write is :deliver(_, _, _) | :withdraw(_, _) and reply.status() == 201 {
        expect load_as("now", reply.int_at("entry")) != "null"  // No truck goes missing.
      }

      expect answer_to(write, reply) == plain.send(key, write)
      expect_same_bins(plain)
      sent.push((key, write))
    }

    for entry in 1..=plain.entries() + 1 { expect load_outcome(entry) == plain.load(entry) }
  })
}
