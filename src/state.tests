// Each test breaks a rule in `State.rules` on purpose, so that it's noticed if the rule is
// weakened.
import ./entry { Kind }
import ./shrink { Moisture, ShrinkFactor }
import ./stock { Change, Weighing }
import ./used_key { Answer }

const no_time = Moment.epoch()

fn north_entry(kind: Kind, movement: Movement, left: Stock, terms: Terms = usual_terms) -> Entry {
  booking = Booking { kind, terms, movement }
  Entry { bin: "north", at: no_time, event: :load(booking), moisture_after: left.moisture() }
}

// Two bins, of which north has had 1,000 bushels at 16% and 1,000 at 20%.
fn filled() -> State {
  var state = State {}, stock = Stock.empty()
  for number, moisture in [shrink.Moisture(16), shrink.Moisture(20)] {
    movement = stock.deliver(state.terms, 1000.0, moisture)
    state.entries.insert(number + 1, north_entry(:delivery, movement, stock))
  }

  state.bins.insert("north", Bin { stock })
  state.bins.insert("south", Bin { stock: Stock.empty() })
  state
}

// Returns the rule that a change to `filled()` breaks, or "" if it's allowed.
fn broken_by<E>(change: fn(edit State) fails E) -> Text { broken_from(filled(), change) }

fn broken_from<E>(before: State, change: fn(edit State) fails E) -> Text {
  var after = copy before, tx = saved_state.fake_tx("", no_time)
  change(edit after)
  saved_state.run_rules(before, after, edit tx)
  if tx.broken_rule is some(rule) { "{rule}" } else { "" }
}

// Makes a delivery to north, whose entry is tampered with before it's saved.
fn broken_by_delivery(tamper: fn(edit Entry), number: Int = 3) -> Text {
  broken_by(state => {
    var bin = state.bins.get("north") else panic("north exists")
    movement = bin.stock.deliver(state.terms, 100.0, 18.00)
    var entry = north_entry(:delivery, movement, bin.stock)
    tamper(edit entry)
    state.entries.insert(number, entry)
    state.bins.put("north", bin)
  })
}

fn broken_by_booking(tamper: fn(edit Booking)) -> Text {
  broken_by_delivery(entry => {
    if edit entry.event is :load(booking) { tamper(edit booking) }
  })
}

fn remove_bin(edit state: State, name: Str) {
  state.bins.remove(name)
  state.bins_removed += 1
}

test "a bin with grain is never removed" {
  expect broken_by(state => remove_bin(edit state, "south")) == ""
  expect broken_by(state => remove_bin(edit state, "north")).contains("with grain")
}

test "a bin with entries is never removed, even once it's empty" {
  var before = filled(), bin = before.bins.get("north") else panic("north exists")
  movement = bin.stock.withdraw(usual_terms, 2000.0)
  booking = Booking { kind: :withdrawal, terms: usual_terms, movement }
  _ = before.record("north", bin, :load(booking), no_time)
  expect broken_from(before, state => remove_bin(edit state, "north")).contains("with entries")
}

test "a removal raises the revision, and nothing lowers it" {
  expect broken_by(state => state.bins.remove("south")).contains("raises the revision")
  expect broken_by(state => { state.bins_removed -= 1 }).contains("never falls")
}

test "an entry is never edited or removed" {
  expect broken_by(state => state.entries.remove(1)).contains("never edited")
  expect broken_by(state => {
    _ = state.entries.update(1, entry => { entry.at += 1h })
  }).contains("never edited")
}

test "a used key is never edited or removed" {
  used = UsedKey { write: :remove_bin("pile"), answer: Answer { status: 204 } }
  var before = filled()
  before.keys.insert("4711", used)
  expect broken_from(before, state => state.keys.insert("4712", used)) == ""
  expect broken_from(before, state => state.keys.remove("4711")).contains("a used key")
  expect broken_from(before, state => {
    state.keys.put("4711", UsedKey { ..used, write: :remove_bin("south") })
  }).contains("a used key")
}

test "a bin's bushels are the sum of its entries" {
  expect broken_by_delivery(_ => {}) == ""
  expect broken_by_booking(booking => { booking.movement.dry += 0.1 }).contains("dry bushels")
  expect broken_by_booking(booking => { booking.movement.wet += 0.1 }).contains("wet bushels")
  expect broken_by_delivery(entry => { entry.bin = "south" }).contains("dry bushels")
  expect broken_by(state => state.bins.put("north", Bin { stock: Stock.empty() }))
    .contains("dry bushels")
}

test "a withdrawal is at its bin's blended moisture" {
  moisture: shrink.Moisture = each(16.00, 18.00, 20.00)
  broken = broken_by(state => {
    var bin = state.bins.get("north") else panic("north exists")
    movement = Movement { ..bin.stock.withdraw(state.terms, 100.0), moisture }
    state.entries.insert(3, north_entry(:withdrawal, movement, bin.stock))

    state.bins.put("north", bin)
  })

  expect if moisture == 18.00 { broken == "" } else { broken.contains("blended moisture") }
}

test "a load is shrunk by the terms in force" {
  expect broken_by_booking(booking => { booking.movement.shrink = 0 }).contains("terms in force")
  expect broken_by_booking(booking => { booking.terms.shrink_factor = 1.4001 })
    .contains("terms in force")
}

// Books a load in north with the shrink of the factor `in_force`, but moves the bin and the entry's
// dry bushels by the factor that's `used`.
fn broken_by_factor(kind: Kind, wet: Weight, in_force: ShrinkFactor, used: ShrinkFactor) -> Text {
  var before = filled()
  before.terms.shrink_factor = in_force
  broken_from(before, state => {
    var bin = state.bins.get("north") else panic("north exists")
    terms = Terms { ..state.terms, shrink_factor: used }
    moved = match kind {
      :delivery => bin.stock.deliver(terms, wet, 18.00)
      :withdrawal => bin.stock.withdraw(terms, wet)
    }

    lost = state.terms.shrink(wet, 18.00) else panic("18% isn't too wet")
    entry = north_entry(kind, Movement { ..moved, shrink: lost }, bin.stock, state.terms)
    state.entries.insert(3, entry)
    state.bins.put("north", bin)
  })
}

test "a load is booked at wet minus shrink, even if its bin moves by the same wrong amount" {
  kind = each(Kind.all)
  expect broken_by_factor(kind, 100.0, 1.4, 1.4) == ""
  expect broken_by_factor(kind, 100.0, 1.4, each(1.37, 1.43)).contains("wet minus shrink")
}

test "a charge is adjusted only as far as keeps dry bushels between zero and wet ones" {
  expect broken_by_factor(:withdrawal, 2000.0, 1, 1) == ""  // 1940.0 is lowered to 1916.0.
  expect broken_by_factor(:withdrawal, 1990.0, 1, 1) == ""  // 1930.3 is lowered to 1916.0.
  expect broken_by_factor(:withdrawal, 1900.0, 2, 2) == ""  // 1786.0 is raised to 1816.0.

  // This leaves as many dry bushels as wet ones too, but by lowering 1820.2 to 1816.0.
  expect broken_by_factor(:withdrawal, 1900.0, 1.4, 2).contains("wet minus shrink")

  // This leaves no dry bushels, but by raising 1906.4 to 1916.0.
  expect broken_by_factor(:withdrawal, 1990.0, 1.4, 1).contains("wet minus shrink")

  // This lowers 1930.3 too far, to 1912.4.
  expect broken_by_factor(:withdrawal, 1990.0, 1, 1.3).contains("wet minus shrink")
}

// A stock of two loads of 1,000 bushels. Any two moistures from 15% up that add to 36 give it
// north's bushels and average, so only its extremes differ.
fn stock_of(first: Moisture, second: Moisture) -> Stock {
  var stock = Stock.empty()
  for moisture in [first, second] { _ = stock.deliver(usual_terms, 1000.0, moisture) }
  stock
}

// A stock with north's bushels and extremes, but an average of 17%.
fn drier_stock() -> Stock {
  var stock = Stock.empty()
  terms = Terms { ..usual_terms, shrink_factor: 2.1 }
  _ = stock.deliver(terms, 1500.0, 16.00)
  _ = stock.deliver(terms, 500.0, 20.00)
  stock
}

test "a blend and its extremes can't change without an entry" {
  expect broken_by(state => state.bins.put("north", Bin { stock: stock_of(16.00, 20.00) })) == ""
  stock = each(stock_of(17.00, 19.00), drier_stock())
  expect broken_by(state => state.bins.put("north", Bin { stock })).contains("only with an entry")
}

test "a load can't bring a blend or extremes that its entry doesn't explain" {
  kind = each(Kind.all)
  start = each(stock_of(17.00, 19.00), drier_stock())
  broken = broken_by(state => {
    var honest = stock_of(16.00, 20.00), stock = start
    movement = match kind {
      :delivery => honest.deliver(state.terms, 0.1, 18.00)
      :withdrawal => honest.withdraw(state.terms, 0.1)
    }

    _ = match kind {
      :delivery => stock.deliver(state.terms, 0.1, 18.00)
      :withdrawal => stock.withdraw(state.terms, 0.1)
    }

    state.entries.insert(3, north_entry(kind, movement, stock))
    state.bins.put("north", Bin { stock })
  })

  expect broken.contains("blend follows")
}

test "an empty bin takes on the moisture of its first load" {
  moisture: Moisture = each(13.99, 14.00)
  broken = broken_by(state => {
    var stock = Stock.empty()
    movement = Movement { ..stock.deliver(state.terms, 100.0, moisture), moisture: 14.00 }
    state.entries.insert(3, Entry { ..north_entry(:delivery, movement, stock), bin: "south" })
    state.bins.put("south", Bin { stock })
  })

  expect if moisture == 14.00 { broken == "" } else { broken.contains("blend follows") }
}

test "an entry notes the moisture that it left" {
  expect broken_by_delivery(entry => { entry.moisture_after = none }).contains("moisture it left")
  expect broken_by_delivery(entry => { entry.moisture_after = 18.01 }).contains("moisture it left")
}

test "entries are numbered in turn" {
  expect broken_by_delivery(_ => {}, number: each(0, 4)).contains("in turn")
}

test "a load can't be dated earlier or later" {
  shift = each(-1ms, 1ms)
  expect broken_by_delivery(entry => { entry.at += shift }).contains("when it's recorded")
}

// Corrects north's second load to 1,000 bushels at this moisture, and tampers with what's saved.
fn correct_north(edit state: State, moisture: Moisture, tamper: fn(edit Correction, edit Stock)) {
  held = state.bins.get("north") else panic("north exists")
  weighing = Weighing.delivery(1000.0, moisture)
  right = history.rework(state.entries_of("north"), held.stock, 2, weighing)
  var stock = copy right.stock
  var correction = Correction { corrects: 2, weighing, reason: "mistyped", change: right.change }
  tamper(edit correction, edit stock)
  _ = state.record("north", Bin { stock }, :correction(correction), no_time)
}

fn broken_by_correction(tamper: fn(edit Correction, edit Stock)) -> Text {
  broken_by(state => correct_north(edit state, 22.00, tamper))
}

test "a correction books and leaves just what comes of working its bin out again" {
  expect broken_by_correction((_, _) => {}) == ""
  expect broken_by_correction((it, _) => { it.change.dry += 0.1 }).contains("dry bushels")
  expect broken_by_correction((it, _) => { it.change.wet += 0.1 }).contains("wet bushels")
  expect broken_by_correction((it, _) => { it.change.shrink += 0.1 }).contains("reworks")
  expect broken_by_correction((it, _) => { it.weighing = none }).contains("reworks")
  expect broken_by_correction((it, _) => { it.corrects = each(1, 3, 99) }).contains("reworks")
  expect broken_by_correction((_, stock) => { stock = stock_of(17.00, 21.00) }).contains("reworks")
}

test "a correction can't change nothing, change a load's kind, or be booked in another bin" {
  (name, weighing, stock, change) = each(
    (
      "north",
      Weighing.delivery(1000.0, 20.00),
      stock_of(16.00, 20.00),
      Change { wet: 0, shrink: 0, dry: 0 },
    ),
    (
      "north",
      Weighing.withdrawal(1000.0),
      Stock.empty(),
      Change { wet: -2000.0, shrink: -84.0, dry: -1916.0 },
    ),
    (
      "south",
      Weighing.delivery(1000.0, 22.00),
      Stock.empty(),
      Change { wet: 0, shrink: 0, dry: 0 },
    ),
  )

  correction = Correction { corrects: 2, weighing, reason: "mistyped", change }
  broken = broken_by(state => {
    _ = state.record(name, Bin { stock }, :correction(correction), no_time)
  })

  expect broken.contains("reworks")
}

test "a correction doesn't let another bin's blend change" {
  var before = filled(), south = Stock.empty()
  movement = south.deliver(usual_terms, 100.0, 10.00)
  booking = Booking { kind: :delivery, terms: usual_terms, movement }
  _ = before.record("south", Bin { stock: south }, :load(booking), no_time)
  broken = broken_from(before, state => {
    correct_north(edit state, 22.00, (_, _) => {})
    var stock = Stock.empty()
    _ = stock.deliver(usual_terms, 100.0, 11.00)
    state.bins.put("south", Bin { stock })
  })

  expect broken.contains("only with an entry")
}
