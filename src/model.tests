// A slow, plain elevator for the scenes to compare the server with. It's written from SPEC.md,
// NOTES.md and README.md, and imports none of the server's code, so that a slip can't be in both.
//
// It keeps a list of the loads as they stand, and works out each figure from the start of that
// list, so a bin never knows that a load was corrected. Bushels are in tenths, moisture in
// hundredths and the factor in ten-thousandths.

pub type BinId = north | north2 | south  // One name starts another, as an index has to tell apart.

// The times that the clock is set to, in Chicago, where daylight saving starts on March 14.
pub table Time | utc: Str               | local: Str {
  long_ago     | "2001-01-15T18:00:00Z" | "2001-01-15 12:00:00"
  mid_march    | "2027-03-10T18:00:00Z" | "2027-03-10 12:00:00"
  end_of_march | "2027-04-01T04:58:00Z" | "2027-03-31 23:58:00"
  april_first  | "2027-04-01T05:00:00Z" | "2027-04-01 00:00:00"
  mid_april    | "2027-04-15T17:00:00Z" | "2027-04-15 12:00:00"
  mid_june     | "2027-06-15T17:00:00Z" | "2027-06-15 12:00:00"
  far_ahead    | "2099-01-15T18:00:00Z" | "2099-01-15 12:00:00"
}

fn Time.month(self) -> Text { @local.first_bytes(7) }

// Every month that has one of those times, and a few that don't, each with its last day.
pub const months: List<(Text, Int)> = [
  ("2001-01", 31),
  ("2027-02", 28),
  ("2027-03", 31),
  ("2027-04", 30),
  ("2027-05", 31),
  ("2027-06", 30),
  ("2027-07", 31),
  ("2099-01", 31),
]

// Writes a count of units with this many decimal places.
pub fn fixed(units: Int, places: Int) -> Text {
  one = Int(10).pow(places)
  "{if units < 0 { "-" } else { "" }}{units.abs() / one}.{(units.abs() % one).zero_pad(places)}"
}

fn rounded(top: Int, bottom: Int) -> Int { (2 * top + bottom) / (2 * bottom) }

fn percent_or(moisture: Int?, blank: Str) -> Text { moisture.map(it => fixed(it, 2)) else blank }

// `sign` is 1 for a delivery and -1 for a withdrawal.
data Line {
  entry: Int,
  bin: BinId,
  sign: Int,
  wet: Int,
  moisture: Int,
  standard: Int,
  factor: Int,
  shrink: Int = 0,
  dry: Int = 0,
}

fn Line.kind(self) -> Str {
  if @sign == 1 { "delivery" } else { "withdrawal" }
}

// Its wet bushels, shrink, adjustment and dry bushels.
fn Line.bushels(self) -> List<Int> { [@wet, @shrink, @dry - (@wet - @shrink), @dry] }

fn Line.figures(self) -> Text {
  "{fixed(@wet, 1)} {fixed(@moisture, 2)} {@bushels()[1..].map(it => fixed(it, 1)).join(" ")}"
}

// `readings` has the moisture of each delivery since the bin was last empty.
pub data Held { wet: Int = 0, dry: Int = 0, moisture: Int? = none, readings: List<Int> = [] }

fn held_after(lines: [Line], bin: BinId) -> Held {
  var held = Held {}, water = 0, weight = 1
  for line in lines.filter(line => line.bin == bin) {
    if line.sign == 1 {
      water = rounded(water * held.wet, weight) + line.wet * line.moisture
      weight = held.wet + line.wet
      held.readings.push(line.moisture)
    }

    held.wet += line.sign * line.wet
    held.dry += line.sign * line.dry
    held.moisture = if held.wet == 0 { none } else { rounded(water, weight) }
    if held.wet == 0 { held.readings.clear() }
  }

  held
}

data Refused { why: Text }

// Fills in the rest of a load's figures, given the loads that came before it.
fn worked_out(earlier: [Line], take asked: Line) -> Line {
  var line = asked
  held = held_after(earlier, line.bin)
  if line.sign == -1 {
    if line.wet > held.wet { fail Refused { why: "409 not_enough_grain" } }
    line.moisture = held.moisture else panic("a bin with grain has a moisture")
  }

  lost_in_100_million = max(line.moisture - line.standard, 0) * line.factor
  if lost_in_100_million > 100_000_000 { fail Refused { why: "422 too_wet" } }
  line.shrink = rounded(line.wet * lost_in_100_million, 100_000_000)
  line.dry = line.wet - line.shrink
  if line.sign == -1 {
    while held.dry - line.dry < 0 { line.dry -= 1 }
    while held.dry - line.dry > held.wet - line.wet { line.dry += 1 }
  }

  line
}

// What a bin's loads add up to in one of a sheet's four columns of bushels.
fn total(lines: [Line], bin: BinId, column: Int) -> Int {
  lines.filter(line => line.bin == bin).sum(line => line.sign * line.bushels()[column])
}

// An entry's row in a sheet, and the cells of the balance in it.
data Row { bin: BinId, time: Time, cells: Text, balance: Text }

// The ranges that writes are generated in. The wettest loads are too wet for the steepest factors.
pub const largest_truck = 20_000

pub type Truckload = Int where 1 <= it <= largest_truck
pub type Reading = Int where 0 <= it <= 4_000
pub type Factor = Int where 0 <= it <= 50_000

// A request to any route that writes. A withdrawal may take a whole bin, and its correction has no
// moisture.
pub type Write =
  | deliver(bin: BinId, wet: Truckload, moisture: Reading)
  | withdraw(bin: BinId, wet: Int)
  | correct(entry: Int, wet: Truckload, moisture: Reading?, reason: Text)
  | void(entry: Int, reason: Text)
  | add_bin(BinId)
  | remove_bin(BinId)
  | set_terms(standard: Reading, factor: Factor)

// A write that was done under a key, what it was answered, and the last entry as of then.
data Done { key: Text, write: Write, answer: Text, entry: Int }

pub type Elevator {
  pub time: Time = :mid_march,
  standard: Int = 1500,
  factor: Int = 14_000,
  removed: List<BinId> = [],
  recorded: List<Line> = [],  // as first ticketed
  lines: List<Line> = [],     // as they stand, without those that are voided
  rows: List<Row> = [],
  done: List<Done> = [],
}

pub fn Elevator.new() -> Elevator { Elevator {} }
pub fn Elevator.held(self, bin: BinId) -> Held { held_after(@lines, bin) }
pub fn Elevator.entries(self) -> Int { @rows.size }

pub fn Elevator.bins(self) -> List<BinId> { BinId.all.filter(bin => not @removed.has(bin)) }

// This and `remove` return the status, and then the body or the refusal's code.
fn Elevator.add(edit self, bin: BinId) -> Text {
  if not @removed.has(bin) { return "409 name_taken" }
  @removed.retain(other => other != bin)
  "201 {@view(bin)}"
}

fn Elevator.remove(edit self, bin: BinId) -> Text {
  if @removed.has(bin) { return "404 not_found" }
  if @held(bin).wet > 0 { return "409 not_empty" }
  if @rows.any(row => row.bin == bin) { return "409 has_entries" }
  @removed.push(bin)
  "204 "
}

// Returns the status, and then the ticket's figures or the refusal's code.
fn Elevator.book(edit self, bin: BinId, sign: Int, wet: Int, moisture: Int) -> Text {
  if @removed.has(bin) { return "404 not_found" }
  entry = @rows.size + 1
  asked = Line { entry, bin, sign, wet, moisture, standard: @standard, factor: @factor }
  line = worked_out(@lines, asked) catch refused { return refused.why }
  @recorded.push(line)
  @lines.push(line)
  percents = "{fixed(line.moisture, 2)},{fixed(line.standard, 2)},{fixed(line.factor, 4)}"
  @add_row(bin, line.kind(), percents, line.bushels().map(it => sign * it), ",")
  "201 {entry} \"{line.kind()}\" {line.figures()} {@view(bin)}"
}

fn Elevator.add_row(edit self, bin: BinId, kind: Str, percents: Str, bushels: [Int], remarks: Str) {
  held = @held(bin)
  balance = "{fixed(held.wet, 1)},{fixed(held.dry, 1)},{percent_or(held.moisture, "")}"
  labels = "{bin.name},{kind},{@time.local},{@rows.size + 1}"
  cells = "{labels},{percents},{bushels.map(it => fixed(it, 1)).join(",")},{balance},{remarks}"
  @rows.push(Row { bin, time: @time, cells, balance })
}

pub fn Elevator.is_withdrawal(self, entry: Int) -> Bool {
  @recorded.any(line => line.entry == entry and line.sign == -1)
}

// Gives a load these wet bushels and this moisture, which a withdrawal ignores, or voids it if
// there are none. Returns the status, and then the changes, or the refusal's code and its load.
fn Elevator.correct(edit self, entry: Int, right: (Int, Int)?, reason: Str) -> Text {
  first = copy @recorded.first_where(line => line.entry == entry) else return "404 not_found"
  is_unchanged = match (right, @lines.first_where(line => line.entry == entry)) {
    (some((wet, moisture)), some(now)) =>
      now.wet == wet and (now.sign == -1 or now.moisture == moisture)
    (none, none) => true
    else => false
  }

  if is_unchanged { return "409 no_change" }
  var asked = @lines.filter(line => line.entry != entry), lines = List<Line>()
  if right is some((wet, moisture)) { asked.push(Line { ..first, wet, moisture }) }
  for line in asked.sorted_by(line => line.entry) {
    next = worked_out(lines, line) catch refused { return "{refused.why} {line.entry}" }
    lines.push(next)
  }

  bin = first.bin
  changes = List.filled_by(4, column => total(lines, bin, column) - total(@lines, bin, column))
  @lines = lines
  kind = if right is none { "void" } else { "correction" }
  new_moisture = if first.sign == 1 { right.map(figures => figures.1) } else { none }
  @add_row(bin, kind, "{percent_or(new_moisture, "")},,", changes, "{entry},{reason}")
  "201 {@rows.size} \"{kind}\" {entry} {changes.map(it => fixed(it, 1)).join(" ")} {@view(bin)}"
}

fn Elevator.carry_out(edit self, write: Write) -> Text {
  match write {
    :deliver(bin, wet, moisture) => @book(bin, 1, wet, moisture)
    :withdraw(bin, wet) => @book(bin, -1, wet, 0)
    :correct(entry, wet, moisture, reason) => {
      is_load = @recorded.any(line => line.entry == entry)
      if is_load and @is_withdrawal(entry) != (moisture is none) { return "400 bad_request" }
      @correct(entry, (wet, moisture else 0), reason)
    }
    :void(entry, reason) => @correct(entry, none, reason)
    :add_bin(bin) => @add(bin)
    :remove_bin(bin) => @remove(bin)
    :set_terms(standard, factor) => {
      @standard = standard
      @factor = factor
      "200 \{\"standard_moisture\":{fixed(standard, 2)},\"shrink_factor\":{fixed(factor, 4)}}"
    }
  }
}

// Neither the time nor the sender has any say. A repeat's answer has "again" before it.
pub fn Elevator.send(edit self, sent_key: Text?, write: Write) -> Text {
  key = sent_key else return @carry_out(write)
  if @done.first_where(done => done.key == key) is some(first) {
    if first.write != write { return "409 key_reused" }
    is_load = write is :deliver(_, _, _) | :withdraw(_, _)
    stands = @lines.any(line => line.entry == first.entry)
    return if is_load and not stands { "409 voided {first.entry}" } else { "again {first.answer}" }
  }

  answer = @carry_out(write)
  if answer.starts_with("2") { @done.push(Done { key, write, answer, entry: @rows.size }) }
  answer
}

// A load's kind and bin, and its figures as recorded and as they are now.
pub fn Elevator.load(self, entry: Int) -> Text {
  first = @recorded.first_where(line => line.entry == entry) else return "404 not_found"
  now = @lines.first_where(line => line.entry == entry).map(line => line.figures()) else "null"
  "{first.kind()} {first.bin.name} {first.figures()} {now}"
}

// A bin as JSON.
pub fn Elevator.view(self, bin: BinId) -> Text {
  held = @held(bin)
  "\{\"name\":\"{bin.name}\",\"wet_bushels\":{fixed(held.wet, 1)},"
    + "\"dry_bushels\":{fixed(held.dry, 1)},\"moisture\":{percent_or(held.moisture, "null")},"
    + "\"lowest_moisture\":{percent_or(held.readings.min(), "null")},"
    + "\"highest_moisture\":{percent_or(held.readings.max(), "null")}}"
}

// The number of each of a bin's entries, with the cells for what the bin held just after it.
pub fn Elevator.history(self, bin: BinId) -> List<(Int, Text)> {
  var history = List<(Int, Text)>()
  for at, row in @rows {
    if row.bin == bin { history.push((at + 1, row.balance)) }
  }

  history
}

// How many entries count as early. It tries every count, and takes the lowest of those that put the
// fewest entries on the wrong side.
fn Elevator.count_early(self, is_early: fn(Row) -> Bool) -> Int {
  wrong = List.filled_by(@rows.size + 1, count => {
    @rows[..count].count(row => not is_early(row)) + @rows[count..].count(is_early)
  })

  wrong.find_min_by(it => it) else panic("there's always a count")
}

// A bin's rows in the sheet for a month.
pub fn Elevator.sheet(self, bin: BinId, month: Str, last_day: Int) -> List<Text> {
  if @removed.has(bin) { return [] }
  start = @count_early(row => row.time.month() < month)
  end = @count_early(row => row.time.month() <= month)
  opening = "{bin.name},opening,{month}-01 00:00:00,,,,,,,,,{@balance(bin, start)},,"
  closing = "{bin.name},closing,{month}-{last_day} 23:59:59,,,,,,,,,{@balance(bin, end)},,"
  [opening] + @rows[start..end].filter(row => row.bin == bin).map(row => row.cells) + [closing]
}

// The wet, dry and moisture cells for what a bin held after this many entries.
fn Elevator.balance(self, bin: BinId, count: Int) -> Text {
  @rows[..count].last_where(row => row.bin == bin)?.balance else "0.0,0.0,"
}
