// A slow, plain elevator for main.tests to compare the server with. It's written from SPEC.md,
// NOTES.md and README.md, and imports none of the server's code, so that a slip can't be in both.
//
// It keeps only a list of loads, and works out each figure from the start of that list. Bushels are
// in tenths, moisture in hundredths and the factor in ten-thousandths.

pub type BinId = north | north2 | south  // One name starts another, as an index has to tell apart.

// The times that the clock is set to, in Chicago, where daylight saving starts on March 14.
pub table Time | utc: Str               | local: Str {
  long_ago     | "2001-01-15T18:00:00Z" | "2001-01-15 12:00:00"
  mid_march    | "2027-03-10T18:00:00Z" | "2027-03-10 12:00:00"
  end_of_march | "2027-04-01T04:58:00Z" | "2027-03-31 23:58:00"
  april_first  | "2027-04-01T05:00:00Z" | "2027-04-01 00:00:00"
  mid_april    | "2027-04-15T17:00:00Z" | "2027-04-15 12:00:00"
  mid_june     | "2027-06-15T17:00:00Z" | "2027-06-15 12:00:00"
  far_ahead    | "2099-01-15T18:00:00Z" | "2099-01-15 12:00:00"
}

fn Time.month(self) -> Text { @local.first_bytes(7) }

// Every month that has one of those times, and a few that don't, each with its last day.
pub const months: List<(Text, Int)> = [
  ("2001-01", 31),
  ("2027-02", 28),
  ("2027-03", 31),
  ("2027-04", 30),
  ("2027-05", 31),
  ("2027-06", 30),
  ("2027-07", 31),
  ("2099-01", 31),
]

// Writes a count of units with this many decimal places.
pub fn fixed(units: Int, places: Int) -> Text {
  one = Int(10).pow(places)
  "{if units < 0 { "-" } else { "" }}{units.abs() / one}.{(units.abs() % one).zero_pad(places)}"
}

fn rounded(top: Int, bottom: Int) -> Int { (2 * top + bottom) / (2 * bottom) }

fn percent_or(moisture: Int?, blank: Str) -> Text { moisture.map(it => fixed(it, 2)) else blank }

// `sign` is 1 for a delivery and -1 for a withdrawal.
data Line {
  bin: BinId,
  time: Time,
  sign: Int,
  wet: Int,
  moisture: Int,
  standard: Int,
  factor: Int,
  shrink: Int,
  dry: Int,
}

fn Line.kind(self) -> Str {
  if @sign == 1 { "delivery" } else { "withdrawal" }
}

fn Line.adjustment(self) -> Int { @dry - (@wet - @shrink) }

// `readings` has the moisture of each delivery since the bin was last empty.
pub data Held { wet: Int = 0, dry: Int = 0, moisture: Int? = none, readings: List<Int> = [] }

fn held_after(lines: [Line], bin: BinId) -> Held {
  var held = Held {}, water = 0, weight = 1
  for line in lines.filter(line => line.bin == bin) {
    if line.sign == 1 {
      water = rounded(water * held.wet, weight) + line.wet * line.moisture
      weight = held.wet + line.wet
      held.readings.push(line.moisture)
    }

    held.wet += line.sign * line.wet
    held.dry += line.sign * line.dry
    held.moisture = if held.wet == 0 { none } else { rounded(water, weight) }
    if held.wet == 0 { held.readings.clear() }
  }

  held
}

pub type Elevator {
  pub time: Time = :mid_march,
  pub standard: Int = 1500,
  pub factor: Int = 14_000,
  lines: List<Line> = [],
}

pub fn Elevator.new() -> Elevator { Elevator {} }
pub fn Elevator.held(self, bin: BinId) -> Held { held_after(@lines, bin) }

// This and `withdraw` return the status, and then the ticket's figures or the refusal's code.
pub fn Elevator.deliver(edit self, bin: BinId, wet: Int, moisture: Int) -> Text {
  @book(@line(bin, 1, wet, moisture) else return "422 too_wet")
}

pub fn Elevator.withdraw(edit self, bin: BinId, wet: Int) -> Text {
  held = @held(bin)
  if wet > held.wet { return "409 not_enough_grain" }
  blend = held.moisture else panic("a bin with grain has a moisture")
  var line = @line(bin, -1, wet, blend) else return "422 too_wet"
  while held.dry - line.dry < 0 { line.dry -= 1 }
  while held.dry - line.dry > held.wet - wet { line.dry += 1 }
  @book(line)
}

fn Elevator.line(self, bin: BinId, sign: Int, wet: Int, moisture: Int) -> Line? {
  lost_in_100_million = max(moisture - @standard, 0) * @factor
  if lost_in_100_million > 100_000_000 { return none }
  shrink = rounded(wet * lost_in_100_million, 100_000_000)
  dry = wet - shrink
  Line { bin, time: @time, sign, wet, moisture, standard: @standard, factor: @factor, shrink, dry }
}

fn Elevator.book(edit self, line: Line) -> Text {
  @lines.push(line)
  bushels = [line.wet, line.shrink, line.adjustment(), line.dry].map(it => fixed(it, 1)).join(" ")
  "201 {@lines.size} \"{line.kind()}\" {fixed(line.moisture, 2)} {bushels} {@view(line.bin)}"
}

// A bin as JSON.
pub fn Elevator.view(self, bin: BinId) -> Text {
  held = @held(bin)
  "\{\"name\":\"{bin.name}\",\"wet_bushels\":{fixed(held.wet, 1)},"
    + "\"dry_bushels\":{fixed(held.dry, 1)},\"moisture\":{percent_or(held.moisture, "null")},"
    + "\"lowest_moisture\":{percent_or(held.readings.min(), "null")},"
    + "\"highest_moisture\":{percent_or(held.readings.max(), "null")}}"
}

// The number of each of a bin's entries, with the cells for what the bin held just after it.
pub fn Elevator.history(self, bin: BinId) -> List<(Int, Text)> {
  var history = List<(Int, Text)>()
  for at, line in @lines {
    if line.bin == bin { history.push((at + 1, @balance(bin, at + 1))) }
  }

  history
}

// How many lines count as early. It tries every count, and takes the lowest of those that put the
// fewest lines on the wrong side.
fn Elevator.count_early(self, is_early: fn(Line) -> Bool) -> Int {
  wrong = List.filled_by(@lines.size + 1, count => {
    @lines[..count].count(line => not is_early(line)) + @lines[count..].count(is_early)
  })

  wrong.find_min_by(it => it) else panic("there's always a count")
}

// A bin's rows in the sheet for a month.
pub fn Elevator.sheet(self, bin: BinId, month: Str, last_day: Int) -> List<Text> {
  start = @count_early(line => line.time.month() < month)
  end = @count_early(line => line.time.month() <= month)
  var rows: List<Text> = ["{bin.name},opening,{month}-01 00:00:00,,,,,,,,,{@balance(bin, start)},,"]
  for at in start..end {
    line = @lines[at]
    if line.bin != bin { continue }
    percents = "{fixed(line.moisture, 2)},{fixed(line.standard, 2)},{fixed(line.factor, 4)}"
    bushels = [line.wet, line.shrink, line.adjustment(), line.dry]
      .map(it => fixed(line.sign * it, 1))
      .join(",")

    labels = "{bin.name},{line.kind()},{line.time.local},{at + 1}"
    rows.push("{labels},{percents},{bushels},{@balance(bin, at + 1)},,")
  }

  rows + ["{bin.name},closing,{month}-{last_day} 23:59:59,,,,,,,,,{@balance(bin, end)},,"]
}

// The wet, dry and moisture cells for what a bin held after this many lines.
fn Elevator.balance(self, bin: BinId, count: Int) -> Text {
  held = held_after(@lines[..count], bin)
  "{fixed(held.wet, 1)},{fixed(held.dry, 1)},{percent_or(held.moisture, "")}"
}
