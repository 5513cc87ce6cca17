// A month's ledger as a spreadsheet. Each bin has an opening row, its entries and a closing row.
import csv
import error
import settings
import time { YearMonth }
import zone { Zone }
import server/http { Anyone, Request, Response }
import server/sheets
import server/verbs { Verbs }
import ./shrink { Bushels, Moisture }
import ./state { database, Bin, Entry, State }

pub fn add_routes(edit router: http.Router<()>) {
  router.read("GET /ledgers/:month", download_all)
  router.read("GET /bins/:name/ledgers/:month", download_one)
}

fn download_all(_: Anyone, request: Request, month: YearMonth) -> Response {
  period = Period.of(month)
  database.read(request, state => {
    var sheet = new_sheet()
    for row in state.bins.all() { write_bin(edit sheet, state, row.key(), row.value(), period) }
    sheets.download("ledger-{month}.csv", sheet)
  })
}

fn download_one(_: Anyone, request: Request, name: Str, month: YearMonth) -> Response {
  period = Period.of(month)
  database.read(request, state => {
    var sheet = new_sheet()
    write_bin(edit sheet, state, name, error.found(state.bins.get(name)), period)
    sheets.download("ledger-{name}-{month}.csv", sheet)
  })
}

// A month by the elevator's clocks. It includes `start`, and not `end`.
data Period { zone: Zone, start: Moment, end: Moment }

fn Period.of(month: YearMonth) -> Period {
  local = settings.Given<Zone>.get()
  next = error.found(month.plus_months(1))
  Period {
    zone: local,
    start: local.start_of_day(month.first_day()),
    end: local.start_of_day(next.first_day()),
  }
}

// What some of a bin's entries come to. The moisture is what the last one to be recorded left, and
// `last_entry` is its number, or 0 if there are none.
data Balance { wet: Bushels, dry: Bushels, moisture: Moisture? = none, last_entry: Int = 0 }

fn Balance.add(edit self, number: Int, entry: Entry) {
  @wet += entry.signed(entry.load.wet)
  @dry += entry.signed(entry.load.dry)

  // If the clock was set back, a later load may already be in an earlier month.
  if number > @last_entry {
    @moisture = entry.moisture_after
    @last_entry = number
  }
}

// This works back from what the bin holds now, so a recent month is quick however long the ledger
// is. It goes by each entry's time, so the months add up even if the clock was once set back.
fn balance_before(state: State, name: Str, bin: Bin, moment: Moment) -> Balance {
  var wet = Bushels(bin.stock.wet), dry = Bushels(bin.stock.dry)
  for row in state.entries.all_by(it => it.bin_and_time).under(name).from((name, moment)) {
    entry = row.value()
    wet -= entry.signed(entry.load.wet)
    dry -= entry.signed(entry.load.dry)
  }

  for row in state.entries.all_with_key(it => it.bin, name).reversed() {
    entry = row.value()
    if entry.at < moment {
      return Balance { wet, dry, moisture: entry.moisture_after, last_entry: row.key() }
    }
  }

  Balance { wet, dry }
}

fn write_bin(edit sheet: csv.Writer, state: State, name: Str, bin: Bin, period: Period) {
  var balance = balance_before(state, name, bin, period.start)
  write_balance(edit sheet, name, "opening", period.zone, period.start, balance)

  of_bin = state.entries.all_by(it => it.bin_and_time).under(name)
  for number in of_bin.from((name, period.start)).before((name, period.end)).keys().sorted() {
    entry = state.entries.get(number) else panic("an index lists only rows that exist")
    balance.add(number, entry)
    write_entry(edit sheet, number, entry, period.zone, balance)
  }

  write_balance(edit sheet, name, "closing", period.zone, period.end - 1s, balance)
}

const label_columns: List<Text> = ["bin", "kind", "time"]

const load_columns: List<Text> = [
  "entry", "moisture", "standard_moisture", "shrink_factor",
  "wet_bushels", "shrink_bushels", "adjustment", "dry_bushels",
]

const balance_columns: List<Text> = ["bin_wet_bushels", "bin_dry_bushels", "bin_moisture"]

fn new_sheet() -> csv.Writer {
  var sheet = csv.Writer.for_people(',', [:words])
  sheet.write_row(label_columns + load_columns + balance_columns)
  sheet
}

fn write_balance(
  edit sheet: csv.Writer,
  name: Str,
  kind: Str,
  local: Zone,
  at: Moment,
  balance: Balance,
) {
  blanks = load_columns.map(_ => Text(""))
  sheet.write_row(label_cells(name, kind, local, at) + blanks + balance_cells(balance))
}

// A withdrawal's bushels are negative, so that each column can be summed.
fn write_entry(edit sheet: csv.Writer, number: Int, entry: Entry, local: Zone, balance: Balance) {
  Entry { load, terms, .. } = entry
  load_cells: List<Text> = [
    "{number}",
    "{load.moisture}",
    "{terms.standard_moisture}",
    "{terms.shrink_factor}",
    "{entry.signed(load.wet)}",
    "{entry.signed(load.shrink)}",
    "{entry.signed(load.adjustment())}",
    "{entry.signed(load.dry)}",
  ]

  labels = label_cells(entry.bin, entry.kind.name, local, entry.at)
  sheet.write_row(labels + load_cells + balance_cells(balance))
}

fn label_cells(name: Str, kind: Str, local: Zone, at: Moment) -> List<Text> {
  [name, kind, local.format("%Y-%m-%d %H:%M:%S", at)]
}

fn balance_cells(balance: Balance) -> List<Text> {
  ["{balance.wet}", "{balance.dry}", balance.moisture.map(moisture => "{moisture}") else ""]
}
