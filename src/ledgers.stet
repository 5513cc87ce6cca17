// A month's ledger as a spreadsheet. Each bin has an opening row, its entries and a closing row.
import csv
import error
import time { YearMonth }
import zone { Zone }
import server/http { Anyone, Request, Response }
import server/sheets
import server/verbs { Verbs }
import ./balances { Balance }
import ./entry { Booking, Correction, Entry }
import ./months { Period, Run }
import ./shrink { Bushels, Moisture }
import ./state { database, Bin, State }
import ./stock { Change }

pub fn add_routes(edit router: http.Router<()>) {
  router.read("GET /ledgers/:month", download_all)
  router.read("GET /bins/:name/ledgers/:month", download_one)
}

fn download_all(_: Anyone, request: Request, month: YearMonth) -> Response {
  period = Period.of(month)
  database.read(request, state => {
    var sheet = new_sheet()
    run = period.run_in(state)
    for row in state.bins.all() {
      write_bin(edit sheet, state, row.key(), row.value(), period, run)
    }

    download("ledger-{month}.csv", sheet)
  })
}

fn download_one(_: Anyone, request: Request, name: Str, month: YearMonth) -> Response {
  period = Period.of(month)
  database.read(request, state => {
    var sheet = new_sheet()
    bin = error.found(state.bins.get(name))
    write_bin(edit sheet, state, name, bin, period, period.run_in(state))
    download("ledger-{name}-{month}.csv", sheet)
  })
}

fn write_bin(edit sheet: Text, state: State, name: Str, bin: Bin, period: Period, run: Run) {
  var balance = Balance.before(state, name, bin, run.first)
  write_balance(edit sheet, name, "opening", period.zone, period.start, balance)

  for row in state.entries.all_with_key(it => it.bin, name).from(run.first).before(run.end) {
    entry = row.value()
    balance.add(entry)
    write_entry(edit sheet, row.key(), entry, period.zone, balance)
  }

  write_balance(edit sheet, name, "closing", period.zone, period.end - 1s, balance)
}

const label_columns: List<Text> = ["bin", "kind", "time"]

const load_columns: List<Text> = [
  "entry", "moisture", "standard_moisture", "shrink_factor",
  "wet_bushels", "shrink_bushels", "adjustment", "dry_bushels",
]

const balance_columns: List<Text> = ["bin_wet_bushels", "bin_dry_bushels", "bin_moisture"]
const correction_columns: List<Text> = ["corrects", "reason"]

const all_columns = label_columns + load_columns + balance_columns + correction_columns

// People type these two, so a spreadsheet has to be kept from running or converting them.
const formats = all_columns.map(name => {
  if name is "bin" | "reason" { csv.ColumnFormat.words } else { csv.ColumnFormat.general }
})

fn new_sheet() -> Text {
  var sheet = Text("\u{feff}")  // Without this, Excel misreads letters outside ASCII.
  write_row(edit sheet, all_columns)
  sheet
}

// These are the headers of `sheets.download`, which can only send what a csv.Writer holds.
fn download(name: Str, take sheet: Text) -> Response {
  http.bytes(200, sheets.content_type, sheet.into_bytes())
    .as_attachment(name)
    .header("content-security-policy", "sandbox; default-src 'none'")
    .header("referrer-policy", "no-referrer")
    .header("cache-control", "private, no-store")
}

// The library misses a sign that's behind a character which a spreadsheet might drop. It would
// double a ' that we passed it, so a reason gets ours once the library has written its row.
fn write_row(edit sheet: Text, cells: [Text]) {
  var writer = csv.Writer.for_people(',', formats)
  writer.write_row(cells)
  row = writer.take_text()
  reason_at = all_columns.size - 1
  if not leads_with_sign(cells[reason_at]) { return sheet.add(row) }

  rows = csv.rows(row, ',') catch _ { panic("the library reads what it wrote") }
  var written = copy rows[0]
  if written[reason_at].starts_with("'") { return sheet.add(row) }
  written[reason_at].insert(0, "'")
  csv.add_exact_row(edit sheet, written, ',')
}

// Whether a formula's sign comes before the first ASCII letter or digit.
fn leads_with_sign(reason: Str) -> Bool {
  for byte in reason.bytes {
    if byte is '=' | '+' | '-' | '@' { return true }
    if byte.is_letter() or byte.is_digit() { return false }
  }

  false
}

fn write_balance(
  edit sheet: Text,
  name: Str,
  kind: Str,
  local: Zone,
  at: Moment,
  balance: Balance,
) {
  labels = label_cells(name, kind, local, at)
  write_row(
    edit sheet,
    labels + blanks(load_columns) + balance_cells(balance) + blanks(correction_columns),
  )
}

fn blanks(columns: [Text]) -> List<Text> { columns.map(_ => Text("")) }

fn write_entry(edit sheet: Text, number: Int, entry: Entry, local: Zone, balance: Balance) {
  (kind, percents, remarks) = match entry.event {
    :load(booking) => (booking.kind.name, booking_percents(booking), blanks(correction_columns))
    :correction(correction) =>
      (correction.kind().name, correction_percents(correction), correction_cells(correction))
  }

  load_cells = ["{number}"] + percents + change_cells(entry.event.change())
  labels = label_cells(entry.bin, kind, local, entry.at)
  write_row(edit sheet, labels + load_cells + balance_cells(balance) + remarks)
}

fn booking_percents(booking: Booking) -> List<Text> {
  Booking { movement, terms, .. } = booking
  ["{movement.moisture}", "{terms.standard_moisture}", "{terms.shrink_factor}"]
}

// A correction has no terms of its own, and has a moisture only if it gives a delivery one.
fn correction_percents(correction: Correction) -> List<Text> {
  [if correction.weighing is some(:delivery(_, moisture)) { "{moisture}" } else { "" }, "", ""]
}

fn correction_cells(correction: Correction) -> List<Text> {
  ["{correction.corrects}", correction.reason]
}

// These are signed, so that each column can be summed.
fn change_cells(change: Change) -> List<Text> {
  ["{change.wet}", "{change.shrink}", "{change.adjustment()}", "{change.dry}"]
}

fn label_cells(name: Str, kind: Str, local: Zone, at: Moment) -> List<Text> {
  [name, kind, local.format("%Y-%m-%d %H:%M:%S", at)]
}

fn balance_cells(balance: Balance) -> List<Text> {
  ["{balance.wet}", "{balance.dry}", balance.moisture.map(moisture => "{moisture}") else ""]
}
