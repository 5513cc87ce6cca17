// The routes that download a month's ledger as a spreadsheet.
import error
import time { YearMonth }
import server/http { Anyone, Request, Response }
import server/sheets
import server/verbs { Verbs }
import ./balances { Balance }
import ./months { Period, Run }
import ./sheet { Sheet }
import ./state { database, Bin, State }

pub fn add_routes(edit router: http.Router<()>) {
  router.read("GET /ledgers/:month", download_all)
  router.read("GET /bins/:name/ledgers/:month", download_one)
}

fn download_all(_: Anyone, request: Request, month: YearMonth) -> Response {
  period = Period.of(month)
  database.read(request, state => {
    var sheet = Sheet(period.zone)
    run = period.run_in(state)
    for row in state.bins.all() {
      add_bin_rows(edit sheet, state, row.key(), row.value(), period, run)
    }

    download("ledger-{month}.csv", sheet)
  })
}

fn download_one(_: Anyone, request: Request, name: Str, month: YearMonth) -> Response {
  period = Period.of(month)
  database.read(request, state => {
    var sheet = Sheet(period.zone)
    bin = error.found(state.bins.get(name))
    add_bin_rows(edit sheet, state, name, bin, period, period.run_in(state))
    download("ledger-{name}-{month}.csv", sheet)
  })
}

// A bin has an opening row, a row for each of its entries in the run, and a closing row.
fn add_bin_rows(edit sheet: Sheet, state: State, name: Str, bin: Bin, period: Period, run: Run) {
  var balance = Balance.before(state, name, bin, run.first)
  sheet.add_balance(name, "opening", period.start, balance)

  for row in state.entries.all_with_key(it => it.bin, name).from(run.first).before(run.end) {
    entry = row.value()
    balance.add(entry)
    sheet.add_entry(row.key(), entry, balance)
  }

  sheet.add_balance(name, "closing", period.end - 1s, balance)
}

// These are the headers of `sheets.download`, which can only send what a csv.Writer holds.
fn download(name: Str, take sheet: Sheet) -> Response {
  http.bytes(200, sheets.content_type, sheet.into_bytes())
    .as_attachment(name)
    .header("content-security-policy", "sandbox; default-src 'none'")
    .header("referrer-policy", "no-referrer")
    .header("cache-control", "private, no-store")
}
