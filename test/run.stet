// Runs the built server at its largest sizes, with real sockets and files: every bin that it
// allows, the biggest load, a busy month from several scales at once, a correction that's 20,000
// loads back, and a removal. Then it kills the server, sends the scales' loads again under their
// keys, and checks that the ledger it reads back adds up to what each bin shows.
import csv
import exec
import json { Json }
import settings
import tasks
import time
import web

type Bushels = Decimal(1)
type Percent = Decimal(2)

data NewBin is Json { name: Text }
data Delivery is Json { wet_bushels: Bushels, moisture: Int }
data Withdrawal is Json { wet_bushels: Bushels }
data Correction is Json { wet_bushels: Bushels, moisture: Int, reason: Text }
data Ticket is Json { entry: Int, at: Moment }
data Bin is Json { name: Text, wet_bushels: Bushels, dry_bushels: Bushels, moisture: Percent? }

data Receipt is Json {
  wet_bushels: Bushels,
  shrink_bushels: Bushels,
  adjustment: Bushels,
  dry_bushels: Bushels,
  bin: Bin,
}

data Bins is Json { bins: List<Bin> }

data Line is csv.Csv {
  bin: Text,
  kind: Text,
  moisture: Percent?,
  wet_bushels: Bushels?,
  dry_bushels: Bushels?,
  bin_wet_bushels: Bushels,
  bin_dry_bushels: Bushels,
  bin_moisture: Percent?,
}

const max_bins = 1_000
const scales = 16
const trucks_per_scale = 500
const later_loads = 20_000

// Starts the server, and waits until it says that it's ready.
fn start() -> exec.Child {
  program = settings.program("PROGRAM") else panic("PROGRAM isn't set")
  options = exec.Start { output: :pipe, error: :inherit, overrides: exec.any_environment() }
  :started(server) = exec.start(program, options) else panic("the server didn't start")
  if Exec.stream(server, :output)?.next() is none { panic("the server didn't start") }
  server
}

fn add_bin(api: web.Client, name: Str) {
  _ = api.post_json<Bin>("/bins", json.encode(NewBin { name }))
}

// Returns the status.
fn remove_bin(api: web.Client, name: Str) -> Int? {
  api.send("/bins/{name}", web.Request { method: "DELETE" }).status()
}

fn deliver(api: web.Client, bin: Str, wet_bushels: Bushels, moisture: Int) -> Ticket {
  api.post_json<Ticket>("/bins/{bin}/deliveries", json.encode(Delivery { wet_bushels, moisture }))
}

fn withdraw(api: web.Client, bin: Str, wet_bushels: Bushels) {
  _ = api.post_json<Ticket>("/bins/{bin}/withdrawals", json.encode(Withdrawal { wet_bushels }))
}

fn post_under(api: web.Client, key: Str, path: Url, body: Text) -> List<u8> {
  request = web.Request { method: "POST", headers: [("idempotency-key", key)], body: :json(body) }
  api.request(path, request).body
}

// Sends each load under a key of its own, and returns the tickets.
fn run_scale(api: web.Client, scale: Int) -> List<List<u8>> {
  var tickets = List<List<u8>>()
  for truck in 0..trucks_per_scale {
    delivery = json.encode(Delivery { wet_bushels: 950.5, moisture: 13 + truck % 12 })
    tickets.push(post_under(api, "{scale}-in-{truck}", "/bins/bin-0/deliveries", delivery))
    withdrawal = json.encode(Withdrawal { wet_bushels: 600.3 })
    tickets.push(post_under(api, "{scale}-out-{truck}", "/bins/bin-0/withdrawals", withdrawal))
  }

  tickets
}

fn correct_an_old_load(api: web.Client) {
  mistyped = deliver(api, "bin-3", 1000, 16)
  for _ in 0..later_loads / 2 {
    _ = deliver(api, "bin-3", 500, 16)
    withdraw(api, "bin-3", 500)
  }

  right = Correction { wet_bushels: 1100, moisture: 16, reason: "mistyped" }
  asked = Clock.monotonic()
  receipt = api.post_json<Receipt>("/loads/{mistyped.entry}/corrections", json.encode(right))
  if Clock.monotonic() - asked > 2s { panic("a correction took over two seconds") }
  bin = Bin { name: "bin-3", wet_bushels: 1100, dry_bushels: 1084.6, moisture: 16.00 }
  if receipt
      != Receipt { wet_bushels: 100, shrink_bushels: 1.4, adjustment: 0, dry_bushels: 98.6, bin } {
    panic("a correction has the wrong figures")
  }
}

fn month_of(ticket: Ticket) -> time.YearMonth {
  date = time.date(ticket.at)
  time.YearMonth { year: date.year, month: date.month }
}

// Takes a bin on to the next line of its ledger.
fn follow(edit bin: Bin, line: Line) {
  bin.wet_bushels += line.wet_bushels else 0
  bin.dry_bushels += line.dry_bushels else 0
  if line.bin_wet_bushels != bin.wet_bushels or line.bin_dry_bushels != bin.dry_bushels {
    panic("a balance isn't the sum of the entries above it")
  }

  if line.kind == "withdrawal" and line.moisture != bin.moisture {
    panic("a withdrawal isn't at the blend above it")
  }

  if line.kind != "delivery" and line.bin_moisture != bin.moisture {
    panic("a blend moved without a delivery")  // No bin is emptied here.
  }

  bin.moisture = line.bin_moisture
}

fn check_ledgers(api: web.Client, months: [time.YearMonth], entries: Int) {
  var followed = Map<Text, Bin>(), found = 0
  for month in months {
    sheet = api.get("/ledgers/{month}").body.utf8() else panic("the ledger isn't text")
    for line in csv.decode<Line>(sheet, ',') {
      empty = Bin { name: line.bin, wet_bushels: 0, dry_bushels: 0, moisture: none }
      edit bin = followed.get_or_insert(line.bin, empty)
      follow(edit bin, line)
      if line.dry_bushels is not none { found += 1 }
    }
  }

  if found != entries { panic("an entry is lost or repeated") }
  bins = api.get_json<Bins>("/bins").bins
  if bins.size != max_bins { panic("a bin is lost") }
  if bins.any(bin => followed.get(bin.name) != some(bin)) {
    panic("a bin doesn't match its ledger")
  }
}

fn main() {
  url = settings.url("URL") else panic("URL isn't set")
  api = web.Client { site: web.site(url) }
  var server = start()
  for number in 0..max_bins { add_bin(api, "bin-{number}") }
  extra = web.Request { method: "POST", body: :json(json.encode(NewBin { name: "extra" })) }
  if api.send("/bins", extra).status() != some(409) { panic("there's no limit on bins") }

  first = deliver(api, "bin-1", 100_000_000, 86)
  tickets = tasks.map_index(scales, scale => run_scale(api, scale))
  correct_an_old_load(api)
  last = deliver(api, "bin-2", 0.1, 0)
  if remove_bin(api, "bin-0") != some(409) { panic("a bin with grain was removed") }
  if remove_bin(api, "bin-4") != some(204) { panic("an unused bin wasn't removed") }
  add_bin(api, "extra")

  _ = exec.stop(server, :kill, 0s)
  server = start()
  if tasks.map_index(scales, scale => run_scale(api, scale)) != tickets {
    panic("a repeat didn't get its first ticket")
  }

  entries = 4 + 2 * scales * trucks_per_scale + later_loads
  check_ledgers(api, month_of(first).through(month_of(last)), entries)
  if exec.stop(server, :term, 10s) is not :exited(0) { panic("the server didn't stop cleanly") }
}
