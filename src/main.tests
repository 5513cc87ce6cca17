// How a scene starts the real server, on a simulated network, disk and clock, and the scenes of its
// settings. The other scenes are in src/scenes, by subject.
import server/scenarios { Reply, anonymous, set_disk_fault, start }
import ./scenes/client { add_bin, deliver, holdings, send_raw, send_truck, the_truck }

with scenarios

pub fn with_server(scenario: fn()) { with_settings([], scenario) }

pub fn with_settings(settings: [Str], scenario: fn()) {
  scenarios.run(main, settings: settings, scenario)
}

pub fn with_saved(folder: [(Str, [u8])], scenario: fn()) {
  paths = folder.map(((name, _)) => "data/{name}")
  files = List.filled_by(paths.size, at => (paths[at][..], folder[at].1))
  scenarios.run(main, files: files, scenario)
}

// The server takes each client's address from a header, as it would from a proxy.
pub fn with_computers(scenario: fn()) { with_settings(["STET_BEHIND_PROXY=http"], scenario) }

// A scene starts with an empty data/, so this looks for a folder by another name.
fn has_data_folder() -> Bool {
  scenarios.main_host().edit_disk(disk => disk.folders.has("ledger"))
}

test "a misspelled time zone stops the server before it makes a data folder" {
  scenarios.run(main, autostart: false, () => {
    ended = scenarios.run_command("DATA=ledger TIME_ZONE=America/Chicgo")
    expect ended.exit_code == 2 and ended.stderr.contains("TIME_ZONE")
    expect not has_data_folder()

    start(["DATA=ledger", "TIME_ZONE=America/Chicago"])
    expect has_data_folder()
  })
}

test "the server says that it's up even while nothing can be saved" {
  with_server(() => {
    _ = add_bin("north")
    set_disk_fault(:full)
    expect deliver("north", "1000", "20").status() == 507
    expect anonymous().get("/healthz").status() == 200
  })
}

fn get_bins_at(host: Str) -> Reply { send_raw("GET /bins", "host: {host}") }

// What a browser sends for a page that takes the server for its own site.
fn from_page_at(host: Str) -> Text {
  "host: {host}\r\norigin: http://{host}\r\nsec-fetch-site: same-origin"
}

test "without HOSTS, another site's name reads no bins and books no truck" {
  with_server(() => {
    _ = add_bin("north")
    expect get_bins_at("evil.example").status() == 421
    expect send_raw("POST /bins/north/deliveries", from_page_at("evil.example"), the_truck).status()
      == 421
    expect holdings("north") == "0.0 0.0 null"
    for host in ["192.168.1.5:8080", "scalehouse:8080", "localhost"] {
      expect get_bins_at(host).status() == 200
    }
  })
}

test "HOSTS adds its own names, and no others" {
  with_settings(["HOSTS=scale.example"], () => {
    expect get_bins_at("scale.example").status() == 200
    expect get_bins_at("evil.example").status() == 421
  })
}

test "a final dot doesn't count, digits and dots are an address, and HOSTS=* lists every name" {
  with_server(() => {
    for host in ["scalehouse.", "1.2.3"] { expect get_bins_at(host).status() == 200 }
    expect get_bins_at("evil.example.").status() == 421
    start(["HOSTS=*"])
    expect get_bins_at("evil.example").status() == 200
  })
}

const routes: List<(Text, Text)> = [
  ("GET /", ""),
  ("GET /screen.js", ""),
  ("GET /healthz", ""),
  ("GET /live", ""),
  ("GET /bins", ""),
  ("GET /bins/north", ""),
  ("GET /bins/north/ledgers/2027-03", ""),
  ("GET /ledgers/2027-03", ""),
  ("GET /loads/1", ""),
  ("GET /terms", ""),
  ("GET /nowhere", ""),
  ("OPTIONS /bins", ""),
  ("POST /bins", `{"name":"south"}`),
  ("DELETE /bins/pile", ""),
  ("POST /bins/north/deliveries", the_truck),
  ("POST /bins/north/withdrawals", `{"wet_bushels":100}`),
  ("POST /loads/1/corrections", `{"wet_bushels":1,"moisture":1,"reason":"why"}`),
  ("POST /loads/1/void", `{"reason":"why"}`),
  ("PUT /terms", `{"standard_moisture":1,"shrink_factor":1}`),
]

// Some of these begin or end like a name that's the server's.
const other_names: List<Text> = [
  "evil.example", "evil.example:8090", "EVIL.example.", "dead.beef", "localhost.evil.example",
  "evil.localhost", "192.168.1.5.evil.example", "evil.scale.example", "scale.example.evil.example",
]

test "however the server is started, no route answers to a name that isn't its own" {
  listens = each("HOST=127.0.0.1", "HOST=0.0.0.0", "STET_BEHIND_PROXY=http")
  hosts: List<Str> = each([], ["HOSTS="], ["HOSTS=scale.example"])
  with_settings(hosts + [listens], () => {
    _ = add_bin("pile")
    _ = add_bin("north")
    _ = send_truck("4711")
    shown = [anonymous().get("/ledgers/2027-03").body, anonymous().get("/terms").body]
    for host in other_names {
      for (route, body) in routes {
        reply = send_raw(route, from_page_at(host), body)
        expect reply.status() == 421 and not reply.contains("north")
      }

      repeat = "host: {host}\r\nidempotency-key: 4711"
      expect send_raw("POST /bins/north/deliveries", repeat, the_truck).status() == 421
    }

    expect [anonymous().get("/ledgers/2027-03").body, anonymous().get("/terms").body] == shown
    for at, host in ["192.168.1.5:8080", "[fd00::5]:8080", "scalehouse:8080", "localhost"] {
      ticket = send_raw("POST /bins/north/deliveries", from_page_at(host), the_truck)
      expect get_bins_at(host).status() == 200 and ticket.int_at("entry") == 2 + at
    }
  })
}

test "a form on a page at another name can't write, even if that name is a local one" {
  settings: List<Str> = each([], ["HOSTS=scale.example"])
  with_settings(settings, () => {
    _ = add_bin("north")
    for origin in ["evil.example", "localhost:3000", "127.0.0.1:3000", "192.168.1.9"] {
      headers = "host: scalehouse:8080\r\norigin: http://{origin}"
      expect send_raw("POST /bins/north/deliveries", headers, the_truck, "text/plain").status()
        == 403
    }

    expect holdings("north") == "0.0 0.0 null"
  })
}
