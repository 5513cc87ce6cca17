// A grain elevator's ledger of what goes into and comes out of its bins. NOTES.md lists the rules
// that must always hold. Nobody signs in, so anyone who can reach the server can change its data.

import cores
import settings
import system
import tzdata
import zone { Zone }
import server/auth
import server/config
import server/http
import server/saved_state
import ./bins
import ./corrections
import ./ledgers
import ./loads
import ./screen
import ./state { database }
import ./terms

fn add_routes(edit router: http.Router<()>) {
  bins.add_routes(edit router)
  loads.add_routes(edit router)
  corrections.add_routes(edit router)
  terms.add_routes(edit router)
  ledgers.add_routes(edit router)
  screen.add_routes(edit router)
  router.health("/healthz", () => true)
}

// The library can answer to any name while its list of hosts is empty, so this keeps the list from
// being empty when HOSTS isn't set. It has to be a host that allows nothing more:
// - It's an IP address, and the server answers to all of those anyway.
// - A web page at a listed host may write to the server, which rules out localhost. This is the
//   loopback network's broadcast address, and no page can be served from there.
const placeholder_host = "127.255.255.255"

// HOSTS lists the domain names that the server answers to, DATA is the folder for its data, and
// TIME_ZONE says when the elevator's months begin.
fn main() {
  system.private_file_modes()  // so that this machine's other users can't read what it saves
  host = settings.host("HOST") else "127.0.0.1"
  port = settings.port("PORT") else 8080
  named_zone =
    settings.parsed("TIME_ZONE", name => tzdata.load(name), "a time zone, such as America/Chicago")

  http_config = http.Config { max_body: 65_536, hosts: [placeholder_host] }

  // The library's idempotency keys are for one address and one day, so writes.stet keeps its own.
  store_options = saved_state.Options { idempotency_key_ttl: 0s }

  // Check the settings first, since opening the data may upgrade it, and that can't be undone.
  http_config.validate(host)
  with saved_state.Store = database.open(store_options),
      settings.Given = settings.give(named_zone else Zone.new_utc()) {
    cores.each(config.core_count(port), _ => {
      http.serve(
        host,
        port,
        http_config,
        auth.no_sign_in,
        http.coded_errors,
        add_routes,
        store: database.upkeep(),
      )
    })
  }
}
