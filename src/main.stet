// A licensing service. NOTES.md lists what must always hold, and README.md says what checks it.
import cores
import keys { Keys }
import settings
import system
import server/config
import server/http
import server/saved_state
import ./access
import ./arrivals
import ./customer
import ./developer
import ./holds { Holds }
import ./idle
import ./licenses { License }
import ./machines { Fleet }
import ./privacy
import ./purchases { Ledger }
import ./releases { Release }
import ./signing { Signer }
import ./state { database }
import ./storage

// The store's rules can't tell which route made a change, so these say which may take something
// away.
claim never uses Ledger.refund except [developer.refund]
claim never uses Fleet.release except [customer.release]
claim never uses Fleet.make_way except [idle.take_seat_or_replace]
claim never uses idle.take_seat_or_replace except [customer.check_in]
claim never uses Holds.end except [developer.end_hold]
claim never uses License.replace_key except [developer.replace_key]
claim never uses License.new except [developer.sell]

// So that no route can publish a version without asking whether it's a jump.
claim never uses Release.new except [releases.publish]

// So that every pass goes through the check-in's claims.
claim never uses Signer.sign except [customer.check_in]
claim never uses Keys.sign_with except [Signer.sign, signing.from_settings]

fn add_routes(edit router: http.Router<Text>) {
  claim before http.Router.adds(_, route, _) {
    route.entry is :credential | :staff or route.text == "GET /healthz"
  }

  customer.add_routes(edit router)
  developer.add_routes(edit router)
  router.health("/healthz", storage.is_healthy)
}

// This is `pub` for the tests in scenes/.
pub fn main() {
  system.private_file_modes()  // so that this machine's other users can't read what it saves
  host = settings.host("HOST") else "127.0.0.1"
  port = settings.port("PORT") else 8080
  developer_token = access.developer_token()
  signer = signing.from_settings()
  idle_limit = idle.from_settings()
  calls_per_second = settings.int("CALLS_PER_SECOND", min: 1) else 20
  http_config = http.Config {
    max_body: 65_536,
    staff_role: access.developer_role,
    calls_per_tenant: 100,  // so that one leaked key can't crowd out the other customers
  }

  // Check the settings first, since opening the data may upgrade it, and that can't be undone.
  http_config.validate(host)
  with saved_state.Store = database.open(),
      storage.Watch = storage.Alarm(),
      settings.Given = settings.give(signer),
      settings.Given = settings.give(idle_limit) {
    cores.each(config.core_count(port), _ => {
      http.serve(
        host,
        port,
        http_config,
        request => access.sign_in(request, developer_token),
        http.coded_errors,
        add_routes,
        store: database.upkeep(),
        order: arrivals.Reception { calls_per_second },
      )
    })
  }
}
