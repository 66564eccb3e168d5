// A service that learns templates from log lines, and reports which kinds of message are new,
// surging or missing. NOTES.md lists the rules that must always hold.

import cores
import settings
import system
import server/config
import server/http
import server/saved_state
import server/saved_state_disk
import ./access
import ./comparison_route
import ./line_routes
import ./state { database }
import ./template_routes
import ./value_comparison

fn add_routes(edit router: http.Router<Text>) {
  line_routes.add_routes(edit router)
  template_routes.add_routes(edit router)
  comparison_route.add_routes(edit router)
  value_comparison.add_routes(edit router)
  router.health("/healthz", () => true)
}

fn main() {
  system.private_file_modes()  // Logs hold personal data, which other users mustn't read.
  host = settings.host("HOST") else "127.0.0.1"
  port = settings.port("PORT") else 8080
  tokens = access.tokens_from_settings()
  http_config = http.Config { max_body: 65_536, logged_params: ["id"] }

  // A shipper uses a key for each batch, and the default would allow it only about one a second.
  store_options = saved_state.Options { max_idempotency_keys_per_caller: 10_000_000 }

  // Check the settings first, since opening the data may upgrade it, and that can't be undone.
  http_config.validate(host)
  with saved_state.Store = saved_state_disk.open(database, store_options) {
    cores.each(config.core_count(port), _ => {
      http.serve(
        host,
        port,
        http_config,
        request => access.sign_in(tokens, request),
        http.coded_errors,
        add_routes,
        store: database.upkeep(),
      )
    })
  }
}
