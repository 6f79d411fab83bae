// Switches bus shelter lamps, and tells the crew what to repair. NOTES.md lists the rules that must
// always hold, and README.md says what checks each of them.
import cores
import settings
import system
import server/config
import server/http
import server/saved_state
import server/saved_state_disk
import ./access
import ./network
import ./routes
import ./state { database }

fn main() {
  system.private_file_modes()
  host = settings.host("HOST") else "127.0.0.1"
  port = settings.port("PORT") else 8080
  tokens = access.staff_tokens_from_env()
  configured = network.from_env()
  http_config = http.Config { max_body: 65_536, logged_params: ["id"] }

  // Check the settings first, since opening the data may upgrade it, and that can't be undone.
  http_config.validate(host)
  with saved_state.Store = saved_state_disk.open(database),
      settings.Given = settings.give(configured) {
    cores.each(config.core_count(port), _ => {
      http.serve(
        host,
        port,
        http_config,
        request => access.sign_in(tokens, request),
        http.coded_errors,
        routes.add_routes,
        store: database.upkeep(),
      )
    })
  }
}
