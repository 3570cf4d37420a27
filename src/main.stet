// A service that holds commands for devices that are seldom connected, and shortens each backlog
// when its device checks in. NOTES.md lists the rules that must always hold.

import cores
import settings
import system
import server/config
import server/http
import server/saved_state
import ./access
import ./catalog
import ./check_in
import ./commands
import ./devices
import ./staff
import ./state { database }

fn add_routes(edit router: http.Router<Text>) {
  catalog.add_routes(edit router)
  check_in.add_routes(edit router)
  commands.add_routes(edit router)
  devices.add_routes(edit router)
  staff.add_routes(edit router)
  router.health("/healthz", () => true)
}

pub fn main() {
  system.private_file_modes()  // so that this machine's other users can't read what it saves
  host = settings.host("HOST") else "127.0.0.1"
  port = settings.port("PORT") else 8080
  administrators = config.tokens_from_env("ADMIN_TOKENS")
  http_config = http.Config { max_body: 65_536 }

  // Check the settings first, since opening the data may upgrade it, and that can't be undone.
  http_config.validate(host)
  with saved_state.Store = database.open() {
    cores.each(config.core_count(port), _ => {
      http.serve(
        host,
        port,
        http_config,
        request => access.sign_in(administrators, request),
        http.coded_errors,
        add_routes,
        store: database.upkeep(),
      )
    })
  }
}
