// Traces steel plates through cutting into parts, remnants and scrap. NOTES.md lists the rules that
// must always hold, and `State.rules` in state.stet leads to the checks of each.

import cores
import settings
import system
import server/auth
import server/config
import server/http
import server/members
import server/saved_state
import ./certificates
import ./cuts
import ./labels
import ./people
import ./plates
import ./search
import ./shipment_search
import ./shipments
import ./state { admin_role, database }
import ./tracing

fn add_routes(edit router: http.Router<Text>) {
  people.add_routes(edit router)
  plates.add_routes(edit router)
  cuts.add_routes(edit router)
  labels.add_routes(edit router)
  certificates.add_routes(edit router)
  tracing.add_routes(edit router)
  search.add_routes(edit router)
  shipments.add_routes(edit router)
  shipment_search.add_routes(edit router)
  router.health("/healthz", () => true)
}

fn sign_in(request: http.SignInRequest) -> auth.SignIn<Text> {
  members.identify_caller(request, database.members())
}

pub fn main() {
  system.private_file_modes()  // so that this machine's other users can't read what it saves
  host = settings.host("HOST") else "127.0.0.1"
  port = settings.port("PORT") else 8080
  http_config = http.Config { max_body: 65_536, staff_role: admin_role, logged_params: ["id"] }

  // Check the settings first, since opening the data may upgrade it, and that can't be undone.
  http_config.validate(host)
  with saved_state.Store = database.open() {
    people.add_admin()
    cores.each(config.core_count(port), _ => {
      http.serve(
        host,
        port,
        http_config,
        sign_in,
        http.coded_errors,
        add_routes,
        store: database.upkeep(),
      )
    })
  }
}
