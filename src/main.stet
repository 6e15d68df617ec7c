// A drop box for a family's photographs, which fills a memorial booklet's frames with them.
// NOTES.md lists the rules that must always hold, and README.md says what enforces each.

import cores
import settings
import system
import server/auth
import server/config
import server/http
import server/members
import server/saved_state
import ./accounts
import ./album
import ./booklets
import ./guests
import ./organizing
import ./print_orders
import ./reports
import ./state { database }
import ./uploads

// `State.rules` lets a lock go only in a change that does nothing else. Only this route makes one.
claim never uses album.Album.unlock except [organizing.unlock]

// The print standard changes only with a layout that the organizer sends.
claim never uses album.Album.set_layout except [organizing.set_layout]

fn add_routes(edit router: http.Router<Text>) {
  accounts.add_routes(edit router)
  booklets.add_routes(edit router)
  guests.add_routes(edit router)
  uploads.add_routes(edit router)
  organizing.add_routes(edit router)
  reports.add_routes(edit router)
  print_orders.add_routes(edit router)
  router.health("/healthz", () => true)
}

fn sign_in(request: http.SignInRequest) -> auth.SignIn<Text> {
  guest = guests.identify(request)
  if guest is :unknown { members.identify_caller(request, database.members()) } else { guest }
}

// HOSTS lists the names that the server answers to, and DATA is the folder for its data.
fn main() {
  system.private_file_modes()  // so that this machine's other users can't read what it saves
  host = settings.host("HOST") else "127.0.0.1"
  port = settings.port("PORT") else 8080

  http_config = http.Config { max_body: 65_536, logged_params: ["booklet", "guest", "upload"] }

  // Check the settings first, since opening the data may upgrade it, and that can't be undone.
  http_config.validate(host)
  with saved_state.Store = database.open(state.store_options) {
    // Up to four cores serve requests. They share what's provided above, and each has its own
    // copy of anything that's created inside this call.
    cores.each(config.core_count(port), _ => {
      http.serve(
        host,
        port,
        http_config,
        sign_in,
        http.coded_errors,
        add_routes,
        store: database.upkeep(),
      )
    })
  }
}
