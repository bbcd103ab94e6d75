// A photo intake service for weddings, which finds missing pictures before the cards are erased.
// NOTES.md lists the rules that must always hold.

import cores
import settings
import system
import server/auth
import server/config
import server/http
import server/members
import server/private_rows
import server/saved_state
import ./access
import ./accounts
import ./cameras
import ./cards
import ./damage
import ./reviews
import ./roll
import ./state { database, store_options }
import ./uploads
import ./weddings

// A wedding's rows can only be read for someone on its crew. That takes this claim and the two in
// access.stet. The rules also test a file's checksum, which its key shows anyway, and compare
// listings and their labels.
claim never uses private_rows.read_as except [
  access.viewer_for,
  access.writer_for,
  state.has_checksum,
  state.is_same_listing,
  state.label_key,
]

fn add_routes(edit router: http.Router<Text>) {
  accounts.add_routes(edit router)
  weddings.add_routes(edit router)
  cards.add_routes(edit router)
  uploads.add_routes(edit router)
  cameras.add_routes(edit router)
  reviews.add_routes(edit router)
  roll.add_routes(edit router)
  router.health("/healthz", () => true)
}

fn sign_in(request: http.SignInRequest) -> auth.SignIn<Text> {
  members.identify_caller(request, database.members())
}

// HOSTS lists the names that the server answers to, and DATA is the folder for its data.
fn main() {
  system.private_file_modes()  // so that this machine's other users can't read what it saves
  host = settings.host("HOST") else "127.0.0.1"
  port = settings.port("PORT") else 8080

  // Most routes survey a whole wedding, and the largest takes more than the default memory.
  http_config = http.Config { max_body: 65_536, memory: 1 << 30 }

  // Check the settings first, since opening the data may upgrade it, and that can't be undone.
  http_config.validate(host)
  with saved_state.Store = database.open(store_options), damage.Unsaved = damage.Queue() {
    cores.each(config.core_count(port), _ => {
      http.serve(
        host,
        port,
        http_config,
        sign_in,
        http.coded_errors,
        add_routes,
        store: database.upkeep(),
      )
    })
  }
}
