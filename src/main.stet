// A digitization service that combines photography sessions into one ordered book. Any number of
// copies can share the database. NOTES.md lists the rules, and README.md says what keeps each.

import cores
import keys
import settings
import system
import server/config
import server/db { Db, Tx }
import server/http
import ./access { Bearer, Role }
import ./accounts
import ./book
import ./captures
import ./contents
import ./corrections
import ./database
import ./leaves
import ./ranges
import ./runs
import ./sessions
import ./shifts
import ./transcriptions
import ./volumes

// Outside a fold, the database only lets a capture change side if a shift is declared in this
// table.
claim never uses access.Locked.shifts except [shifts.shift]

// Only a curator's own edit or a fold can write a transcription or an entry.
claim never uses access.Locked.transcriptions except [
  transcriptions.save,
  transcriptions.remove,
  corrections.fold,
]

claim never uses access.Locked.entries except [
  contents.add_entry,
  contents.replace_entry,
  contents.remove_entry,
  corrections.fold,
]

// The routes that shoot, shift, review, insert, renumber and merge don't go through those either.
fn add_photography_routes(edit router: http.Router<Bearer>) {
  claim never uses access.Locked.transcriptions
  claim never uses access.Locked.entries

  leaves.add_routes(edit router)
  sessions.add_routes(edit router)
  add_capture_routes(edit router)
}

fn add_capture_routes(edit router: http.Router<Bearer>) {
  // These change no label, since labels come from the leaves, and from which sessions are merged.
  claim never uses access.Locked.leaves
  claim never uses access.Locked.sessions

  captures.add_routes(edit router)
  runs.add_routes(edit router)
  ranges.add_routes(edit router)
  shifts.add_routes(edit router)
}

fn add_routes(edit router: http.Router<Bearer>) {
  accounts.add_routes(edit router)
  volumes.add_routes(edit router)
  add_photography_routes(edit router)
  book.add_routes(edit router)
  transcriptions.add_routes(edit router)
  contents.add_routes(edit router)
  corrections.add_routes(edit router)
  router.health("/healthz", () => true)
}

// HOSTS lists the names that the server answers to, and DATABASE_URL names the database.
pub fn main() {
  system.private_file_modes()  // so that this machine's other users can't read what it saves
  host = settings.host("HOST") else "127.0.0.1"
  port = settings.port("PORT") else 8080
  admin_token = Keys.get("ADMIN_TOKEN") else fail config.invalid("ADMIN_TOKEN", "it isn't set")
  if not keys.has_min_size(admin_token, 16) {
    fail config.invalid("ADMIN_TOKEN", "it's under 16 bytes, so it could be guessed")
  }

  http_config = http.Config { max_body: 1 << 20, staff_role: Int(Role.admin) }

  // Check the settings first, since a migration can't be undone.
  http_config.validate(host)

  // Each change to a volume holds that volume's lock (see access.stet), so what a handler has
  // checked is still true when it commits.
  var opened = db.open_from_settings(db.all_read_committed())
  opened.migrate<database.Migrations>()

  cores.each(config.core_count(port), _ => {
    with Db = opened {
      http.serve(
        host,
        port,
        http_config,
        request => access.sign_in(request, admin_token),
        http.json_errors,
        add_routes,
      )
    }
  })
}
