// A service that tracks log load tickets from forest to mill. NOTES.md lists the rules that must
// always hold, and state.stet holds every change to them.

import cores
import keys { Keys }
import settings
import system
import server/config
import server/http
import server/rules
import server/saved_state
import ./access
import ./overruns
import ./privacy
import ./routes/loads
import ./routes/pay
import ./routes/permits
import ./routes/tickets
import ./routes/users
import ./state { database }
import ./statement
import ./subtotals

const min_admin_token_bytes = 16

// These may read many of a permit's loads. A change would hold up every other writer meanwhile, and
// is refused if it takes too long.
claim before overruns.cutoffs(_, _, _) inside saved_state.Database.read { true }
claim before overruns.by_crew(_, _) inside saved_state.Database.read { true }
claim before statement.by_crew(_, _) inside saved_state.Database.read { true }

fn add_routes(edit router: http.Router<Text>) {
  users.add_routes(edit router)
  permits.add_routes(edit router)
  tickets.add_routes(edit router)
  loads.add_routes(edit router)
  pay.add_routes(edit router)
  router.health("/healthz", () => true)
}

// Subtotals aren't saved. Each gets a change of its own, since a full server only takes small ones.
fn rebuild_subtotals() {
  opened = database.state()
  for row in opened.permits.all() {
    while subtotals.is_crowded(database.state(), row.key(), opened.last_arrival) {
      database.change(rules.no_caller(), (state, tx) => {
        tx.allow_when_full()
        subtotals.split(edit state, row.key(), opened.last_arrival)
      })
    }
  }
}

pub fn main() {
  system.private_file_modes()  // so that this machine's other users can't read what it saves
  host = settings.host("HOST") else "127.0.0.1"
  port = settings.port("PORT") else 8080
  admin_token = Keys.get("ADMIN_TOKEN") else fail settings.invalid("ADMIN_TOKEN", "is required")
  if not keys.has_min_size(admin_token, min_admin_token_bytes) {
    fail settings.invalid("ADMIN_TOKEN", "must be at least 16 bytes")
  }

  http_config = http.Config { max_body: 65_536 }

  // Check the settings first, since opening the data may upgrade it, and that can't be undone.
  http_config.validate(host)
  with saved_state.Store = database.open() {
    rebuild_subtotals() catch e {
      Log.line("long lists of loads may be slow, since their subtotals weren't all made: {e}")
    }

    cores.each(config.core_count(port), _ => {
      http.serve(
        host,
        port,
        http_config,
        request => access.sign_in(admin_token, request),
        http.coded_errors,
        add_routes,
        store: database.upkeep(),
      )
    })
  }
}
