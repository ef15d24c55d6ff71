// The server of a seed saving game. NOTES.md lists the rules that must always hold.
import cores
import settings
import system
import server/auth
import server/config
import server/http
import server/members
import server/rules
import server/saved_state
import ./accounts
import ./borrowing  // so that it's proved
import ./calendar { Calendar }
import ./circle_routes
import ./health
import ./plot_routes
import ./season_routes
import ./secrecy  // so that it's proved
import ./seed_routes
import ./state { State, database }

// An account is deleted only by a request whose password was checked, with no grace for a new
// session.
claim before members.remove_account inside http.run_route {
  members.confirm_caller(grace: 0s) returned _
}

// Only whoever starts the server can ask for the repair.
claim before State.repair_season { is_repair_wanted returned true }

fn add_routes(edit router: http.Router<Text>) {
  accounts.add_routes(edit router)
  circle_routes.add_routes(edit router)
  plot_routes.add_routes(edit router)
  season_routes.add_routes(edit router)
  seed_routes.add_routes(edit router)
  router.health("/healthz", health.is_ok)
}

fn sign_in(request: http.SignInRequest) -> auth.SignIn<Text> {
  members.identify_caller(request, database.members())
}

// This is only for the circles that are founded from now on.
fn read_calendar() -> Calendar {
  season_length = settings.duration("SEASON") else return Calendar {}
  if not (1s <= season_length <= 168h) { fail settings.invalid("SEASON", "it must be 1s to 168h") }
  Calendar { season_length }
}

fn is_repair_wanted() -> Bool {
  value = settings.text("RESCHEDULE") else return false
  if value != "1" {
    fail settings.invalid("RESCHEDULE", "it must be 1, or not be set")
  }

  true
}

// Each circle has a change of its own, since one change can't hold them all. If this is cut short,
// running it again does the rest.
fn repair_seasons() {
  stalled = database.state().stalled_circles(Clock.now())
  for id in stalled {
    database.change(rules.no_caller(), (state, tx) => {
      tx.allow_when_full()
      state.repair_season(tx, id)
    })
  }

  Log.line("RESCHEDULE: brought back {stalled.size} of the open seasons")
}

fn main() {
  system.private_file_modes()  // so that this machine's other users can't read what it saves
  host = settings.host("HOST") else "127.0.0.1"
  port = settings.port("PORT") else 8080
  calendar = read_calendar()
  should_repair = is_repair_wanted()
  http_config = http.Config { max_body: 65_536, logged_params: ["id"] }

  // Check the settings first, since opening the data may upgrade it, and that can't be undone.
  http_config.validate(host)
  with saved_state.Store = database.open(), settings.Given = settings.give(calendar) {
    if should_repair { repair_seasons() }
    cores.each(config.core_count(port), _ => {
      http.serve(
        host,
        port,
        http_config,
        sign_in,
        http.coded_errors,
        add_routes,
        store: database.upkeep(),
      )
    })
  }
}
