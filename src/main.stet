// Publish or Replicate: a research game in which rival labs probe an invented world. NOTES.md lists
// the rules that must always hold, and AGENTS.md has a map of the source.
import cores
import settings
import system
import server/auth
import server/config
import server/http
import server/members
import server/saved_state
import ./accounts
import ./claims
import ./games
import ./journal
import ./labs
import ./report
import ./state { database, Instructors }
import ./studies
import ./submissions

fn add_routes(edit router: http.Router<Text>) {
  accounts.add_routes(edit router)
  games.add_routes(edit router)
  labs.add_routes(edit router)
  studies.add_routes(edit router)
  submissions.add_routes(edit router)
  journal.add_routes(edit router)
  claims.add_routes(edit router)
  report.add_routes(edit router)
  router.health("/healthz", () => true)
}

fn sign_in(request: http.SignInRequest) -> auth.SignIn<Text> {
  members.identify_caller(request, database.members())
}

// HOSTS lists the names that the server answers to, and DATA is the folder for its data.
fn main() {
  system.private_file_modes()  // so that this machine's other users can't read what it saves
  host = settings.host("HOST") else "127.0.0.1"
  port = settings.port("PORT") else 8080
  instructors = Instructors { names: settings.list("INSTRUCTORS") else [] }
  http_config = http.Config { max_body: 65_536, logged_params: ["game"] }
  store_options = saved_state.Options {
    idempotency_key_ttl: 30 * 24h,
    max_idempotency_keys_per_caller: 5_000,
  }

  // Check the settings first, since opening the data may upgrade it, and that can't be undone.
  http_config.validate(host)
  with saved_state.Store = database.open(store_options),
      settings.Given = settings.give(instructors) {
    cores.each(config.core_count(port), _ => {
      http.serve(
        host,
        port,
        http_config,
        sign_in,
        http.coded_errors,
        add_routes,
        store: database.upkeep(),
      )
    })
  }
}
