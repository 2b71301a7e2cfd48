// What the scripts share. The built server is at PROGRAM.
import exec
import json { Json }
import settings
import web

data Joined is Json { token: Text }
pub data Game is Json { id: Text, variables: List<Text> }

// Starts the server, and waits until it says that it's ready.
pub fn start() -> exec.Child {
  program = settings.program("PROGRAM") else panic("PROGRAM isn't set")
  options = exec.Start {
    output: :pipe,
    error: :inherit,
    settings: [exec.EnvVar { name: "INSTRUCTORS", value: "prof" }],
    overrides: exec.any_environment(),
  }

  :started(server) = exec.start(program, options) else panic("the server didn't start")
  if Exec.stream(server, :output)?.next() is none { panic("the server didn't start") }
  server
}

pub fn sign_up(url: Url, name: Str) -> web.Client { send_name(url, "/join", name) }

pub fn log_in(url: Url, name: Str) -> web.Client { send_name(url, "/login", name) }

fn send_name(url: Url, path: Url, name: Str) -> web.Client {
  var api = web.Client { site: web.site(url), timeout: 60s }
  login = json.object().put("name", name).put("password", "a long password")
  api.auth = web.bearer_from_secret(api.post_json<Joined>(path, login.finish()).token, url)
  api
}

pub fn go_to_day(prof: web.Client, game: Game, day: Int) {
  _ = prof.post_json<Game>("/games/{game.id}/days", json.object().put("day", day).finish())
}
