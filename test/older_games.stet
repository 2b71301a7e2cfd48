// Opens the data that the server saved at commit 93798a4, before it had rules for early reveals and
// late challenges. That has two games of 6 days, each played as `try_opening` does in
// src/scenes/openings.tests. In one, Cy challenged on day 6 and prof revealed. The other was left
// on day 2.
import exec
import io
import json { Json }
import settings
import web
import ./harness { Game, go_to_day, log_in, start }

const saved_files = embed "older_data/"
const first_report: [u8] = embed "older_report.json"

const revealed_id = "acd49de42294ee5caf6fdfb6"
const open_id = "698c5671d5f16d77bb19b8e8"

data Outcome is Json { final_standing: Int }
data Report is Json { claims: List<Outcome> }

fn finish_open_game(prof: web.Client, cy: web.Client) {
  game = prof.get_json<Game>("/games/{open_id}")
  unconfirmed = web.Request { method: "POST", body: :json(`{}`) }
  :response(refused) = prof.send("/games/{open_id}/reveal", unconfirmed) else panic("no reply came")
  if refused.status != 409 or not refused.body.contains("not_last_day") {
    panic("an older game's early reveal wasn't refused")
  }

  // This is refused if the clock has ended day 2, as it will have once that deadline is past.
  _ = prof.send("/games/{open_id}/days", web.Request { method: "POST", body: :json(`{"day":3}`) })
  for day in 4..=6 { go_to_day(prof, game, day) }
  _ = cy.post("/games/{open_id}/claims/1/challenges", :json(`{"study":1}`))
  _ = prof.request("/games/{open_id}/reveal", unconfirmed)
  outcomes = prof.get_json<Report>("/games/{open_id}/report").claims
  if outcomes.map(it => it.final_standing) != [10, 10] {
    panic("an older game's scoring has changed")
  }
}

fn main() {
  url = settings.url("URL") else panic("URL isn't set")
  io.make_folders("data")
  for (name, bytes) in saved_files { io.save("data/{name}", bytes) }
  var server = start()
  prof = log_in(url, "prof")
  if prof.get("/games/{revealed_id}/report").body != first_report {
    panic("an older game's report has changed")
  }

  finish_open_game(prof, log_in(url, "cy"))
  _ = exec.stop(server, :term, 10s)
}
