// Plays the largest game that the limits allow on the built server, which is at PROGRAM and listens
// at URL. 100 labs save up for 59 days and spend it all in one night, and the report then has to
// shuffle nearly three million shelved readings.
import exec
import json { Json }
import settings
import tasks
import unix
import web
import ./harness { Game, go_to_day, sign_up, start }

data Summary is Json { published_samples: Int, shelved_samples: Int }
data Report is Json { summary: Summary }
data Pool is Json { samples: Int }
data Question is Json { own: Pool, combined: Pool }
data OwnEvidence is Json { evidence: List<Question> }

const lab_count = 100

// Each lab orders 29 samples of the largest size, and publishes one.
fn play(url: Url, prof: web.Client) -> Game {
  rules = json.object()
    .put("title", "Methods")
    .put("days", 60)
    .put("daily_grant", 500)
    .put("variable_count", 12)
  game = prof.post_json<Game>("/games", rules.finish())
  for day in 1..=59 { go_to_day(prof, game, day) }

  var labs = List<web.Client>()
  for at in 0..lab_count {
    lab = sign_up(url, "student{at}")
    seat = json.object().put("student", "student{at}").put("name", "Lab {at}")
    _ = prof.post("/games/{game.id}/labs", :json(seat.finish()))
    for outcome_count in [11, 11, 7] {
      design = json.object()
        .put("cause", game.variables[0])
        .put("outcomes", copy game.variables[1..=outcome_count])
        .put("group_size", 500)
      _ = lab.post("/games/{game.id}/studies", :json(design.finish()))
    }

    labs.push(lab)
  }

  go_to_day(prof, game, 60)
  for lab in labs {
    note = json.object().put("study", 1).put("outcome", game.variables[1])
    _ = lab.post("/games/{game.id}/notes", :json(note.finish()))
  }

  _ = tasks.map(labs, lab => check_own_evidence(lab, game))
  game
}

// The combined pools have the lab's own samples, and the one that each rival has published.
fn check_own_evidence(lab: web.Client, game: Game) {
  questions = lab.get_json<OwnEvidence>("/games/{game.id}/my-evidence").evidence
  if questions.sum(it => it.own.samples) != 29
      or questions.sum(it => it.combined.samples) != 29 + lab_count - 1 {
    panic("a lab's evidence has lost a sample, or counted one twice")
  }
}

fn main() {
  url = settings.url("URL") else panic("URL isn't set")
  var server = start()
  prof = sign_up(url, "prof")
  game = play(url, prof)
  _ = prof.post_json<Game>("/games/{game.id}/reveal", json.object().finish())

  // The game is really on the disk.
  _ = exec.stop(server, :kill, 0s)
  server = start()
  summary = prof.get_json<Report>("/games/{game.id}/report").summary
  if summary != (Summary { published_samples: lab_count, shelved_samples: 28 * lab_count }) {
    panic("the report has lost samples")
  }

  // On Windows, :term is a kill.
  stopped = exec.stop(server, :term, 10s)
  if stopped is not :exited(0) and Process.system() is not :windows {
    panic("the server didn't stop cleanly")
  }
}
