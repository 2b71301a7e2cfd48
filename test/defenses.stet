// Plays the largest night on the built server. 100 labs make all 264 claims that a world allows,
// and defend them at once with the largest groups, beside as many other studies as they can afford.
import exec
import json { Json }
import settings
import web
import ./harness { Game, go_to_day, sign_up, start }

data Budget is Json { balance: Int }
data Result is Json { finding: Text }
data Study is Json { number: Int, cause: Text, results: Map<Text, Result>? }
data Numbered is Json { number: Int }
data Paper is Json { defends: Int? }
data Papers is Json { papers: List<Paper>, next: Text? }
data Outcome is Json { defense_held: Bool? }
data Report is Json { claims: List<Outcome> }

// `lab` is a position in the list of labs.
data Claim { number: Int, lab: Int, cause: Text, outcome: Text, finding: Text }

const lab_count = 100
const variable_count = 12
const claims_per_cause = 2 * (variable_count - 1)

fn order(lab: web.Client, game: Game, cause: Str, outcome_count: Size, group_size: Int) -> Int {
  others = game.variables.filter(name => name != cause)
  design = json.object()
    .put("cause", cause)
    .put("outcomes", copy others[..outcome_count])
    .put("group_size", group_size)
  lab.post_json<Numbered>("/games/{game.id}/studies", design.finish()).number
}

// The world has no links, so flukes go both ways. Finding them all takes about 11 days.
fn make_every_claim(prof: web.Client, labs: [web.Client], game: Game) -> List<Claim> {
  var claims = List<Claim>()
  go_to_day(prof, game, 1)
  for tomorrow in 2..=59 {
    open = game.variables.filter(name => claims.count(it => it.cause == name) < claims_per_cause)
    var running = List<(Int, Int)>()
    for at in 0..if open.is_empty() { 0 } else { 2 * lab_count } {
      running.push(
        (at / 2, order(labs[at / 2], game, open[at % open.size], variable_count - 1, 10))
      )
    }

    go_to_day(prof, game, tomorrow)
    for (lab, number) in running {
      study = labs[lab].get_json<Study>("/games/{game.id}/studies/{number}")
      for outcome, found in study.results else panic("the study has no results") {
        is_scooped = claims.any(
          it => (it.cause, it.outcome, it.finding) == (study.cause, outcome, found.finding)
        )
        if is_scooped or found.finding == "no_effect" { continue }
        body = json.object().put("study", number).put("outcome", outcome).finish()
        made = labs[lab].post_json<Numbered>("/games/{game.id}/claims", body)
        claims.push(Claim {
          number: made.number,
          lab,
          cause: copy study.cause,
          outcome,
          finding: found.finding,
        })
      }
    }
  }

  if claims.size != variable_count * claims_per_cause { panic("a claim wasn't found in time") }
  claims
}

fn spend_the_rest(lab: web.Client, game: Game) {
  loop {
    affordable = (lab.get_json<Budget>("/games/{game.id}/budget").balance - 20) / 1_000
    if affordable <= 0 { return }
    _ = order(lab, game, game.variables[0], min(affordable, variable_count - 1), 500)
  }
}

// Returns the claim that each defense paper names, in the papers' order.
fn defended_claims(prof: web.Client, game: Game) -> List<Int> {
  var defended = List<Int>(), cursor = ""
  loop {
    page = prof.get_json<Papers>("/games/{game.id}/papers?from={cursor}")
    defended.append(page.papers.filter_map(paper => paper.defends))
    cursor = page.next else return defended
  }
}

// `end_day` has to return once the game is on day 60.
pub fn play<E>(day_minutes: Int, end_day: fn(web.Client, Game) fails E) {
  url = settings.url("URL") else panic("URL isn't set")
  var server = start()
  prof = sign_up(url, "prof")
  world = json.object()
    .put("variables", List.filled_by(variable_count, at => "variable_{at}"))
    .put("links", List<Text>())
  rules = json.object()
    .put("title", "Methods")
    .put("days", 60)
    .put("day_minutes", day_minutes)
    .put("daily_grant", 500)
    .object("world", world)
  game = prof.post_json<Game>("/games", rules.finish())
  labs = List.filled_by(lab_count, at => sign_up(url, "student{at}"))
  for at in 0..lab_count {
    seat = json.object().put("student", "student{at}").put("name", "Lab {at}")
    _ = prof.post("/games/{game.id}/labs", :json(seat.finish()))
  }

  claims = make_every_claim(prof, labs, game)
  for made in reverse claims {
    _ = labs[made.lab].post(
      "/games/{game.id}/claims/{made.number}/defense",
      :json(`{"group_size":500}`),
    )
  }

  for lab in labs { spend_the_rest(lab, game) }
  end_day(prof, game)

  _ = exec.stop(server, :kill, 0s)
  server = start()
  if defended_claims(prof, game) != claims.map(it => it.number) {
    panic("the claims don't each have one defense paper, in order")
  }

  _ = prof.post_json<Game>("/games/{game.id}/reveal", json.object().finish())
  outcomes = prof.get_json<Report>("/games/{game.id}/report").claims
  if outcomes.count(it => it.defense_held is not none) != claims.size {
    panic("the report has lost a defense")
  }

  _ = exec.stop(server, :term, 10s)
}

fn main() {
  play(day_minutes: 1_440, (prof, game) => go_to_day(prof, game, 60))
}
