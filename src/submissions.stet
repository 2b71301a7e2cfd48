// The routes by which a lab publishes.
import json { Json }
import server/http { Created, Reply, Request, Response, SignedIn }
import server/verbs { Verbs }
import ./claims { claim_reply }
import ./journal { paper_reply }
import ./state { database }
import ./world { Variable }

pub fn add_routes(edit router: http.Router<Text>) {
  router.write("POST /games/:game/notes", publish_note)
  router.write("POST /games/:game/claims", publish_claim)
}

data NewNote is Json { study: Int, outcome: Variable }

fn publish_note(caller: SignedIn<Text>, request: Request, game: Str, new: NewNote) -> Response {
  database.write(request, caller, (state, tx) => {
    number = state.publish_note(state.seat(game, tx.user_id), new.study, new.outcome)
    Created(paper_reply(state, game, number)).respond()
  })
}

type Foundations = List<Int>
  where it.size <= 3 and it.all(number => it.count(other => other == number) == 1),
    "must be up to 3 different claims"

data NewClaim is Json { study: Int, outcome: Variable, builds_on: Foundations = [] }

fn publish_claim(caller: SignedIn<Text>, request: Request, game: Str, new: NewClaim) -> Response {
  database.write(request, caller, (state, tx) => {
    seat = state.seat(game, tx.user_id)
    number = state.publish_claim(seat, new.study, new.outcome, new.builds_on)
    made = state.literature(game).find(number) else panic("it has just been published")
    Created(claim_reply(state, game, made)).respond()
  })
}
