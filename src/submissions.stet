// The routes by which a lab publishes.
import json { Json }
import server/http { Created, Reply, Request, Response, SignedIn }
import server/verbs { Verbs }
import ./claims { ClaimReply, claim_reply }
import ./journal { paper_reply }
import ./state { database, State }
import ./world { Variable }

pub fn add_routes(edit router: http.Router<Text>) {
  router.write("POST /games/:game/notes", publish_note)
  router.write("POST /games/:game/claims", publish_claim)
  router.write("POST /games/:game/claims/:number/challenges", publish_challenge)
}

data NewNote is Json { study: Int, outcome: Variable }

fn publish_note(caller: SignedIn<Text>, request: Request, game: Str, new: NewNote) -> Response {
  database.write(request, caller, (state, tx) => {
    number = state.publish_note(state.seat_to_play(game, tx.user_id), new.study, new.outcome)
    Created(paper_reply(state, game, number)).respond()
  })
}

type Foundations = List<Int>
  where it.size <= 3 and it.all(number => it.count(other => other == number) == 1),
    "must be up to 3 different claims"

data NewClaim is Json { study: Int, outcome: Variable, builds_on: Foundations = [] }

fn publish_claim(caller: SignedIn<Text>, request: Request, game: Str, new: NewClaim) -> Response {
  database.write(request, caller, (state, tx) => {
    seat = state.seat_to_play(game, tx.user_id)
    number = state.publish_claim(seat, new.study, new.outcome, new.builds_on)
    Created(latest_on_claim(state, game, number)).respond()
  })
}

data NewChallenge is Json { study: Int }

// The reply is the claim, as it stands after the challenge.
fn publish_challenge(
  caller: SignedIn<Text>,
  request: Request,
  game: Str,
  number: Int,
  new: NewChallenge,
) -> Response {
  database.write(request, caller, (state, tx) => {
    _ = state.publish_challenge(state.seat_to_play(game, tx.user_id), new.study, number)
    Created(latest_on_claim(state, game, number)).respond()
  })
}

fn latest_on_claim(state: State, game_id: Str, number: Int) -> ClaimReply {
  literature = state.literature(game_id)
  claim_reply(
    state,
    game_id,
    literature,
    literature.find(number) else panic("a paper has just named it"),
  )
}
