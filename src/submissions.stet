// The routes by which a lab publishes.
import error
import json { Json }
import server/http { Created, Reply, Request, Response, SignedIn }
import server/verbs { Verbs }
import ./journal { paper_reply }
import ./state { database }
import ./world { Variable }

pub fn add_routes(edit router: http.Router<Text>) {
  router.write("POST /games/:game/notes", publish_note)
}

data NewNote is Json { study: Int, outcome: Variable }

fn publish_note(caller: SignedIn<Text>, request: Request, game: Str, new: NewNote) -> Response {
  database.write(request, caller, (state, tx) => {
    seat = state.seat(game, tx.user_id)
    if state.has_published(seat, new.study, new.outcome) {
      fail error.conflict("that result is already on the record", code: "already_published")
    }

    number = state.publish(seat, new.study, new.outcome, :note)
    Created(paper_reply(state, game, number)).respond()
  })
}
