// Who may see and do what. Handlers don't test the caller themselves.
part of state

// The accounts that may create games, as whoever runs the server has named them.
pub data Instructors { names: List<Text> }

// The right to create a game.
pub check Creator { pub readonly member_id: Text }

// A listed name means just the account that logs in by it, so this looks each one up. If it
// compared names, a stranger could sign up with a look-alike of a listed one, and create games. And
// with `by_name`, an instructor whose older account is named by an email address would be refused.
pub fn Instructors.creator(self, tx: Tx) -> Creator {
  claim if succeeds { result.member_id == tx.user_id }

  if not @names.any(name => tx.members.any_by_name(name)?.id == tx.user_id) {
    fail error.forbidden(
      "to create a game, ask whoever runs the server to list you as an instructor",
      code: "not_instructor",
    )
  }

  Creator { member_id: tx.user_id }
}

// Someone who takes part in a game.
pub check Viewer { pub readonly game_id: Text, pub readonly game: Game, member_id: Text }

// To an outsider, a game doesn't exist.
pub fn State.viewer(self, game_id: Str, member_id: Str) -> Viewer {
  game = error.found(@games.get(game_id))
  if game.instructor != member_id and not @labs.has((game_id, member_id)) { fail error.not_found() }
  Viewer { game_id, game, member_id }
}

// Returns the game, if this member may run it.
pub fn State.game_to_run(self, game_id: Str, member_id: Str) -> Game {
  game = @viewer(game_id, member_id).game
  if game.instructor != member_id {
    fail error.forbidden("only the instructor can do that", code: "not_instructor")
  }

  game
}

// The right to act as one lab, and to see its private work.
pub check Seat { pub readonly lab: LabKey, pub readonly game: Game }

pub fn State.seat(self, game_id: Str, member_id: Str) -> Seat {
  claim if succeeds { result.lab.0 == game_id and result.lab.1 == member_id }
  claim if succeeds { @labs.has(result.lab) and @games.get(game_id) == result.game }

  game = @viewer(game_id, member_id).game
  if not @labs.has((game_id, member_id)) {
    fail error.forbidden("only a lab can do that", code: "not_a_lab")
  }

  Seat { lab: (game_id, member_id), game }
}

// The same, for a lab that wants to change something.
pub fn State.seat_to_play(self, game_id: Str, member_id: Str) -> Seat {
  seat = @seat(game_id, member_id)
  seat.game.check_open()
  seat
}

fn Seat.study_key(self, number: Int) -> StudyKey { (@lab.0, @lab.1, number) }

// Returns the paper that made this claim, if it's the lab's own.
fn State.claim_to_defend(self, seat: Seat, number: Int) -> Paper {
  paper = error.found(@papers.get((seat.lab.0, number)))
  if paper.kind is not :discovery(_) { fail error.not_found() }
  if paper.author != seat.lab.1 {
    fail error.forbidden("only a claim's author can defend it", code: "not_author")
  }

  paper
}

// The right to see a game's true effects, and every lab's studies.
pub check Unsealed { pub readonly game_id: Text, pub readonly game: Game }

pub fn State.unseal(self, game_id: Str, member_id: Str) -> Unsealed {
  claim if succeeds { @games.get(result.game_id)?.is_revealed == true }

  game = @viewer(game_id, member_id).game
  if not game.is_revealed {
    fail error.conflict("the report is sealed until the reveal", code: "not_revealed")
  }

  Unsealed { game_id, game }
}
