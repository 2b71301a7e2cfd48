// The routes for a game's roster.
import error
import json { Json }
import unicode
import server/http { Created, Reply, Request, Response, SignedIn }
import server/members { Member, Members }
import server/verbs { Verbs }
import ./game { Lab, LabName }
import ./state { database, State }

const max_labs = 100

pub fn add_routes(edit router: http.Router<Text>) {
  router.write("POST /games/:game/labs", enroll)
  router.read("GET /games/:game/labs", list)
}

data NewLab is Json { student: Text, name: LabName }
data LabReply is Json { name: Text }

// The instructor names each student, so that nobody draws a second grant with a second account.
fn enroll(caller: SignedIn<Text>, request: Request, game: Str, new: NewLab) -> Response {
  database.write(request, caller, (state, tx) => {
    state.game_to_run(game, tx.user_id).check_open()
    student = find_student(tx.members, new.student)
    if student.id == tx.user_id or state.labs.has((game, student.id)) {
      fail error.conflict("that person is already in this game", code: "already_in_game")
    }

    labs = state.labs.all().under(game).values()
    if labs.any(lab => unicode.name_key(lab.name) == unicode.name_key(new.name)) {
      fail error.conflict("another lab has that name", code: "name_taken")
    }

    if labs.size >= max_labs {
      fail error.conflict("the game is full", code: "too_many_labs")
    }

    state.labs.insert((game, student.id), Lab { name: new.name })
    Created(LabReply { name: new.name }).respond()
  })
}

// An older account may have an @ in its name, and is found unless that looks like an email address.
fn find_student(accounts: Members, name: Str) -> Member {
  found = accounts.by_name(name)
  if name.has('@') {
    error.check_field("student", found, "needs to sign up under a name without an @")
  } else {
    error.check_field("student", found, "has no account")
  }
}

pub data LabList is Json { labs: List<LabReply> }

fn list(caller: SignedIn<Text>, request: Request, game: Str) -> LabList {
  database.read(request, state => labs_for(state, caller.id, game))
}

pub fn labs_for(state: State, member_id: Str, game: Str) -> LabList {
  viewer = state.viewer(game, member_id)
  labs = state.labs.all().under(viewer.game_id).values().sorted_by(lab => lab.name[..])
  LabList { labs: labs.map(lab => LabReply { name: lab.name }) }
}
