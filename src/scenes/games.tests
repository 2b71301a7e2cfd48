// Setting a game up, and its calendar.
import server/scenarios { anonymous, day, kill, minute, start, wait }
import ../main { with_server }
import ./helpers { Class, create_game, enroll, new_class, refusal, sign_up, sign_up_class }

with scenarios

// ## Games

test "a game outlasts a crash, and an outsider can't see it" {
  with_server(() => {
    prof = sign_up("prof")
    game = "/games/{prof.post("/games", `{"title":"Methods"}`).text_at("id")}"
    kill()
    start([])
    expect prof.get(game).text_at("title") == "Methods"
    expect prof.get(game).int_at("daily_grant") == 300
    expect prof.get(game).int_at("variables.size") == 8
    expect sign_up("eve").get(game).status() == 404
    expect anonymous().get(game).status() == 401
  })
}

test "a game lists its variables, but not their links or their causal order" {
  with_server(() => {
    Class { game, ann, .. } = new_class()
    expect ann.get(game).json_at("variables") == `["kale","moss","owls","rain","snails"]`
    expect not ann.get(game).contains("strength")
  })
}

// Otherwise a student could invent the class's world for themselves, and reveal it.
test "no two invented worlds are the same" {
  with_server(() => {
    people = sign_up_class()
    links = List.filled_by(3, _ => {
      class = people.enroll_in(create_game(people.prof), labs: 0)
      _ = class.end()
      class.prof.get("{class.game}/report").json_at("links")
    })

    expect Set.of(links).size == 3
  })
}

test "a game's settings have to be in range" {
  with_server(() => {
    prof = sign_up("prof")
    for body in [
      `{"title":" "}`,
      `{"title":"a","days":1}`,
      `{"title":"a","day_minutes":0}`,
      `{"title":"a","daily_grant":501}`,
      `{"title":"a","variable_count":13}`,
      `{"title":"a","world":{"variables":["a","a"],"links":[]}}`,
      `{"title":"a","variable_count":2,"world":{"variables":["a","b"],"links":[]}}`,
    ] {
      expect prof.post("/games", body).status() == 400
    }
  })
}

test "an instructor has at most 200 games" {
  with_server(() => {
    prof = sign_up("prof")
    for _ in 0..200 { expect prof.post("/games", `{"title":"a"}`).status() == 201 }
    expect prof.post("/games", `{"title":"a"}`).status() == 409
  })
}

test "the instructor enrolls each student once, under a name of their own" {
  with_server(() => {
    Class { game, prof, ann, cy, .. } = new_class()
    expect refusal(enroll(ann, game, "cy", "Cy Lab")) == (403, "not_instructor")
    expect refusal(enroll(prof, game, "ann", "Second Lab")) == (409, "already_in_game")
    expect refusal(enroll(prof, game, "prof", "Prof Lab")) == (409, "already_in_game")
    expect refusal(enroll(prof, game, "cy", "ann lab")) == (409, "name_taken")
    expect enroll(prof, game, "nobody", "Cy Lab").status() == 400
    expect cy.get("{game}/labs").status() == 404
    expect ann.get("{game}/labs").text_at("labs.1.name") == "Bo Lab"
    expect ann.get("/games").text_at("playing.0.title") == "Methods"
    expect prof.get("/games").int_at("teaching.size") == 1
    expect cy.get("/games").int_at("playing.size") == 0
  })
}

test "a game has at most 100 labs, and a name that's taken is refused first" {
  with_server(() => {
    Class { game, prof, ann, .. } = new_class(labs: 0)
    for at in 0..100 {
      _ = sign_up("student{at}")
      expect enroll(prof, game, "student{at}", "s{at}").status() == 201
    }

    expect refusal(enroll(prof, game, "ann", "Ann Lab")) == (409, "too_many_labs")
    expect refusal(enroll(prof, game, "ann", "S0")) == (409, "name_taken")
    expect prof.get("{game}/labs").int_at("labs.size") == 100
    expect ann.get(game).status() == 404
  })
}

// ## Days

test "days pass by themselves, from the instructor's start to the last day" {
  with_server(() => {
    class = new_class()
    Class { game, ann, .. } = class
    wait(2 * day)
    expect ann.get(game).int_at("day") == 0
    expect class.go_to_day(1).is_time_near("day_ends_at", day)
    wait(day - minute)
    expect ann.get(game).int_at("day") == 1
    wait(2 * minute)
    expect ann.get(game).int_at("day") == 2
    wait(9 * day)
    expect ann.get(game).int_at("day") == 6
    expect ann.get(game).json_at("day_ends_at") == "null"
    expect refusal(class.go_to_day(7)) == (409, "not_next_day")
  })
}

test "only the instructor ends a day early, and never two at once" {
  with_server(() => {
    class = new_class()
    expect class.ann.post("{class.game}/days", `{"day":1}`).status() == 403
    expect refusal(class.go_to_day(2)) == (409, "not_next_day")
    expect class.go_to_day(1).int_at("day") == 1
    expect refusal(class.go_to_day(1)) == (409, "not_next_day")
    expect refusal(class.go_to_day(0)) == (409, "not_next_day")
  })
}

test "a long outage costs the class one day" {
  with_server(() => {
    class = new_class()
    _ = class.go_to_day(1)
    kill()
    wait(4 * day)
    start([])
    wait(minute)
    expect class.ann.get(class.game).int_at("day") == 2
  })
}

test "an outage that ends just short of a second deadline doesn't cost a second day" {
  with_server(() => {
    class = new_class()
    _ = class.go_to_day(1)
    kill()
    wait(2 * day - minute)
    start([])
    wait(5 * minute)
    expect class.ann.get(class.game).int_at("day") == 2
    expect class.ann.get(class.game).is_time_near("day_ends_at", day - 5 * minute)
  })
}
