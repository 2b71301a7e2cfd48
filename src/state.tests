// These tests break each rule in `State.rules` on purpose. The routes never do, so nothing else
// would notice if a rule were weakened or removed.

// Returns whether the rules let `user_id` make this edit to `before`.
fn allows(before: State, user_id: Str, make_edit: fn(edit State)) -> Bool {
  var after = copy before, tx = saved_state.fake_tx(user_id, Moment.epoch())
  make_edit(edit after)
  saved_state.run_rules(before, after, edit tx)
  tx.broken_rule is none
}

fn new_game() -> Game {
  Game {
    instructor: "prof",
    title: "Methods",
    days: 5,
    day_minutes: 60,
    daily_grant: 300,
    variables: ["moss", "rain"],
  }
}

fn class() -> State {
  var state = State {}
  state.add_game("g", new_game(), World { variables: ["rain", "moss"], links: [] })
  state.labs.insert(("g", "ann"), Lab { name: "Ann Lab" })
  state.labs.insert(("g", "bo"), Lab { name: "Bo Lab" })
  state
}

test "a game keeps its instructor and its settings" {
  expect allows(class(), "prof", state => state.games.insert("h", new_game()))
  expect not allows(class(), "ann", state => state.games.insert("h", new_game()))
  expect not allows(class(), "prof", state => state.games.remove("g"))
  expect not allows(class(), "prof", state => state.games.put("g", Game { ..new_game(), days: 9 }))
}

test "only the instructor adds a lab, and can't play one" {
  lab = Lab { name: "New Lab" }
  expect allows(class(), "prof", state => state.labs.insert(("g", "cy"), lab))
  expect not allows(class(), "cy", state => state.labs.insert(("g", "cy"), lab))
  expect not allows(class(), "prof", state => state.labs.insert(("g", "prof"), lab))
  expect not allows(class(), "prof", state => state.labs.remove(("g", "ann")))
}

test "a world never changes" {
  other = World { variables: ["moss", "rain"], links: [] }
  expect not allows(class(), "prof", state => state.worlds.put("g", other))
}

test "a day ends on time, or when the instructor says" {
  var state = class()
  state.games.put("g", Game { ..new_game(), day: 1, day_ends_at: Moment.epoch() + 1h })
  expect allows(state, "prof", after => after.games.put("g", Game { ..new_game(), day: 2 }))
  expect not allows(state, "ann", after => after.games.put("g", Game { ..new_game(), day: 2 }))
  expect not allows(state, "prof", after => after.games.put("g", Game { ..new_game(), day: 3 }))
  expect not allows(state, "prof", after => after.games.put("g", Game { ..new_game(), day: 0 }))

  state.games.put("g", Game { ..new_game(), day: 1, day_ends_at: Moment.epoch() })
  expect allows(state, "", after => after.games.put("g", Game { ..new_game(), day: 2 }))
}
