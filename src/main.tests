// A scene runs the real server on a simulated network, disk and clock. This file starts it, and has
// the two tests that find every route by themselves. The rest are in scenes/, by subject.
import server/access_test { Customer }
import server/request_search
import server/rules
import server/scenarios
import ./scenes/helpers { Class, log_in, planned_order, sign_up_class }

// ## Starting the server

// `list` is the value of INSTRUCTORS.
pub fn with_instructors(list: Str, scene: fn()) {
  scenarios.run(main, settings: ["INSTRUCTORS={list}"], scene)
}

// Most scenes run in this. It lists prof, and the instructor of each of the access test's classes.
pub fn with_server(scene: fn()) {
  customers = access_test.names.map(name => "{name}prof").join(",")
  with_instructors("prof,{customers}", scene)
}

// Stored data may have accounts whose names signing up would now refuse.
fn add_older_accounts() {
  with saved_state.Store = database.open() {
    for name in ["prof@uni.example", "ann@uni.example", "@bo"] {
      password = members.hash_password("a long password", database)
      database.change(rules.no_caller(), (_, tx) => {
        _ = members.add_account(edit tx, name, password, database)
      })
    }
  }
}

fn main_with_older_accounts() -> u8 {
  add_older_accounts() catch _ { panic("couldn't add the older accounts") }
  main()
}

pub fn with_older_accounts(list: Str, scene: fn()) {
  scenarios.run(main_with_older_accounts, settings: ["INSTRUCTORS={list}"], scene)
}

// ## Every route

// A customer is one class.
fn set_up_class(name: Str) -> Customer {
  class = sign_up_class(name).new_game()
  Class { prof, ann, bo, .. } = class
  _ = class.go_to_day(1)
  for lab in [ann, bo] {
    _ = lab.post("{class.game}/studies", planned_order)
    _ = class.order(lab, "moss", ["snails", "kale"], 40)
  }

  _ = class.predict(ann, 2, "snails", "no_effect")
  _ = class.go_to_day(2)
  _ = class.note(ann, 2, "kale")
  _ = class.make_claim(ann, 1, "moss")
  _ = class.make_claim(ann, 2, "snails", [2])
  _ = class.make_claim(ann, 2, "kale", [2, 3])
  _ = class.challenge(bo, 1, 2)
  _ = class.shelve(bo, 2)
  _ = class.defend(ann, 2, 80)

  // A second game is played to its end, so that there's a report to read.
  created = prof.post("/games", `{"title":"Last term","variable_count":3,"day_minutes":60}`)
  past = class.enroll_in(created, labs: 1)
  _ = past.go_to_day(1)
  _ = past.order(ann, created.text_at("variables.0"), [created.text_at("variables.1")], 10)
  _ = past.go_to_day(2)
  _ = past.end()

  // The access test doesn't find a request that works for these by itself.
  expect ann.get("{past.game}/report").status() == 200
  for list in [
    "/games",
    "{class.game}/papers",
    "{class.game}/studies",
    "{past.game}/report/shelved",
  ] {
    expect ann.get("{list}?from=").status() == 200
  }

  spare = log_in("{name}prof")
  Customer { people: [prof, ann, bo], leavers: [(spare, spare.new_request("POST", "/logout", ""))] }
}

test "each route keeps classes apart" with scenarios {
  set_time_limit(5m)

  // A student may take several classes, so any instructor may enroll any account by its name.
  access_test.run(with_server, set_up_class, [:shared_input("POST /games/:game/labs", "student")])
}

test "no sequence of requests breaks a rule" (seed: request_search.Seed) with scenarios {
  set_time_limit(5m)
  request_search.run(with_server, seed, set_up_class)
}
