// These tests run the real server on a simulated network, disk and clock.
import tasks
import server/access_test { Customer }
import server/request_search
import server/rules
import server/scenarios { Reply, TestClient, day, kill, minute, power_loss, start, wait }
import server/two_worlds
import ./scenes/helpers {
  Class, create_game, create_game_in, keyed, log_in, new_class, planned_order, refusal, sign_up,
  sign_up_class,
}
import ./scenes/openings {
  class_after_opening, class_with_one_claim, class_with_one_discovery, class_with_results,
}
import ./scenes/worlds { meadow, other_swamp, swamp }

// ## Starting the server

// `list` is the value of INSTRUCTORS.
pub fn with_instructors(list: Str, scene: fn()) {
  scenarios.run(main, settings: ["INSTRUCTORS={list}"], scene)
}

// Most scenes run in this. It lists prof, and the instructor of each of the access test's classes.
pub fn with_server(scene: fn()) {
  customers = access_test.names.map(name => "{name}prof").join(",")
  with_instructors("prof,{customers}", scene)
}

// Stored data may have accounts whose names signing up would now refuse.
fn add_older_accounts() {
  with saved_state.Store = database.open() {
    for name in ["prof@uni.example", "ann@uni.example", "@bo"] {
      password = members.hash_password("a long password", database)
      database.change(rules.no_caller(), (_, tx) => {
        _ = members.add_account(edit tx, name, password, database)
      })
    }
  }
}

fn main_with_older_accounts() -> u8 {
  add_older_accounts() catch _ { panic("couldn't add the older accounts") }
  main()
}

pub fn with_older_accounts(list: Str, scene: fn()) {
  scenarios.run(main_with_older_accounts, settings: ["INSTRUCTORS={list}"], scene)
}

// ## Secrets and failures

// These tests need small studies, since they try every reading that they see as an input.

// This plays twice, and Ann does her hidden work in only one of the worlds. Then the others try
// every route, and the test fails if they're sent anything different.
test "until the reveal, nobody can tell that Ann has shelved a study" with scenarios {
  set_time_limit(5m)
  two_worlds.run(with_server, except: ["POST /games/:game/reveal"], worlds => {
    class = new_class(swamp)
    Class { prof, ann, bo, .. } = class
    _ = class.go_to_day(1)
    _ = class.order(ann, "rain", ["snails"], 10)
    _ = worlds.secretly(
      owner: ann,
      outsiders: [bo, prof],
      () => class.order(ann, "rain", ["moss"], 10),
    )
    _ = class.order(bo, "rain", ["moss", "snails"], 10)
    _ = class.go_to_day(2)
    _ = worlds.secretly(owner: ann, outsiders: [bo, prof], () => class.shelve(ann, 2))
    expect class.make_claim(ann, 1, "snails").status() == 201
    expect class.challenge(bo, 1, 1).status() == 201
    expect class.note(bo, 1, "moss").status() == 201
    expect class.make_claim(bo, 1, "moss").status() == 201
  })
}

// In the first world she has found the effect on snails too, and Bo goes on to claim it.
test "until the reveal, nobody can tell what else Ann's published study measured" with scenarios {
  set_time_limit(5m)
  two_worlds.run(with_server, except: ["POST /games/:game/reveal"], worlds => {
    class = new_class(swamp)
    Class { prof, ann, bo, .. } = class
    _ = class.go_to_day(1)
    _ = worlds.secretly_either(
      owner: ann,
      outsiders: [bo, prof],
      () => class.order(ann, "rain", ["moss", "snails"], 10),
      () => class.order(ann, "rain", ["moss"], 10),
    )
    _ = class.order(bo, "rain", ["moss", "snails"], 10)
    _ = class.go_to_day(2)
    expect class.make_claim(ann, 1, "moss").status() == 201
    expect class.shelve(bo, 1).status() == 200
    expect class.challenge(bo, 1, 1).status() == 201
    expect class.note(bo, 1, "snails").status() == 201
    expect class.make_claim(bo, 1, "snails", [1]).status() == 201
  })
}

// Bo studies only what the two swamps share, and Ann keeps what she finds about snails to herself.
test "until the reveal, nobody can tell a true effect that they haven't studied" with scenarios {
  set_time_limit(5m)
  two_worlds.run(with_server, except: ["POST /games/:game/reveal"], worlds => {
    people = sign_up_class()
    Class { prof, ann, bo, .. } = people
    created = worlds.secretly_either(
      owner: ann,
      outsiders: [bo, prof],
      () => create_game_in(prof, swamp),
      () => create_game_in(prof, other_swamp),
    )
    class = people.enroll_in(created)
    _ = class.go_to_day(1)
    _ = class.order(ann, "rain", ["moss", "snails"], 10)
    _ = class.order(bo, "rain", ["moss"], 10)
    _ = class.go_to_day(2)
    expect class.shelve(bo, 1).status() == 200
    expect class.note(bo, 1, "moss").status() == 201
    expect class.make_claim(bo, 1, "moss").status() == 201
    expect class.challenge(ann, 1, 2).status() == 201
  })
}

test "until the day ends, nobody can tell that Ann is defending her claim" with scenarios {
  set_time_limit(5m)
  two_worlds.run(with_server, except: ["POST /games/:game/days"], worlds => {
    class = new_class(swamp)
    Class { prof, ann, bo, .. } = class
    _ = class.go_to_day(1)
    _ = class.order(ann, "rain", ["moss"], 10)
    _ = class.order(bo, "rain", ["moss", "snails"], 10)
    _ = class.go_to_day(2)
    expect class.make_claim(ann, 1, "moss").status() == 201
    _ = worlds.secretly(owner: ann, outsiders: [bo, prof], () => class.defend(ann, 1, 20))
    expect refusal(class.defend(bo, 1, 20)) == (403, "not_author")
    expect class.shelve(bo, 1).status() == 200
    expect class.note(bo, 1, "moss").status() == 201
    expect class.challenge(bo, 1, 1).status() == 201
    expect class.make_claim(bo, 1, "snails", [1]).status() == 201
    expect class.defend(bo, 4, 10).status() == 201
  })
}

// This runs many times, each with a different fault: a crash, a power loss, a full disk or a failed
// sync. A client that got no answer then sends the same request again.
test "whatever fails, a study is paid for once and its sample is pooled once" with scenarios {
  with_server(() => {
    class = class_with_results()
    ann = class.ann
    balance = class.balance(ann)
    orderer = keyed(ann, "order")
    replies = simulate(() => [
      class.order(orderer, "rain", ["kale"], 10),
      class.go_to_day(4),
      class.note(ann, 1, "moss"),
    ])

    expect class.order(orderer, "rain", ["kale"], 10).int_at("number") == 3
    for (first, again) in [
      (replies[1], class.go_to_day(4)),
      (replies[2], class.note(ann, 1, "moss")),
    ] {
      expect if first.end is :status(200 | 201) {
        again.status() == 409
      } else {
        again.status() is 200 | 201 | 409
      }
    }

    expect class.balance(ann) == balance + 500 - 40
    expect ann.get("{class.game}/papers").int_at("papers.size") == 1
    expect ann.get("{class.game}/evidence").int_at("evidence.0.pooled.group_size") == 60
  })
}

test "whatever fails as the day ends, a defense has its data just when it has its paper"
    with scenarios {
  ends_early = each(true, false)
  with_server(() => {
    class = class_with_one_claim()
    Class { game, ann, .. } = class
    _ = class.defend(ann, 1, 60)
    if not ends_early { wait(day - minute) }
    simulate(() => if ends_early { _ = class.go_to_day(3) } else { wait(2 * minute) })

    papers_before = class.defense_papers()
    has_data = ann.get("{game}/studies/2/data").status() == 200
    expect papers_before <= Int(has_data) <= class.defense_papers()

    _ = class.go_to_day(3)
    power_loss()
    start([])
    expect class.defense_papers() == 1 and class.standings() == [20]
    expect ann.get("{game}/evidence").int_at("evidence.0.pooled.group_size") == 120
    expect ann.get("{game}/studies/2").json_at("results.moss")
      == ann.get("{game}/papers").json_at("papers.1.result")
  })
}

test "whatever fails as the drawers are opened, the report counts each sample once" with scenarios {
  with_server(() => {
    class = class_with_results()
    _ = class.note(class.ann, 1, "moss")
    _ = simulate(() => [class.end(), class.prof.get("{class.game}/report")])
    _ = class.end()
    wait(2 * minute)
    final = class.prof.get("{class.game}/report")
    expect final.int_at("summary.published_samples") == 1
    expect final.int_at("summary.shelved_samples") == 4
  })
}

// ## Idempotency keys

test "a key lasts 30 days from its first use, across restarts, and then counts as new"
    with scenarios {
  with_server(() => {
    class = new_class(meadow, days: 60)
    _ = class.go_to_day(1)
    first = class.order(keyed(class.ann, "k"), "rain", ["moss"], 200)

    // These end 25 hours, 29 days and just under 30 days after the first use.
    for pause in [25h, 29 * day - 25h, day - 5m] {
      wait(pause)
      again = class.order(keyed(class.ann, "k"), "rain", ["moss"], 200)
      expect class.spent(class.ann) == 420
      expect again.status() == 201 and again.body == first.body
      expect class.ann.get("{class.game}/studies").int_at("studies.size") == 1
      kill()
      start([])
    }

    wait(each(10m, day + 5m))
    expect class.ann.get(class.game).status() == 401  // Her token has lapsed too.
    ann = log_in("ann")
    expect class.order(keyed(ann, "k"), "rain", ["moss"], 200).int_at("number") == 2
    expect class.spent(ann) == 840
  })
}

// Who sends each write under a game's path, and its body, in an order that works in the swamp.
const every_write: List<(Text, Text, Text)> = [
  ("prof", "labs", `{"student":"ann","name":"Ann Lab"}`),
  ("prof", "labs", `{"student":"bo","name":"Bo Lab"}`),
  ("prof", "days", `{"day":1}`),
  ("ann", "studies", `{"cause":"rain","outcomes":["moss"],"group_size":10}`),
  ("bo", "studies", `{"cause":"rain","outcomes":["moss"],"group_size":10}`),
  ("ann", "studies/1/prediction", `{"outcome":"moss","expects":"raises"}`),
  ("prof", "days", `{"day":2}`),
  ("bo", "studies/1/shelve", ""),
  ("ann", "claims", `{"study":1,"outcome":"moss"}`),
  ("bo", "notes", `{"study":1,"outcome":"moss"}`),
  ("bo", "claims/1/challenges", `{"study":1}`),
  ("ann", "claims/1/defense", `{"group_size":10}`),
  ("prof", "reveal", `{"early":true}`),
]

type HoursLeft = Int where 1 <= it <= 720

test "any write that's retried within 30 days gets its first reply, even after a new login" (
  hours_left: HoursLeft,
  loses_power: Bool,
) with scenarios {
  with_server(() => {
    for name in ["prof", "ann", "bo"] { _ = sign_up(name) }
    created = create_game_in(keyed(log_in("prof"), "new"), swamp)
    first = send_every_write(created)
    expect first.all(((status, _)) => status is 200 | 201)

    if loses_power { power_loss() }
    wait(30 * day - hours_left * 1h)
    if loses_power { start([]) }
    expect create_game_in(keyed(log_in("prof"), "new"), swamp).body == created.body
    expect send_every_write(created) == first
  })
}

fn send_every_write(created: Reply) -> List<(Int, Text)> {
  List.filled_by(every_write.size, at => {
    (name, path, body) = every_write[at]
    reply = keyed(log_in(name), "key {at}").post("/games/{created.text_at("id")}/{path}", body)
    (reply.status(), reply.body)
  })
}

fn Class.use_up_keys(self, lab: TestClient, count: Int) {
  for at in 0..count { expect @shelve(keyed(lab, "shelve {at}"), 1).status() == 200 }
}

test "an account has at most 5,000 keys, and all else still works past that" with scenarios {
  set_time_limit(5m)
  with_server(() => {
    class = class_after_opening()
    di = class.di
    class.use_up_keys(di, 5_000)
    expect class.order(keyed(di, "one more"), "rain", ["moss"], 10).status() == 429
    expect class.spent(di) == 420
    expect class.shelve(keyed(di, "shelve 0"), 1).status() == 200
    expect class.order(di, "rain", ["moss"], 10).status() == 201
    expect class.order(keyed(class.bo, "one more"), "rain", ["moss"], 10).status() == 201
  })
}

test "no other route, game, login, restart or race gets an account more keys, until some lapse"
    with scenarios {
  set_time_limit(5m)
  with_server(() => {
    class = class_with_one_discovery()
    Class { game, ann, bo, .. } = class
    other = class.new_game(swamp, days: 60)
    _ = other.go_to_day(1)
    _ = class.make_claim(bo, 1, "moss")
    expect other.order(keyed(ann, "oldest"), "rain", ["moss"], 10).status() == 201

    wait(2 * day)
    class.use_up_keys(ann, 4_997)
    raced = tasks.map_index(4, at => other.shelve(keyed(ann, "race {at}"), 1).status())
    expect raced.sorted() == [200, 200, 429, 429]

    power_loss()
    start(["INSTRUCTORS=ann"])
    wait(27 * day)
    flooder = keyed(log_in("ann"), "one more")
    expect refusal(create_game(flooder)) == (429, "too_many")
    for (_, path, body) in every_write {
      for played in [game, other.game] {
        expect refusal(flooder.post("{played}/{path}", body)) == (429, "too_many")
      }
    }

    expect other.spent(ann) == 40 and class.standings() == [10]

    wait(day + 5m)  // Just the oldest key has now lapsed.
    expect class.shelve(flooder, 1).status() == 200
    expect class.shelve(keyed(log_in("ann"), "two more"), 1).status() == 429
  })
}

// ## Every route

// A customer is one class. The next tests find each route by themselves.
fn set_up_class(name: Str) -> Customer {
  class = sign_up_class(name).new_game()
  Class { prof, ann, bo, .. } = class
  _ = class.go_to_day(1)
  for lab in [ann, bo] {
    _ = lab.post("{class.game}/studies", planned_order)
    _ = class.order(lab, "moss", ["snails", "kale"], 40)
  }

  _ = class.predict(ann, 2, "snails", "no_effect")
  _ = class.go_to_day(2)
  _ = class.note(ann, 2, "kale")
  _ = class.make_claim(ann, 1, "moss")
  _ = class.make_claim(ann, 2, "snails", [2])
  _ = class.make_claim(ann, 2, "kale", [2, 3])
  _ = class.challenge(bo, 1, 2)
  _ = class.shelve(bo, 2)
  _ = class.defend(ann, 2, 80)

  // A second game is played to its end, so that there's a report to read.
  created = prof.post("/games", `{"title":"Last term","variable_count":3,"day_minutes":60}`)
  past = class.enroll_in(created, labs: 1)
  _ = past.go_to_day(1)
  _ = past.order(ann, created.text_at("variables.0"), [created.text_at("variables.1")], 10)
  _ = past.go_to_day(2)
  _ = past.end()

  // The access test doesn't find a request that works for these by itself.
  expect ann.get("{past.game}/report").status() == 200
  for list in [
    "/games",
    "{class.game}/papers",
    "{class.game}/studies",
    "{past.game}/report/shelved",
  ] {
    expect ann.get("{list}?from=").status() == 200
  }

  spare = log_in("{name}prof")
  Customer { people: [prof, ann, bo], leavers: [(spare, spare.new_request("POST", "/logout", ""))] }
}

test "each route keeps classes apart" with scenarios {
  set_time_limit(5m)

  // A student may take several classes, so any instructor may enroll any account by its name.
  access_test.run(with_server, set_up_class, [:shared_input("POST /games/:game/labs", "student")])
}

test "no sequence of requests breaks a rule" (seed: request_search.Seed) with scenarios {
  set_time_limit(5m)
  request_search.run(with_server, seed, set_up_class)
}
