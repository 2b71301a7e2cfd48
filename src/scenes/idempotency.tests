// Retrying a write under its key, and the limit on keys.
import tasks
import server/scenarios { Reply, TestClient, day, kill, power_loss, start, wait }
import ../main { with_server }
import ./helpers { Class, create_game, create_game_in, keyed, log_in, new_class, refusal, sign_up }
import ./openings { class_after_opening, class_with_one_discovery }
import ./worlds { lawn, meadow, swamp }

with scenarios

test "a key lasts 30 days from its first use, across restarts, and then counts as new" {
  with_server(() => {
    class = new_class(meadow, days: 60)
    _ = class.go_to_day(1)
    first = class.order(keyed(class.ann, "k"), "rain", ["moss"], 200)

    // These end 25 hours, 29 days and just under 30 days after the first use.
    for pause in [25h, 29 * day - 25h, day - 5m] {
      wait(pause)
      again = class.order(keyed(class.ann, "k"), "rain", ["moss"], 200)
      expect class.spent(class.ann) == 420
      expect again.status() == 201 and again.body == first.body
      expect class.ann.get("{class.game}/studies").int_at("studies.size") == 1
      kill()
      start([])
    }

    wait(each(10m, day + 5m))
    expect class.ann.get(class.game).status() == 401  // Her token has lapsed too.
    ann = log_in("ann")
    expect class.order(keyed(ann, "k"), "rain", ["moss"], 200).int_at("number") == 2
    expect class.spent(ann) == 840
  })
}

test "a refused write doesn't use up its key, and another request can't reuse one" {
  with_server(() => {
    class = new_class(lawn)
    ann = keyed(class.ann, "k")
    expect refusal(class.order(ann, "rain", ["moss"], 10)) == (409, "not_started")
    class.skip_to_day(1)
    first = class.order(ann, "rain", ["moss"], 10)
    expect first.status() == 201 and first.int_at("number") == 1
    expect refusal(class.order(ann, "rain", ["moss"], 20)) == (409, "key_reused")
    again = class.order(ann, "rain", ["moss"], 10)
    expect again.status() == 201 and again.body == first.body
    expect class.spent(class.ann) == 40
  })
}

// Who sends each write under a game's path, and its body, in an order that works in the swamp.
const every_write: List<(Text, Text, Text)> = [
  ("prof", "labs", `{"student":"ann","name":"Ann Lab"}`),
  ("prof", "labs", `{"student":"bo","name":"Bo Lab"}`),
  ("prof", "days", `{"day":1}`),
  ("ann", "studies", `{"cause":"rain","outcomes":["moss"],"group_size":10}`),
  ("bo", "studies", `{"cause":"rain","outcomes":["moss"],"group_size":10}`),
  ("ann", "studies/1/prediction", `{"outcome":"moss","expects":"raises"}`),
  ("prof", "days", `{"day":2}`),
  ("bo", "studies/1/shelve", ""),
  ("ann", "claims", `{"study":1,"outcome":"moss"}`),
  ("bo", "notes", `{"study":1,"outcome":"moss"}`),
  ("bo", "claims/1/challenges", `{"study":1}`),
  ("ann", "claims/1/defense", `{"group_size":10}`),
  ("prof", "reveal", `{"early":true}`),
]

type HoursLeft = Int where 1 <= it <= 720

test "any write that's retried within 30 days gets its first reply, even after a new login" (
  hours_left: HoursLeft,
  loses_power: Bool,
) {
  with_server(() => {
    for name in ["prof", "ann", "bo"] { _ = sign_up(name) }
    created = create_game_in(keyed(log_in("prof"), "new"), swamp)
    first = send_every_write(created)
    expect first.all(((status, _)) => status is 200 | 201)

    if loses_power { power_loss() }
    wait(30 * day - hours_left * 1h)
    if loses_power { start([]) }
    expect create_game_in(keyed(log_in("prof"), "new"), swamp).body == created.body
    expect send_every_write(created) == first
  })
}

fn send_every_write(created: Reply) -> List<(Int, Text)> {
  List.filled_by(every_write.size, at => {
    (name, path, body) = every_write[at]
    reply = keyed(log_in(name), "key {at}").post("/games/{created.text_at("id")}/{path}", body)
    (reply.status(), reply.body)
  })
}

fn Class.use_up_keys(self, lab: TestClient, count: Int) {
  for at in 0..count { expect @shelve(keyed(lab, "shelve {at}"), 1).status() == 200 }
}

test "an account has at most 5,000 keys, and all else still works past that" {
  set_time_limit(5m)
  with_server(() => {
    class = class_after_opening()
    di = class.di
    class.use_up_keys(di, 5_000)
    expect class.order(keyed(di, "one more"), "rain", ["moss"], 10).status() == 429
    expect class.spent(di) == 420
    expect class.shelve(keyed(di, "shelve 0"), 1).status() == 200
    expect class.order(di, "rain", ["moss"], 10).status() == 201
    expect class.order(keyed(class.bo, "one more"), "rain", ["moss"], 10).status() == 201
  })
}

test "no other route, game, login, restart or race gets an account more keys, until some lapse" {
  set_time_limit(5m)
  with_server(() => {
    class = class_with_one_discovery()
    Class { game, ann, bo, .. } = class
    other = class.new_game(swamp, days: 60)
    _ = other.go_to_day(1)
    _ = class.make_claim(bo, 1, "moss")
    expect other.order(keyed(ann, "oldest"), "rain", ["moss"], 10).status() == 201

    wait(2 * day)
    class.use_up_keys(ann, 4_997)
    raced = tasks.map_index(4, at => other.shelve(keyed(ann, "race {at}"), 1).status())
    expect raced.sorted() == [200, 200, 429, 429]

    power_loss()
    start(["INSTRUCTORS=ann"])
    wait(27 * day)
    flooder = keyed(log_in("ann"), "one more")
    expect refusal(create_game(flooder)) == (429, "too_many")
    for (_, path, body) in every_write {
      for played in [game, other.game] {
        expect refusal(flooder.post("{played}/{path}", body)) == (429, "too_many")
      }
    }

    expect other.spent(ann) == 40 and class.standings() == [10]

    wait(day + 5m)  // Just the oldest key has now lapsed.
    expect class.shelve(flooder, 1).status() == 200
    expect class.shelve(keyed(log_in("ann"), "two more"), 1).status() == 429
  })
}
