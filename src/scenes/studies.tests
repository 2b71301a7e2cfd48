// Ordering studies, paying for them and predicting what they find.
import tasks
import server/scenarios { day, minute, move_clock, power_loss, start, wait }
import ../main { with_server }
import ./helpers { Class, enroll, new_class, planned_order, refusal }
import ./worlds { lawn }

with scenarios

// ## Studies

test "a lab can spend its grants to the last credit, and no further" {
  with_server(() => {
    class = new_class()
    ann = class.ann
    expect refusal(class.order(ann, "rain", ["moss"], 10)) == (409, "not_started")
    _ = class.go_to_day(1)
    expect class.order(ann, "rain", ["moss", "owls"], 50).int_at("cost") == 220
    expect refusal(class.order(ann, "rain", ["moss"], 131)) == (409, "over_budget")
    expect class.order(ann, "rain", ["moss"], 130).int_at("number") == 2
    expect class.balance(ann) == 0
    class.skip_to_day(6)
    expect class.balance(ann) == 2_500 and class.balance(class.bo) == 3_000
    expect refusal(class.order(ann, "rain", ["moss"], 10)) == (409, "last_day")
  })
}

test "a lab that's enrolled late gets the grants that it missed" {
  with_server(() => {
    class = new_class(lawn, labs: 0)
    Class { game, prof, ann, .. } = class
    class.skip_to_day(3)
    expect enroll(prof, game, "ann", "Ann Lab").status() == 201
    expect ann.get("{game}/budget").body == `{"granted":1500,"spent":0,"balance":1500}`
    expect class.order(ann, "rain", ["moss"], 500).int_at("cost") == 1_020
    expect class.balance(ann) == 480
  })
}

test "a study needs a sound design, and only its lab can see it" {
  with_server(() => {
    class = new_class()
    Class { game, prof, ann, bo, .. } = class
    _ = class.go_to_day(1)
    expect refusal(class.order(ann, "rain", ["yeti"], 10)) == (400, "unknown_variable")
    expect refusal(class.order(ann, "yeti", ["rain"], 10)) == (400, "unknown_variable")
    expect refusal(class.order(ann, "rain", ["rain"], 10)) == (400, "own_outcome")
    expect class.order(ann, "rain", ["moss", "moss"], 10).status() == 400
    expect class.order(ann, "rain", [], 10).status() == 400
    expect class.order(ann, "rain", ["moss"], 9).status() == 400
    expect refusal(class.order(prof, "rain", ["moss"], 10)) == (403, "not_a_lab")
    expect class.order(ann, "rain", ["moss"], 10).status() == 201
    expect ann.get("{game}/studies").text_at("studies.0.cause") == "rain"
    expect bo.get("{game}/studies").int_at("studies.size") == 0
    expect bo.get("{game}/studies/1").status() == 404
    expect prof.get("{game}/studies/1").status() == 403
  })
}

test "a lab has at most 20 studies running" {
  with_server(() => {
    class = new_class()
    class.skip_to_day(2)
    for _ in 0..20 {
      expect class.order(class.ann, "rain", ["moss"], 10).status() == 201
    }

    expect refusal(class.order(class.ann, "rain", ["moss"], 10)) == (409, "too_many_running")
    _ = class.go_to_day(3)
    expect class.order(class.ann, "rain", ["moss"], 10).status() == 201
  })
}

test "results come the next day, follow the world, and never change" {
  with_server(() => {
    class = new_class()
    Class { game, ann, bo, .. } = class
    _ = class.go_to_day(1)
    for lab in [ann, bo] { _ = class.order(lab, "rain", ["moss", "kale", "owls"], 80) }
    wait(day - minute)
    expect ann.get("{game}/studies/1").json_at("results") == "null"
    expect refusal(ann.get("{game}/studies/1/data")) == (409, "still_running")

    wait(2 * minute)
    study = ann.get("{game}/studies/1")
    expect study.text_at("results.moss.finding") == "raises"
    expect study.text_at("results.kale.finding") == "lowers"
    expect study.json_at("results.owls.effect").to_float() is some(effect) and effect.abs() < 60.0
    readings = ann.get("{game}/studies/1/data")
    expect readings.int_at("owls.treated.size") == 80
    expect readings.body != bo.get("{game}/studies/1/data").body

    power_loss()
    start([])
    wait(day)
    expect ann.get("{game}/studies/1").body == study.body
  })
}

test "orders that race can't overspend" {
  with_server(() => {
    class = new_class()
    _ = class.go_to_day(1)
    statuses = simulate(only: [], () => {
      tasks.map_index(3, _ => class.order(class.ann, "rain", ["moss"], 100).status())
    })

    expect statuses.sorted() == [201, 201, 409] and class.balance(class.ann) == 60
  })
}

// ## Predictions

test "a prediction counts only before the data exists, whatever the clock says" {
  with_server(() => {
    class = new_class()
    ann = class.ann
    _ = class.go_to_day(1)
    for _ in 0..3 { _ = class.order(ann, "rain", ["moss", "owls"], 10) }
    wait(day - minute)
    expect refusal(class.predict(ann, 1, "kale", "raises")) == (400, "not_measured")
    expect class.predict(ann, 1, "moss", "raises").json_at("prediction.in_advance") == "true"
    expect refusal(class.predict(ann, 1, "owls", "raises")) == (409, "already_predicted")

    wait(2 * minute)
    expect class.predict(ann, 2, "moss", "raises").json_at("prediction.in_advance") == "false"
    move_clock(-day)
    expect class.predict(ann, 3, "moss", "raises").json_at("prediction.in_advance") == "false"
    expect ann.get("{class.game}/studies/1").json_at("prediction.in_advance") == "true"
  })
}

// If it could, its data would in effect exist before its prediction.
test "a lab can't preview its data by running the same study in another game" {
  with_server(() => {
    class = new_class()
    (ann, rehearsal) = (class.ann, class.new_game())
    readings = [rehearsal, class].map(played => {
      _ = played.go_to_day(1)
      _ = played.order(ann, "rain", ["moss"], 10)
      _ = played.go_to_day(2)
      ann.get("{played.game}/studies/1/data").json_at("moss.control")
    })

    expect readings[0] != readings[1]
  })
}

test "an order can carry its prediction, and costs nothing if that's refused" {
  with_server(() => {
    class = new_class()
    _ = class.go_to_day(1)
    path = "{class.game}/studies"
    expect class.ann.post(path, planned_order.replace(`["moss"]`, `["owls"]`)).status() == 400
    expect class.balance(class.ann) == 500
    expect class.ann.post(path, planned_order).json_at("prediction.in_advance") == "true"
  })
}

test "a lab that glimpses its data as the day ends can't then predict in advance" {
  with_server(() => {
    class = new_class()
    _ = class.go_to_day(1)
    _ = class.order(class.ann, "rain", ["moss"], 10)
    _ = simulate(only: [], () => tasks.map_index(2, who => {
      if who == 0 { return class.go_to_day(2) }
      has_seen = class.ann.get("{class.game}/studies/1/data").status() == 200
      filed = class.predict(class.ann, 1, "moss", "raises")
      in_advance = filed.json_at("prediction.in_advance") == "true"
      expect not (has_seen and in_advance) and in_advance == (filed.json_at("results") == "null")
      filed
    }))
  })
}
