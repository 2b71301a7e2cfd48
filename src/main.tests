// These tests run the real server on a simulated network, disk and clock.
import json
import tasks
import server/access_test { Customer }
import server/request_search
import server/rules
import server/scenarios { Reply, TestClient, day, kill, minute, power_loss, start, wait }
import server/two_worlds
import ./game { Days }
import ./scenes/helpers {
  Class, create_game, create_game_in, enroll, keyed, log_in, new_class, planned_order, refusal,
  sign_up, sign_up_class,
}
import ./scenes/openings {
  class_after_opening, class_with_failed_challenge, class_with_one_claim, class_with_one_discovery,
  class_with_results, cy_challenges_on_day, replay_until, try_challenged_opening, try_opening,
}
import ./scenes/worlds { meadow, other_swamp, swamp }

// ## Starting the server

// `list` is the value of INSTRUCTORS.
pub fn with_instructors(list: Str, scene: fn()) {
  scenarios.run(main, settings: ["INSTRUCTORS={list}"], scene)
}

// Most scenes run in this. It lists prof, and the instructor of each of the access test's classes.
pub fn with_server(scene: fn()) {
  customers = access_test.names.map(name => "{name}prof").join(",")
  with_instructors("prof,{customers}", scene)
}

// Stored data may have accounts whose names signing up would now refuse.
fn add_older_accounts() {
  with saved_state.Store = database.open() {
    for name in ["prof@uni.example", "ann@uni.example", "@bo"] {
      password = members.hash_password("a long password", database)
      database.change(rules.no_caller(), (_, tx) => {
        _ = members.add_account(edit tx, name, password, database)
      })
    }
  }
}

fn main_with_older_accounts() -> u8 {
  add_older_accounts() catch _ { panic("couldn't add the older accounts") }
  main()
}

pub fn with_older_accounts(list: Str, scene: fn()) {
  scenarios.run(main_with_older_accounts, settings: ["INSTRUCTORS={list}"], scene)
}

// ## The reveal

test "an early reveal that isn't confirmed changes nothing, and shows nothing of what's running"
    with scenarios {
  with_server(() => {
    class = class_with_failed_challenge()
    idle = replay_until(class, other => try_challenged_opening(other))
    Class { game, prof, ann, .. } = class
    expect class.defend(ann, 1, 100).status() == 201
    for body in ["", `{}`, `{"early":false}`] {
      refused = class.send_reveal(body)
      expect refused.status() == 409 and refused.text_at("error") == "not_last_day"
      expect refused.body == idle.send_reveal(body).body
      for advice in ["can't be undone", "running studies get no data", `{"early": true}`] {
        expect refused.text_at("message").contains(advice)
      }
    }

    for body in [`{}`, `{"early":true}`] {
      expect refusal(ann.post("{game}/reveal", body)) == (403, "not_instructor")
    }

    expect sign_up("eve").post("{game}/reveal", `{}`).status() == 404
    expect refusal(prof.get("{game}/report")) == (409, "not_revealed")
    expect class.go_to_day(3).status() == 200 and class.defense_papers() == 1
  })
}

test "a malformed reveal is refused, even on the last day" with scenarios {
  today = each(2, 6)
  with_server(() => {
    class = new_class()
    class.skip_to_day(today)
    for body in [
      `{"early":"yes"}`,
      `{"early":"true"}`,
      `{"early":1}`,
      `{"early":null}`,
      `{"early":false,"early":true}`,
      `{"erly":true}`,
      "nonsense",
      "true",
      "null",
      " ",
    ] {
      expect class.send_reveal(body).status() == 400
    }

    expect class.prof.post("{class.game}/reveal", "early=true", :form).status() == 400
    expect refusal(class.prof.get("{class.game}/report")) == (409, "not_revealed")
  })
}

test "a reveal has to be confirmed on day 0" with scenarios {
  with_server(() => {
    class = new_class()
    expect refusal(class.send_reveal(`{}`)) == (409, "not_last_day")
    expect class.send_reveal(`{"early":true}`).status() == 200
    expect refusal(class.send_reveal(`{}`)) == (409, "game_over")
  })
}

test "a reveal needs no confirming once the last day has come" with scenarios {
  body = each("", `{}`, `{"early":false}`, `{"early":true}`)
  with_server(() => {
    class = new_class()
    class.skip_to_day(5)
    expect refusal(class.send_reveal(`{}`)) == (409, "not_last_day")
    class.skip_to_day(6)
    expect class.send_reveal(body).status() == 200
  })
}

type RevealBody = empty | unstated | early(Bool) | quoted(Text)

fn RevealBody.json(self) -> Text {
  match self {
    :empty => ""
    :unstated => `{}`
    :early(is_early) => json.object().put("early", is_early).finish()
    :quoted(words) => json.object().put("early", words).finish()
  }
}

test "a game of any length ends before its last day only if its instructor confirms that" (
  days: Days,
  body: RevealBody,
) with scenarios {
  with_server(() => {
    class = new_class(days: days)
    for today in 0..=days {
      class.skip_to_day(today)
      _ = class.ann.post("{class.game}/reveal", `{"early":true}`)
      _ = class.send_reveal(body.json())
      should_end = body is :early(true) or (today == days and body is not :quoted(_))
      expect class.ann.get(class.game).json_at("revealed") == "{should_end}"
      if should_end { break }
    }
  })
}

test "the instructor's reveal ends the game for good" with scenarios {
  with_server(() => {
    class = class_with_results()
    Class { game, prof, ann, bo, .. } = class
    _ = class.make_claim(ann, 1, "moss")
    _ = class.order(ann, "rain", ["kale"], 10)
    expect ann.post("{game}/reveal", "").status() == 403
    expect class.end().json_at("revealed") == "true"
    for reply in [
      class.end(),
      class.go_to_day(4),
      enroll(prof, game, "cy", "Cy Lab"),
      class.order(ann, "rain", ["moss"], 10),
      class.predict(ann, 3, "kale", "lowers"),
      class.shelve(bo, 1),
      class.note(bo, 1, "moss"),
      class.make_claim(bo, 2, "snails"),
      class.challenge(bo, 1, 1),
      class.defend(ann, 1, 60),
    ] {
      expect refusal(reply) == (409, "game_over")
    }

    wait(2 * day)
    expect ann.get(game).int_at("day") == 3
    expect ann.get("{game}/studies/3").json_at("results") == "null"
  })
}

test "the report sets the field's beliefs beside the truth and the shelved results" with scenarios {
  with_server(() => {
    class = class_with_results()
    Class { game, prof, ann, bo, .. } = class
    paper = class.make_claim(ann, 1, "moss")
    _ = class.shelve(bo, 1)
    for client in [prof, ann] {
      expect refusal(client.get("{game}/report")) == (409, "not_revealed")
      expect refusal(client.get("{game}/report/shelved")) == (409, "not_revealed")
    }

    _ = class.end()
    final = prof.get("{game}/report")
    expect bo.get("{game}/report").body == final.body
    expect final.json_at("summary.verdicts")
      == `{"right":1,"missed":0,"false_positive":0,"wrong_direction":0,"no_data":6}`
    flukes = if class.finding(ann, 1, "owls") == "no_effect" { 0 } else { 1 }
    expect final.int_at("summary.verdicts_with_shelved.right") == 4 - flukes
    expect final.int_at("summary.verdicts_with_shelved.false_positive") == flukes
    expect final.int_at("summary.shelved_samples") == 4 and final.int_at("links.size") == 3

    // This one is about rain and moss.
    shelved = bo.get("{game}/studies/1").json_at("results.moss")
    expect final.int_at("questions.3.true_effect") == 100
    expect final.json_at("questions.3.published") == paper.json_at("result")
    expect final.json_at("questions.3.shelved") == shelved
    expect final.int_at("questions.3.combined.group_size") == 120

    drawers = prof.get("{game}/report/shelved")
    expect drawers.int_at("shelved.size") == 4 and drawers.body.contains(shelved)

    // Of Ann's first study, it has just the outcome that she left out.
    owls = ann.get("{game}/studies/1").json_at("results.owls")
    expect drawers.body.contains("\"results\":\{\"owls\":{owls}}")
    expect drawers.body.count(`"moss":{`) == 1
    expect prof.get("{game}/evidence").int_at("evidence.0.pooled.samples") == 1
  })
}

test "the report sets a defense beside its claim, and pools it in the last replication"
    with scenarios {
  with_server(() => {
    class = class_with_failed_challenge()
    Class { game, prof, ann, .. } = class
    _ = class.defend(ann, 1, 100)
    _ = class.go_to_day(3)
    _ = class.challenge(class.di, 1, 1)
    _ = class.end()

    final = prof.get("{game}/report")
    effect = prof.get("{game}/papers").json_at("papers.3.result.effect")
    expect final.json_at("claims.0.defense_held") == "true"
    expect final.json_at("claims.0.defense_effect") == effect
    expect final.json_at("claims.0.last_replication_held") == "true"
    expect final.int_at("claims.0.final_standing") == 27
    expect final.int_at("claims.1.final_standing") == 11
    for field in ["defense_held", "defense_effect", "last_replication_held"] {
      expect final.json_at("claims.1.{field}") == "null"
    }
  })
}

test "a defense that's running at the reveal gets no data, paper or refund" with scenarios {
  with_server(() => {
    class = class_with_failed_challenge()
    Class { game, prof, ann, bo, .. } = class
    balance = class.balance(ann)
    defense = class.defend(ann, 1, 100)
    _ = class.end()
    wait(2 * day)
    expect ann.get("{game}/studies/{defense.int_at("number")}").body == defense.body
    expect prof.get("{game}/papers").int_at("papers.size") == 3
    expect class.balance(ann) == balance - 220 and class.standings() == [0, 10]
    for field in ["defense_held", "defense_effect"] {
      expect prof.get("{game}/report").json_at("claims.0.{field}") == "null"
    }

    for number in 1..=3 {
      expect refusal(class.defend(bo, number, 100)) == (409, "game_over")
    }
  })
}

// From day 2, runs small studies of rain on owls until one is a fluke, and returns its claim. It
// waits for one that the rest of the data leans against, so that the rest can't confirm it by luck.
fn Class.claim_a_fluke(self, lab: TestClient, earlier_gap: Int) -> Int {
  var total_gap = earlier_gap
  for today in 2..60 {
    ordered = List.filled_by(12, _ => @order(lab, "rain", ["owls"], 10).int_at("number"))
    _ = @go_to_day(today + 1)
    gaps = ordered.map(study => @gap(lab, study, "owls"))
    total_gap += gaps.sum()
    for at, study in ordered {
      is_alone = gaps[at].sign() != (total_gap - gaps[at]).sign()
      if is_alone and @finding(lab, study, "owls") != "no_effect" {
        return @make_claim(lab, study, "owls").int_at("number")
      }
    }
  }

  panic("696 studies gave no such fluke")
}

test "a fluke stands until the reveal, when the shelved studies weaken it and what it supports"
    with scenarios {
  with_server(() => {
    class = new_class(days: 60)
    Class { game, prof, ann, bo, .. } = class
    _ = class.go_to_day(1)
    _ = class.order(bo, "rain", ["moss"], 60)
    _ = class.order(bo, "rain", ["owls"], 150)
    _ = class.go_to_day(2)
    fluke = class.claim_a_fluke(ann, earlier_gap: class.gap(bo, 2, "owls"))
    _ = class.make_claim(bo, 1, "moss", [fluke])
    _ = class.shelve(bo, 2)
    before = prof.get("{game}/claims")
    expect before.int_at("claims.0.standing") == 10 and before.int_at("claims.1.standing") == 14

    _ = class.end()
    final = prof.get("{game}/report")
    expect final.json_at("claims.0.is_true") == "false"
    expect final.json_at("claims.0.last_replication_held") == "false"
    expect final.json_at("claims.1.last_replication_held") == "null"
    expect final.int_at("claims.0.final_standing") == 0
    expect final.int_at("claims.1.final_standing") == 10
    expect final.int_at("labs.1.false_claims") == 1
    expect final.json_at("labs.0")
      == json.object()
        .put("lab", "Bo Lab")
        .put("true_claims", 1)
        .put("false_claims", 0)
        .put("published_samples", 1)
        .put("shelved_samples", 1)
        .put("reputation", 14)
        .put("final_reputation", 10)
        .finish()
  })
}

// ## Late challenges

// One field of each item in one of the report's lists.
fn Class.reported(self, list: Str, field: Str) -> List<Int> {
  final = @prof.get("{@game}/report")
  List.filled_by(final.int_at("{list}.size"), at => final.int_at("{list}.{at}.{field}"))
}

test "a late challenge is answered by the last replication, in the final standings alone"
    with scenarios {
  with_server(() => {
    class = class_after_opening()
    Class { game, bo, .. } = class
    cy_challenges_on_day(class, 6)
    record = class.public_record(bo)
    expect class.standings() == [0, 10]
    expect bo.get("{game}/claims/1").json_at("replications.0.answered") == "false"

    kill()
    start([])
    expect class.send_reveal("").status() == 200
    expect class.reported("claims", "standing") == [0, 10]
    expect class.reported("claims", "final_standing") == [18, 12]
    expect class.reported("labs", "reputation") == [0, 10, 2, 0]
    expect class.reported("labs", "final_reputation") == [18, 12, 2, 0]
    expect bo.get("{game}/report").text_at("labs.0.lab") == "Ann Lab"
    expect class.public_record(bo) == record
  })
}

test "a late challenge that a defense has answered costs the same in the end" with scenarios {
  with_server(() => {
    class = class_after_opening()
    _ = class.defend(class.ann, 1, 100)
    cy_challenges_on_day(class, 6)
    _ = class.end()
    expect class.reported("claims", "final_standing") == [28, 12]
  })
}

test "a late challenge is one from the day of the reveal, or the day before" with scenarios {
  (challenge_day, reveal_day, standings) =
    each((5, 6, [18, 12]), (4, 6, [10, 10]), (2, 3, [18, 12]), (2, 4, [10, 10]))
  with_server(() => {
    class = class_after_opening()
    cy_challenges_on_day(class, challenge_day)
    class.skip_to_day(reveal_day)
    _ = class.end()
    expect class.reported("claims", "final_standing") == standings
  })
}

// The game is over. Cy challenged on its last day, and a small last replication went this way.
fn class_with_last_replication(has_held: Bool, cy_size: Int) -> Class {
  replay_until(sign_up_class(), class => {
    if not try_opening(class, cy_size, di_size: 10) { return false }
    cy_challenges_on_day(class, 6)
    _ = class.end()
    class.prof.get("{class.game}/report").json_at("claims.0.last_replication_held") == "{has_held}"
  })
}

test "a late challenge is answered only if the last replication holds, and is twice as large"
    with scenarios {
  set_time_limit(120s)
  (has_held, cy_size, standings) =
    each((true, 10, [18, 12]), (false, 10, [-10, 6]), (true, 11, [10, 10]))
  with_server(() => {
    class = class_with_last_replication(has_held, cy_size)
    expect class.reported("claims", "final_standing") == standings
  })
}

// ## Secrets and failures

// These tests need small studies, since they try every reading that they see as an input.

// This plays twice, and Ann does her hidden work in only one of the worlds. Then the others try
// every route, and the test fails if they're sent anything different.
test "until the reveal, nobody can tell that Ann has shelved a study" with scenarios {
  set_time_limit(5m)
  two_worlds.run(with_server, except: ["POST /games/:game/reveal"], worlds => {
    class = new_class(swamp)
    Class { prof, ann, bo, .. } = class
    _ = class.go_to_day(1)
    _ = class.order(ann, "rain", ["snails"], 10)
    _ = worlds.secretly(
      owner: ann,
      outsiders: [bo, prof],
      () => class.order(ann, "rain", ["moss"], 10),
    )
    _ = class.order(bo, "rain", ["moss", "snails"], 10)
    _ = class.go_to_day(2)
    _ = worlds.secretly(owner: ann, outsiders: [bo, prof], () => class.shelve(ann, 2))
    expect class.make_claim(ann, 1, "snails").status() == 201
    expect class.challenge(bo, 1, 1).status() == 201
    expect class.note(bo, 1, "moss").status() == 201
    expect class.make_claim(bo, 1, "moss").status() == 201
  })
}

// In the first world she has found the effect on snails too, and Bo goes on to claim it.
test "until the reveal, nobody can tell what else Ann's published study measured" with scenarios {
  set_time_limit(5m)
  two_worlds.run(with_server, except: ["POST /games/:game/reveal"], worlds => {
    class = new_class(swamp)
    Class { prof, ann, bo, .. } = class
    _ = class.go_to_day(1)
    _ = worlds.secretly_either(
      owner: ann,
      outsiders: [bo, prof],
      () => class.order(ann, "rain", ["moss", "snails"], 10),
      () => class.order(ann, "rain", ["moss"], 10),
    )
    _ = class.order(bo, "rain", ["moss", "snails"], 10)
    _ = class.go_to_day(2)
    expect class.make_claim(ann, 1, "moss").status() == 201
    expect class.shelve(bo, 1).status() == 200
    expect class.challenge(bo, 1, 1).status() == 201
    expect class.note(bo, 1, "snails").status() == 201
    expect class.make_claim(bo, 1, "snails", [1]).status() == 201
  })
}

// Bo studies only what the two swamps share, and Ann keeps what she finds about snails to herself.
test "until the reveal, nobody can tell a true effect that they haven't studied" with scenarios {
  set_time_limit(5m)
  two_worlds.run(with_server, except: ["POST /games/:game/reveal"], worlds => {
    people = sign_up_class()
    Class { prof, ann, bo, .. } = people
    created = worlds.secretly_either(
      owner: ann,
      outsiders: [bo, prof],
      () => create_game_in(prof, swamp),
      () => create_game_in(prof, other_swamp),
    )
    class = people.enroll_in(created)
    _ = class.go_to_day(1)
    _ = class.order(ann, "rain", ["moss", "snails"], 10)
    _ = class.order(bo, "rain", ["moss"], 10)
    _ = class.go_to_day(2)
    expect class.shelve(bo, 1).status() == 200
    expect class.note(bo, 1, "moss").status() == 201
    expect class.make_claim(bo, 1, "moss").status() == 201
    expect class.challenge(ann, 1, 2).status() == 201
  })
}

test "until the day ends, nobody can tell that Ann is defending her claim" with scenarios {
  set_time_limit(5m)
  two_worlds.run(with_server, except: ["POST /games/:game/days"], worlds => {
    class = new_class(swamp)
    Class { prof, ann, bo, .. } = class
    _ = class.go_to_day(1)
    _ = class.order(ann, "rain", ["moss"], 10)
    _ = class.order(bo, "rain", ["moss", "snails"], 10)
    _ = class.go_to_day(2)
    expect class.make_claim(ann, 1, "moss").status() == 201
    _ = worlds.secretly(owner: ann, outsiders: [bo, prof], () => class.defend(ann, 1, 20))
    expect refusal(class.defend(bo, 1, 20)) == (403, "not_author")
    expect class.shelve(bo, 1).status() == 200
    expect class.note(bo, 1, "moss").status() == 201
    expect class.challenge(bo, 1, 1).status() == 201
    expect class.make_claim(bo, 1, "snails", [1]).status() == 201
    expect class.defend(bo, 4, 10).status() == 201
  })
}

// This runs many times, each with a different fault: a crash, a power loss, a full disk or a failed
// sync. A client that got no answer then sends the same request again.
test "whatever fails, a study is paid for once and its sample is pooled once" with scenarios {
  with_server(() => {
    class = class_with_results()
    ann = class.ann
    balance = class.balance(ann)
    orderer = keyed(ann, "order")
    replies = simulate(() => [
      class.order(orderer, "rain", ["kale"], 10),
      class.go_to_day(4),
      class.note(ann, 1, "moss"),
    ])

    expect class.order(orderer, "rain", ["kale"], 10).int_at("number") == 3
    for (first, again) in [
      (replies[1], class.go_to_day(4)),
      (replies[2], class.note(ann, 1, "moss")),
    ] {
      expect if first.end is :status(200 | 201) {
        again.status() == 409
      } else {
        again.status() is 200 | 201 | 409
      }
    }

    expect class.balance(ann) == balance + 500 - 40
    expect ann.get("{class.game}/papers").int_at("papers.size") == 1
    expect ann.get("{class.game}/evidence").int_at("evidence.0.pooled.group_size") == 60
  })
}

test "whatever fails as the day ends, a defense has its data just when it has its paper"
    with scenarios {
  ends_early = each(true, false)
  with_server(() => {
    class = class_with_one_claim()
    Class { game, ann, .. } = class
    _ = class.defend(ann, 1, 60)
    if not ends_early { wait(day - minute) }
    simulate(() => if ends_early { _ = class.go_to_day(3) } else { wait(2 * minute) })

    papers_before = class.defense_papers()
    has_data = ann.get("{game}/studies/2/data").status() == 200
    expect papers_before <= Int(has_data) <= class.defense_papers()

    _ = class.go_to_day(3)
    power_loss()
    start([])
    expect class.defense_papers() == 1 and class.standings() == [20]
    expect ann.get("{game}/evidence").int_at("evidence.0.pooled.group_size") == 120
    expect ann.get("{game}/studies/2").json_at("results.moss")
      == ann.get("{game}/papers").json_at("papers.1.result")
  })
}

test "whatever fails as the drawers are opened, the report counts each sample once" with scenarios {
  with_server(() => {
    class = class_with_results()
    _ = class.note(class.ann, 1, "moss")
    _ = simulate(() => [class.end(), class.prof.get("{class.game}/report")])
    _ = class.end()
    wait(2 * minute)
    final = class.prof.get("{class.game}/report")
    expect final.int_at("summary.published_samples") == 1
    expect final.int_at("summary.shelved_samples") == 4
  })
}

// ## Idempotency keys

test "a key lasts 30 days from its first use, across restarts, and then counts as new"
    with scenarios {
  with_server(() => {
    class = new_class(meadow, days: 60)
    _ = class.go_to_day(1)
    first = class.order(keyed(class.ann, "k"), "rain", ["moss"], 200)

    // These end 25 hours, 29 days and just under 30 days after the first use.
    for pause in [25h, 29 * day - 25h, day - 5m] {
      wait(pause)
      again = class.order(keyed(class.ann, "k"), "rain", ["moss"], 200)
      expect class.spent(class.ann) == 420
      expect again.status() == 201 and again.body == first.body
      expect class.ann.get("{class.game}/studies").int_at("studies.size") == 1
      kill()
      start([])
    }

    wait(each(10m, day + 5m))
    expect class.ann.get(class.game).status() == 401  // Her token has lapsed too.
    ann = log_in("ann")
    expect class.order(keyed(ann, "k"), "rain", ["moss"], 200).int_at("number") == 2
    expect class.spent(ann) == 840
  })
}

// Who sends each write under a game's path, and its body, in an order that works in the swamp.
const every_write: List<(Text, Text, Text)> = [
  ("prof", "labs", `{"student":"ann","name":"Ann Lab"}`),
  ("prof", "labs", `{"student":"bo","name":"Bo Lab"}`),
  ("prof", "days", `{"day":1}`),
  ("ann", "studies", `{"cause":"rain","outcomes":["moss"],"group_size":10}`),
  ("bo", "studies", `{"cause":"rain","outcomes":["moss"],"group_size":10}`),
  ("ann", "studies/1/prediction", `{"outcome":"moss","expects":"raises"}`),
  ("prof", "days", `{"day":2}`),
  ("bo", "studies/1/shelve", ""),
  ("ann", "claims", `{"study":1,"outcome":"moss"}`),
  ("bo", "notes", `{"study":1,"outcome":"moss"}`),
  ("bo", "claims/1/challenges", `{"study":1}`),
  ("ann", "claims/1/defense", `{"group_size":10}`),
  ("prof", "reveal", `{"early":true}`),
]

type HoursLeft = Int where 1 <= it <= 720

test "any write that's retried within 30 days gets its first reply, even after a new login" (
  hours_left: HoursLeft,
  loses_power: Bool,
) with scenarios {
  with_server(() => {
    for name in ["prof", "ann", "bo"] { _ = sign_up(name) }
    created = create_game_in(keyed(log_in("prof"), "new"), swamp)
    first = send_every_write(created)
    expect first.all(((status, _)) => status is 200 | 201)

    if loses_power { power_loss() }
    wait(30 * day - hours_left * 1h)
    if loses_power { start([]) }
    expect create_game_in(keyed(log_in("prof"), "new"), swamp).body == created.body
    expect send_every_write(created) == first
  })
}

fn send_every_write(created: Reply) -> List<(Int, Text)> {
  List.filled_by(every_write.size, at => {
    (name, path, body) = every_write[at]
    reply = keyed(log_in(name), "key {at}").post("/games/{created.text_at("id")}/{path}", body)
    (reply.status(), reply.body)
  })
}

fn Class.use_up_keys(self, lab: TestClient, count: Int) {
  for at in 0..count { expect @shelve(keyed(lab, "shelve {at}"), 1).status() == 200 }
}

test "an account has at most 5,000 keys, and all else still works past that" with scenarios {
  set_time_limit(5m)
  with_server(() => {
    class = class_after_opening()
    di = class.di
    class.use_up_keys(di, 5_000)
    expect class.order(keyed(di, "one more"), "rain", ["moss"], 10).status() == 429
    expect class.spent(di) == 420
    expect class.shelve(keyed(di, "shelve 0"), 1).status() == 200
    expect class.order(di, "rain", ["moss"], 10).status() == 201
    expect class.order(keyed(class.bo, "one more"), "rain", ["moss"], 10).status() == 201
  })
}

test "no other route, game, login, restart or race gets an account more keys, until some lapse"
    with scenarios {
  set_time_limit(5m)
  with_server(() => {
    class = class_with_one_discovery()
    Class { game, ann, bo, .. } = class
    other = class.new_game(swamp, days: 60)
    _ = other.go_to_day(1)
    _ = class.make_claim(bo, 1, "moss")
    expect other.order(keyed(ann, "oldest"), "rain", ["moss"], 10).status() == 201

    wait(2 * day)
    class.use_up_keys(ann, 4_997)
    raced = tasks.map_index(4, at => other.shelve(keyed(ann, "race {at}"), 1).status())
    expect raced.sorted() == [200, 200, 429, 429]

    power_loss()
    start(["INSTRUCTORS=ann"])
    wait(27 * day)
    flooder = keyed(log_in("ann"), "one more")
    expect refusal(create_game(flooder)) == (429, "too_many")
    for (_, path, body) in every_write {
      for played in [game, other.game] {
        expect refusal(flooder.post("{played}/{path}", body)) == (429, "too_many")
      }
    }

    expect other.spent(ann) == 40 and class.standings() == [10]

    wait(day + 5m)  // Just the oldest key has now lapsed.
    expect class.shelve(flooder, 1).status() == 200
    expect class.shelve(keyed(log_in("ann"), "two more"), 1).status() == 429
  })
}

// ## Every route

// A customer is one class. The next tests find each route by themselves.
fn set_up_class(name: Str) -> Customer {
  class = sign_up_class(name).new_game()
  Class { prof, ann, bo, .. } = class
  _ = class.go_to_day(1)
  for lab in [ann, bo] {
    _ = lab.post("{class.game}/studies", planned_order)
    _ = class.order(lab, "moss", ["snails", "kale"], 40)
  }

  _ = class.predict(ann, 2, "snails", "no_effect")
  _ = class.go_to_day(2)
  _ = class.note(ann, 2, "kale")
  _ = class.make_claim(ann, 1, "moss")
  _ = class.make_claim(ann, 2, "snails", [2])
  _ = class.make_claim(ann, 2, "kale", [2, 3])
  _ = class.challenge(bo, 1, 2)
  _ = class.shelve(bo, 2)
  _ = class.defend(ann, 2, 80)

  // A second game is played to its end, so that there's a report to read.
  created = prof.post("/games", `{"title":"Last term","variable_count":3,"day_minutes":60}`)
  past = class.enroll_in(created, labs: 1)
  _ = past.go_to_day(1)
  _ = past.order(ann, created.text_at("variables.0"), [created.text_at("variables.1")], 10)
  _ = past.go_to_day(2)
  _ = past.end()

  // The access test doesn't find a request that works for these by itself.
  expect ann.get("{past.game}/report").status() == 200
  for list in [
    "/games",
    "{class.game}/papers",
    "{class.game}/studies",
    "{past.game}/report/shelved",
  ] {
    expect ann.get("{list}?from=").status() == 200
  }

  spare = log_in("{name}prof")
  Customer { people: [prof, ann, bo], leavers: [(spare, spare.new_request("POST", "/logout", ""))] }
}

test "each route keeps classes apart" with scenarios {
  set_time_limit(5m)

  // A student may take several classes, so any instructor may enroll any account by its name.
  access_test.run(with_server, set_up_class, [:shared_input("POST /games/:game/labs", "student")])
}

test "no sequence of requests breaks a rule" (seed: request_search.Seed) with scenarios {
  set_time_limit(5m)
  request_search.run(with_server, seed, set_up_class)
}
