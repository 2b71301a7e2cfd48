// The final report, and the last replications that settle its standings.
import json
import server/scenarios { TestClient, day, kill, start, wait }
import ../main { with_server }
import ./helpers { Class, enroll, new_class, refusal, sign_up_class }
import ./openings {
  class_after_opening, class_with_failed_challenge, class_with_results, cy_challenges_on_day,
  replay_until, try_opening,
}

with scenarios

// ## The report

test "the report sets the field's beliefs beside the truth and the shelved results" {
  with_server(() => {
    class = class_with_results()
    Class { game, prof, ann, bo, .. } = class
    paper = class.make_claim(ann, 1, "moss")
    _ = class.shelve(bo, 1)
    for client in [prof, ann] {
      expect refusal(client.get("{game}/report")) == (409, "not_revealed")
      expect refusal(client.get("{game}/report/shelved")) == (409, "not_revealed")
    }

    _ = class.end()
    final = prof.get("{game}/report")
    expect bo.get("{game}/report").body == final.body
    expect final.json_at("summary.verdicts")
      == `{"right":1,"missed":0,"false_positive":0,"wrong_direction":0,"no_data":6}`
    flukes = if class.finding(ann, 1, "owls") == "no_effect" { 0 } else { 1 }
    expect final.int_at("summary.verdicts_with_shelved.right") == 4 - flukes
    expect final.int_at("summary.verdicts_with_shelved.false_positive") == flukes
    expect final.int_at("summary.shelved_samples") == 4 and final.int_at("links.size") == 3

    // This one is about rain and moss.
    shelved = bo.get("{game}/studies/1").json_at("results.moss")
    expect final.int_at("questions.3.true_effect") == 100
    expect final.json_at("questions.3.published") == paper.json_at("result")
    expect final.json_at("questions.3.shelved") == shelved
    expect final.int_at("questions.3.combined.group_size") == 120

    drawers = prof.get("{game}/report/shelved")
    expect drawers.int_at("shelved.size") == 4 and drawers.body.contains(shelved)

    // Of Ann's first study, it has just the outcome that she left out.
    owls = ann.get("{game}/studies/1").json_at("results.owls")
    expect drawers.body.contains("\"results\":\{\"owls\":{owls}}")
    expect drawers.body.count(`"moss":{`) == 1
    expect prof.get("{game}/evidence").int_at("evidence.0.pooled.samples") == 1
  })
}

const weak_chain = `
  {"variables":["a","b","c","d"],"links":[
    {"cause":"a","outcome":"b","strength":-25},
    {"cause":"b","outcome":"c","strength":25},
    {"cause":"c","outcome":"d","strength":10}]}
  `

test "the report of an empty game has just the effects that don't round to 0" {
  with_server(() => {
    class = new_class(weak_chain, labs: 0)
    _ = class.end()
    final = class.prof.get("{class.game}/report")
    expect final.json_at("claims") == "[]" and final.json_at("labs") == "[]"
    expected = [("a", "b", -25), ("a", "c", -6), ("b", "c", 25), ("b", "d", 2), ("c", "d", 10)]
    expect final.int_at("questions.size") == expected.size
    for at, (cause, outcome, true_effect) in expected {
      expect final.text_at("questions.{at}.cause") == cause
      expect final.text_at("questions.{at}.outcome") == outcome
      expect final.int_at("questions.{at}.true_effect") == true_effect
      expect final.text_at("questions.{at}.verdict") == "no_data"
    }
  })
}

test "labs that tie are listed by name, in the standings and in the report" {
  with_server(() => {
    class = new_class(labs: 0)
    Class { game, prof, .. } = class
    for (student, lab) in [("ann", "Zinc Lab"), ("bo", "Moss Lab"), ("cy", "Amber Lab")] {
      expect enroll(prof, game, student, lab).status() == 201
    }

    _ = class.end()
    (public, final) = (prof.get("{game}/standings"), prof.get("{game}/report"))
    expect public.int_at("standings.size") == 3 and final.int_at("labs.size") == 3
    for at, lab in ["Amber Lab", "Moss Lab", "Zinc Lab"] {
      expect public.text_at("standings.{at}.lab") == lab and final.text_at("labs.{at}.lab") == lab
      expect public.int_at("standings.{at}.reputation") == 0
      expect final.int_at("labs.{at}.reputation") == 0
      expect final.int_at("labs.{at}.final_reputation") == 0
    }
  })
}

test "the report sets a defense beside its claim, and pools it in the last replication" {
  with_server(() => {
    class = class_with_failed_challenge()
    Class { game, prof, ann, .. } = class
    _ = class.defend(ann, 1, 100)
    _ = class.go_to_day(3)
    _ = class.challenge(class.di, 1, 1)
    _ = class.end()

    final = prof.get("{game}/report")
    effect = prof.get("{game}/papers").json_at("papers.3.result.effect")
    expect final.json_at("claims.0.defense_held") == "true"
    expect final.json_at("claims.0.defense_effect") == effect
    expect final.json_at("claims.0.last_replication_held") == "true"
    expect final.int_at("claims.0.final_standing") == 27
    expect final.int_at("claims.1.final_standing") == 11
    for field in ["defense_held", "defense_effect", "last_replication_held"] {
      expect final.json_at("claims.1.{field}") == "null"
    }
  })
}

test "a defense that's running at the reveal gets no data, paper or refund" {
  with_server(() => {
    class = class_with_failed_challenge()
    Class { game, prof, ann, bo, .. } = class
    balance = class.balance(ann)
    defense = class.defend(ann, 1, 100)
    _ = class.end()
    wait(2 * day)
    expect ann.get("{game}/studies/{defense.int_at("number")}").body == defense.body
    expect prof.get("{game}/papers").int_at("papers.size") == 3
    expect class.balance(ann) == balance - 220 and class.standings() == [0, 10]
    for field in ["defense_held", "defense_effect"] {
      expect prof.get("{game}/report").json_at("claims.0.{field}") == "null"
    }

    for number in 1..=3 {
      expect refusal(class.defend(bo, number, 100)) == (409, "game_over")
    }
  })
}

// From day 2, runs small studies of rain on owls until one is a fluke, and returns its claim. It
// waits for one that the rest of the data leans against, so that the rest can't confirm it by luck.
fn Class.claim_a_fluke(self, lab: TestClient, earlier_gap: Int) -> Int {
  var total_gap = earlier_gap
  for today in 2..60 {
    ordered = List.filled_by(12, _ => @order(lab, "rain", ["owls"], 10).int_at("number"))
    _ = @go_to_day(today + 1)
    gaps = ordered.map(study => @gap(lab, study, "owls"))
    total_gap += gaps.sum()
    for at, study in ordered {
      is_alone = gaps[at].sign() != (total_gap - gaps[at]).sign()
      if is_alone and @finding(lab, study, "owls") != "no_effect" {
        return @make_claim(lab, study, "owls").int_at("number")
      }
    }
  }

  panic("696 studies gave no such fluke")
}

test "a fluke stands until the reveal, when the shelved studies weaken it and what it supports" {
  with_server(() => {
    class = new_class(days: 60)
    Class { game, prof, ann, bo, .. } = class
    _ = class.go_to_day(1)
    _ = class.order(bo, "rain", ["moss"], 60)
    _ = class.order(bo, "rain", ["owls"], 150)
    _ = class.go_to_day(2)
    fluke = class.claim_a_fluke(ann, earlier_gap: class.gap(bo, 2, "owls"))
    _ = class.make_claim(bo, 1, "moss", [fluke])
    _ = class.shelve(bo, 2)
    before = prof.get("{game}/claims")
    expect before.int_at("claims.0.standing") == 10 and before.int_at("claims.1.standing") == 14

    _ = class.end()
    final = prof.get("{game}/report")
    expect final.json_at("claims.0.is_true") == "false"
    expect final.json_at("claims.0.last_replication_held") == "false"
    expect final.json_at("claims.1.last_replication_held") == "null"
    expect final.int_at("claims.0.final_standing") == 0
    expect final.int_at("claims.1.final_standing") == 10
    expect final.int_at("labs.1.false_claims") == 1
    expect final.json_at("labs.0")
      == json.object()
        .put("lab", "Bo Lab")
        .put("true_claims", 1)
        .put("false_claims", 0)
        .put("published_samples", 1)
        .put("shelved_samples", 1)
        .put("reputation", 14)
        .put("final_reputation", 10)
        .finish()
  })
}

// ## Late challenges

// One field of each item in one of the report's lists.
fn Class.reported(self, list: Str, field: Str) -> List<Int> {
  final = @prof.get("{@game}/report")
  List.filled_by(final.int_at("{list}.size"), at => final.int_at("{list}.{at}.{field}"))
}

test "a late challenge is answered by the last replication, in the final standings alone" {
  with_server(() => {
    class = class_after_opening()
    Class { game, bo, .. } = class
    cy_challenges_on_day(class, 6)
    record = class.public_record(bo)
    expect class.standings() == [0, 10]
    expect bo.get("{game}/claims/1").json_at("replications.0.answered") == "false"

    kill()
    start([])
    expect class.send_reveal("").status() == 200
    expect class.reported("claims", "standing") == [0, 10]
    expect class.reported("claims", "final_standing") == [18, 12]
    expect class.reported("labs", "reputation") == [0, 10, 2, 0]
    expect class.reported("labs", "final_reputation") == [18, 12, 2, 0]
    expect bo.get("{game}/report").text_at("labs.0.lab") == "Ann Lab"
    expect class.public_record(bo) == record
  })
}

test "a late challenge that a defense has answered costs the same in the end" {
  with_server(() => {
    class = class_after_opening()
    _ = class.defend(class.ann, 1, 100)
    cy_challenges_on_day(class, 6)
    _ = class.end()
    expect class.reported("claims", "final_standing") == [28, 12]
  })
}

test "a late challenge is one from the day of the reveal, or the day before" {
  (challenge_day, reveal_day, standings) =
    each((5, 6, [18, 12]), (4, 6, [10, 10]), (2, 3, [18, 12]), (2, 4, [10, 10]))
  with_server(() => {
    class = class_after_opening()
    cy_challenges_on_day(class, challenge_day)
    class.skip_to_day(reveal_day)
    _ = class.end()
    expect class.reported("claims", "final_standing") == standings
  })
}

// The game is over. Cy challenged on its last day, and a small last replication went this way.
fn class_with_last_replication(has_held: Bool, cy_size: Int) -> Class {
  replay_until(sign_up_class(), class => {
    if not try_opening(class, cy_size, di_size: 10) { return false }
    cy_challenges_on_day(class, 6)
    _ = class.end()
    class.prof.get("{class.game}/report").json_at("claims.0.last_replication_held") == "{has_held}"
  })
}

test "a late challenge is answered only if the last replication holds, and is twice as large" {
  set_time_limit(120s)
  (has_held, cy_size, standings) =
    each((true, 10, [18, 12]), (false, 10, [-10, 6]), (true, 11, [10, 10]))
  with_server(() => {
    class = class_with_last_replication(has_held, cy_size)
    expect class.reported("claims", "final_standing") == standings
  })
}
