// These tests run the real server on a simulated network, disk and clock.
import json
import tasks
import server/access_test { Customer }
import server/request_search
import server/rules
import server/scenarios { Reply, TestClient, anonymous, day, kill, minute, power_loss, start, wait }
import server/two_worlds
import ./game { Days }
import ./scenes/helpers {
  Class, create_game, create_game_in, enroll, every_item, keyed, log_in, new_class, planned_order,
  refusal, sign_up, sign_up_class,
}
import ./scenes/openings {
  class_after_opening, class_with_failed_challenge, class_with_one_claim, class_with_one_discovery,
  class_with_results, cy_challenges_on_day, replay_until, try_challenged_opening, try_opening,
}
import ./scenes/worlds { meadow, other_swamp, swamp }

// ## Starting the server

// `list` is the value of INSTRUCTORS.
pub fn with_instructors(list: Str, scene: fn()) {
  scenarios.run(main, settings: ["INSTRUCTORS={list}"], scene)
}

// Most scenes run in this. It lists prof, and the instructor of each of the access test's classes.
pub fn with_server(scene: fn()) {
  customers = access_test.names.map(name => "{name}prof").join(",")
  with_instructors("prof,{customers}", scene)
}

// Stored data may have accounts whose names signing up would now refuse.
fn add_older_accounts() {
  with saved_state.Store = database.open() {
    for name in ["prof@uni.example", "ann@uni.example", "@bo"] {
      password = members.hash_password("a long password", database)
      database.change(rules.no_caller(), (_, tx) => {
        _ = members.add_account(edit tx, name, password, database)
      })
    }
  }
}

fn main_with_older_accounts() -> u8 {
  add_older_accounts() catch _ { panic("couldn't add the older accounts") }
  main()
}

pub fn with_older_accounts(list: Str, scene: fn()) {
  scenarios.run(main_with_older_accounts, settings: ["INSTRUCTORS={list}"], scene)
}

// ## Defenses

test "a claim's author orders one defense, which is secret while it runs" with scenarios {
  with_server(() => {
    class = class_with_failed_challenge()
    Class { game, prof, ann, bo, .. } = class
    (balance, record) = (class.balance(ann), class.public_record(bo))
    defense = class.defend(ann, 1, 100)
    expect defense.status() == 201 and defense.text_at("status") == "running"
    expect defense.text_at("cause") == "rain" and defense.json_at("outcomes") == `["moss"]`
    expect defense.int_at("cost") == 220 and defense.int_at("defends") == 1
    expect defense.json_at("prediction")
      == `{"outcome":"moss","expects":"raises","in_advance":true}`
    expect ann.get("{game}/studies/{defense.int_at("number")}").body == defense.body
    expect every_item(ann, "{game}/studies", "studies").filter(it => it.contains("defends"))
      == [defense.body]
    for reader in [bo, prof] { expect class.public_record(reader) == record }

    expect refusal(class.defend(ann, 1, 100)) == (409, "already_defended")
    expect refusal(class.defend(bo, 1, 100)) == (403, "not_author")
    expect refusal(class.defend(prof, 1, 100)) == (403, "not_a_lab")
    for number in [0, 3, 4] { expect class.defend(ann, number, 100).status() == 404 }
    expect class.balance(ann) == balance - 220
  })
}

test "a refused defense costs nothing, and can be ordered again" with scenarios {
  with_server(() => {
    class = class_with_failed_challenge()
    bo = class.bo
    expect refusal(class.defend(bo, 2, 99)) == (409, "too_small")
    too_large = class.defend(bo, 2, 501)
    expect too_large.status() == 400 and too_large.text_at("field") == "group_size"
    expect refusal(class.defend(bo, 2, 500)) == (409, "over_budget")
    expect class.balance(bo) == 780
    expect class.defend(bo, 2, 100).status() == 201
    for size in [99, 500] {
      expect refusal(class.defend(bo, 2, size)) == (409, "already_defended")
    }
  })
}

test "a defense has the limits of any study, after its own" with scenarios {
  with_server(() => {
    class = class_with_failed_challenge()
    ann = class.ann
    class.skip_to_day(5)
    for _ in 0..20 { _ = class.order(ann, "rain", ["snails"], 10) }
    expect refusal(class.defend(ann, 1, 100)) == (409, "too_many_running")

    _ = class.go_to_day(6)
    balance = class.balance(ann)
    expect refusal(class.defend(ann, 1, 100)) == (409, "last_day")
    expect class.balance(ann) == balance
    expect refusal(class.defend(class.bo, 2, 99)) == (409, "too_small")
  })
}

test "a defense is published when the day ends, and its lab can't take it back" with scenarios {
  with_server(() => {
    class = class_with_failed_challenge()
    Class { game, ann, bo, .. } = class
    study = class.defend(ann, 1, 100).int_at("number")
    kill()
    start([])
    wait(day + minute)

    papers = bo.get("{game}/papers")
    expect papers.int_at("papers.size") == 4 and papers.body.count("defends") == 1
    expect papers.text_at("papers.3.kind") == "defense" and papers.int_at("papers.3.defends") == 1
    expect papers.text_at("papers.3.lab") == "Ann Lab" and papers.int_at("papers.3.day") == 3
    expect papers.json_at("papers.3.planned") == "true"
    expect papers.text_at("papers.3.result.finding") == "raises"
    expect class.standings() == [18, 12] and class.reputation("Ann Lab") == 18

    pool = bo.get("{game}/evidence")
    expect pool.int_at("evidence.1.pooled.samples") == 3
    expect pool.int_at("evidence.1.pooled.group_size") == 120
    expect pool.json_at("evidence.1.papers") == "[1,3,4]"

    own = ann.get("{game}/studies/{study}")
    expect own.text_at("status") == "published" and own.int_at("defends") == 1
    expect own.json_at("results.moss") == papers.json_at("papers.3.result")
    expect refusal(class.shelve(ann, study)) == (409, "already_published")
    expect refusal(class.note(ann, study, "moss")) == (409, "already_published")
    expect refusal(class.defend(ann, 1, 100)) == (409, "already_defended")

    expect class.go_to_day(4).status() == 200
    expect bo.get("{game}/papers").body == papers.body
  })
}

// Each lab has the first claim in one of these games, so the labs' own order can't pass both.
test "a night's defenses are numbered in the order of their claims" with scenarios {
  is_ann_first = each(true, false)
  with_server(() => {
    class = class_with_results()
    ann = (class.ann, 2, "kale")
    bo = (class.bo, 2, "snails")
    authors = if is_ann_first { [ann, bo] } else { [bo, ann] }
    for (lab, study, outcome) in authors { _ = class.make_claim(lab, study, outcome) }
    for at, (lab, _, _) in reverse authors { _ = class.defend(lab, at + 1, 100) }
    _ = class.go_to_day(4)
    papers = class.prof.get("{class.game}/papers")
    expect papers.int_at("papers.2.defends") == 1 and papers.int_at("papers.3.defends") == 2
    expect class.standings() == [20, 20]
  })
}

// It's day 3, and Ann's defense of claim 1 has this finding.
fn class_whose_defense_finds(finding: Str, group_size: Int) -> Class {
  replay_until(sign_up_class(), class => {
    if not try_challenged_opening(class) { return false }
    _ = class.defend(class.ann, 1, group_size)
    class.skip_to_day(3)
    class.bo.get("{class.game}/papers").text_at("papers.3.result.finding") == finding
  })
}

test "a defense that fails is published too, and weakens its claim and those above it"
    with scenarios {
  set_time_limit(120s)
  with_server(() => {
    class = class_whose_defense_finds("no_effect", group_size: 20)
    expect class.standings() == [-10, 6] and class.reputation("Ann Lab") == -10
    expect class.bo.get("{class.game}/claims/1").body.count(`"answered":false`) == 2
  })
}

fn replication_json(lab: Str, group_size: Int, held: Bool, defense: Bool, answered: Bool) -> Text {
  json.object()
    .put("lab", lab)
    .put("group_size", group_size)
    .put("held", held)
    .put("planned", true)
    .put("defense", defense)
    .put("answered", answered)
    .finish()
}

test "a defense that holds answers small challenges, before it and after" with scenarios {
  with_server(() => {
    class = class_with_failed_challenge()
    Class { game, ann, bo, .. } = class
    _ = class.defend(ann, 1, 100)
    wait(day + minute)
    challenge = replication_json("Cy Lab", 10, held: false, defense: false, answered: true)
    defense = replication_json("Ann Lab", 100, held: true, defense: true, answered: false)
    expect bo.get("{game}/claims/1").json_at("replications") == "[{challenge},{defense}]"
    expect bo.get("{game}/claims/2").json_at("shaken_by") == "[1]"
    expect ["Ann", "Bo", "Cy", "Di"].map(name => class.reputation("{name} Lab")) == [18, 12, 2, 0]

    later = class.challenge(class.di, 1, 1)
    expect later.status() == 201 and later.text_at("replications.2.lab") == "Di Lab"
    expect later.json_at("replications.2.answered") == "true"
    expect class.standings() == [17, 11] and class.reputation("Di Lab") == 1
  })
}

test "a defense answers a challenge of just half its size, and no larger" with scenarios {
  (group_size, is_answered, standings) = each((20, true, [18, 12]), (19, false, [10, 10]))
  with_server(() => {
    class = class_whose_defense_finds("raises", group_size)
    expect class.standings() == standings
    expect class.bo.get("{class.game}/claims/1").json_at("replications.0.answered")
      == "{is_answered}"
  })
}

test "a claim and one that leans on it are defended in the same night" with scenarios {
  with_server(() => {
    class = class_with_failed_challenge()
    _ = class.defend(class.bo, 2, 100)
    _ = class.defend(class.ann, 1, 100)
    _ = class.go_to_day(3)
    papers = class.prof.get("{class.game}/papers")
    expect papers.text_at("papers.3.lab") == "Ann Lab"
      and papers.text_at("papers.4.lab") == "Bo Lab"
    expect class.standings() == [18, 22]
  })
}

// ## The reveal

test "an early reveal that isn't confirmed changes nothing, and shows nothing of what's running"
    with scenarios {
  with_server(() => {
    class = class_with_failed_challenge()
    idle = replay_until(class, other => try_challenged_opening(other))
    Class { game, prof, ann, .. } = class
    expect class.defend(ann, 1, 100).status() == 201
    for body in ["", `{}`, `{"early":false}`] {
      refused = class.send_reveal(body)
      expect refused.status() == 409 and refused.text_at("error") == "not_last_day"
      expect refused.body == idle.send_reveal(body).body
      for advice in ["can't be undone", "running studies get no data", `{"early": true}`] {
        expect refused.text_at("message").contains(advice)
      }
    }

    for body in [`{}`, `{"early":true}`] {
      expect refusal(ann.post("{game}/reveal", body)) == (403, "not_instructor")
    }

    expect sign_up("eve").post("{game}/reveal", `{}`).status() == 404
    expect refusal(prof.get("{game}/report")) == (409, "not_revealed")
    expect class.go_to_day(3).status() == 200 and class.defense_papers() == 1
  })
}

test "a malformed reveal is refused, even on the last day" with scenarios {
  today = each(2, 6)
  with_server(() => {
    class = new_class()
    class.skip_to_day(today)
    for body in [
      `{"early":"yes"}`,
      `{"early":"true"}`,
      `{"early":1}`,
      `{"early":null}`,
      `{"early":false,"early":true}`,
      `{"erly":true}`,
      "nonsense",
      "true",
      "null",
      " ",
    ] {
      expect class.send_reveal(body).status() == 400
    }

    expect class.prof.post("{class.game}/reveal", "early=true", :form).status() == 400
    expect refusal(class.prof.get("{class.game}/report")) == (409, "not_revealed")
  })
}

test "a reveal has to be confirmed on day 0" with scenarios {
  with_server(() => {
    class = new_class()
    expect refusal(class.send_reveal(`{}`)) == (409, "not_last_day")
    expect class.send_reveal(`{"early":true}`).status() == 200
    expect refusal(class.send_reveal(`{}`)) == (409, "game_over")
  })
}

test "a reveal needs no confirming once the last day has come" with scenarios {
  body = each("", `{}`, `{"early":false}`, `{"early":true}`)
  with_server(() => {
    class = new_class()
    class.skip_to_day(5)
    expect refusal(class.send_reveal(`{}`)) == (409, "not_last_day")
    class.skip_to_day(6)
    expect class.send_reveal(body).status() == 200
  })
}

type RevealBody = empty | unstated | early(Bool) | quoted(Text)

fn RevealBody.json(self) -> Text {
  match self {
    :empty => ""
    :unstated => `{}`
    :early(is_early) => json.object().put("early", is_early).finish()
    :quoted(words) => json.object().put("early", words).finish()
  }
}

test "a game of any length ends before its last day only if its instructor confirms that" (
  days: Days,
  body: RevealBody,
) with scenarios {
  with_server(() => {
    class = new_class(days: days)
    for today in 0..=days {
      class.skip_to_day(today)
      _ = class.ann.post("{class.game}/reveal", `{"early":true}`)
      _ = class.send_reveal(body.json())
      should_end = body is :early(true) or (today == days and body is not :quoted(_))
      expect class.ann.get(class.game).json_at("revealed") == "{should_end}"
      if should_end { break }
    }
  })
}

test "the instructor's reveal ends the game for good" with scenarios {
  with_server(() => {
    class = class_with_results()
    Class { game, prof, ann, bo, .. } = class
    _ = class.make_claim(ann, 1, "moss")
    _ = class.order(ann, "rain", ["kale"], 10)
    expect ann.post("{game}/reveal", "").status() == 403
    expect class.end().json_at("revealed") == "true"
    for reply in [
      class.end(),
      class.go_to_day(4),
      enroll(prof, game, "cy", "Cy Lab"),
      class.order(ann, "rain", ["moss"], 10),
      class.predict(ann, 3, "kale", "lowers"),
      class.shelve(bo, 1),
      class.note(bo, 1, "moss"),
      class.make_claim(bo, 2, "snails"),
      class.challenge(bo, 1, 1),
      class.defend(ann, 1, 60),
    ] {
      expect refusal(reply) == (409, "game_over")
    }

    wait(2 * day)
    expect ann.get(game).int_at("day") == 3
    expect ann.get("{game}/studies/3").json_at("results") == "null"
  })
}

test "the report sets the field's beliefs beside the truth and the shelved results" with scenarios {
  with_server(() => {
    class = class_with_results()
    Class { game, prof, ann, bo, .. } = class
    paper = class.make_claim(ann, 1, "moss")
    _ = class.shelve(bo, 1)
    for client in [prof, ann] {
      expect refusal(client.get("{game}/report")) == (409, "not_revealed")
      expect refusal(client.get("{game}/report/shelved")) == (409, "not_revealed")
    }

    _ = class.end()
    final = prof.get("{game}/report")
    expect bo.get("{game}/report").body == final.body
    expect final.json_at("summary.verdicts")
      == `{"right":1,"missed":0,"false_positive":0,"wrong_direction":0,"no_data":6}`
    flukes = if class.finding(ann, 1, "owls") == "no_effect" { 0 } else { 1 }
    expect final.int_at("summary.verdicts_with_shelved.right") == 4 - flukes
    expect final.int_at("summary.verdicts_with_shelved.false_positive") == flukes
    expect final.int_at("summary.shelved_samples") == 4 and final.int_at("links.size") == 3

    // This one is about rain and moss.
    shelved = bo.get("{game}/studies/1").json_at("results.moss")
    expect final.int_at("questions.3.true_effect") == 100
    expect final.json_at("questions.3.published") == paper.json_at("result")
    expect final.json_at("questions.3.shelved") == shelved
    expect final.int_at("questions.3.combined.group_size") == 120

    drawers = prof.get("{game}/report/shelved")
    expect drawers.int_at("shelved.size") == 4 and drawers.body.contains(shelved)

    // Of Ann's first study, it has just the outcome that she left out.
    owls = ann.get("{game}/studies/1").json_at("results.owls")
    expect drawers.body.contains("\"results\":\{\"owls\":{owls}}")
    expect drawers.body.count(`"moss":{`) == 1
    expect prof.get("{game}/evidence").int_at("evidence.0.pooled.samples") == 1
  })
}

test "the report sets a defense beside its claim, and pools it in the last replication"
    with scenarios {
  with_server(() => {
    class = class_with_failed_challenge()
    Class { game, prof, ann, .. } = class
    _ = class.defend(ann, 1, 100)
    _ = class.go_to_day(3)
    _ = class.challenge(class.di, 1, 1)
    _ = class.end()

    final = prof.get("{game}/report")
    effect = prof.get("{game}/papers").json_at("papers.3.result.effect")
    expect final.json_at("claims.0.defense_held") == "true"
    expect final.json_at("claims.0.defense_effect") == effect
    expect final.json_at("claims.0.last_replication_held") == "true"
    expect final.int_at("claims.0.final_standing") == 27
    expect final.int_at("claims.1.final_standing") == 11
    for field in ["defense_held", "defense_effect", "last_replication_held"] {
      expect final.json_at("claims.1.{field}") == "null"
    }
  })
}

test "a defense that's running at the reveal gets no data, paper or refund" with scenarios {
  with_server(() => {
    class = class_with_failed_challenge()
    Class { game, prof, ann, bo, .. } = class
    balance = class.balance(ann)
    defense = class.defend(ann, 1, 100)
    _ = class.end()
    wait(2 * day)
    expect ann.get("{game}/studies/{defense.int_at("number")}").body == defense.body
    expect prof.get("{game}/papers").int_at("papers.size") == 3
    expect class.balance(ann) == balance - 220 and class.standings() == [0, 10]
    for field in ["defense_held", "defense_effect"] {
      expect prof.get("{game}/report").json_at("claims.0.{field}") == "null"
    }

    for number in 1..=3 {
      expect refusal(class.defend(bo, number, 100)) == (409, "game_over")
    }
  })
}

// From day 2, runs small studies of rain on owls until one is a fluke, and returns its claim. It
// waits for one that the rest of the data leans against, so that the rest can't confirm it by luck.
fn Class.claim_a_fluke(self, lab: TestClient, earlier_gap: Int) -> Int {
  var total_gap = earlier_gap
  for today in 2..60 {
    ordered = List.filled_by(12, _ => @order(lab, "rain", ["owls"], 10).int_at("number"))
    _ = @go_to_day(today + 1)
    gaps = ordered.map(study => @gap(lab, study, "owls"))
    total_gap += gaps.sum()
    for at, study in ordered {
      is_alone = gaps[at].sign() != (total_gap - gaps[at]).sign()
      if is_alone and @finding(lab, study, "owls") != "no_effect" {
        return @make_claim(lab, study, "owls").int_at("number")
      }
    }
  }

  panic("696 studies gave no such fluke")
}

test "a fluke stands until the reveal, when the shelved studies weaken it and what it supports"
    with scenarios {
  with_server(() => {
    class = new_class(days: 60)
    Class { game, prof, ann, bo, .. } = class
    _ = class.go_to_day(1)
    _ = class.order(bo, "rain", ["moss"], 60)
    _ = class.order(bo, "rain", ["owls"], 150)
    _ = class.go_to_day(2)
    fluke = class.claim_a_fluke(ann, earlier_gap: class.gap(bo, 2, "owls"))
    _ = class.make_claim(bo, 1, "moss", [fluke])
    _ = class.shelve(bo, 2)
    before = prof.get("{game}/claims")
    expect before.int_at("claims.0.standing") == 10 and before.int_at("claims.1.standing") == 14

    _ = class.end()
    final = prof.get("{game}/report")
    expect final.json_at("claims.0.is_true") == "false"
    expect final.json_at("claims.0.last_replication_held") == "false"
    expect final.json_at("claims.1.last_replication_held") == "null"
    expect final.int_at("claims.0.final_standing") == 0
    expect final.int_at("claims.1.final_standing") == 10
    expect final.int_at("labs.1.false_claims") == 1
    expect final.json_at("labs.0")
      == json.object()
        .put("lab", "Bo Lab")
        .put("true_claims", 1)
        .put("false_claims", 0)
        .put("published_samples", 1)
        .put("shelved_samples", 1)
        .put("reputation", 14)
        .put("final_reputation", 10)
        .finish()
  })
}

// ## Late challenges

// One field of each item in one of the report's lists.
fn Class.reported(self, list: Str, field: Str) -> List<Int> {
  final = @prof.get("{@game}/report")
  List.filled_by(final.int_at("{list}.size"), at => final.int_at("{list}.{at}.{field}"))
}

test "a late challenge is answered by the last replication, in the final standings alone"
    with scenarios {
  with_server(() => {
    class = class_after_opening()
    Class { game, bo, .. } = class
    cy_challenges_on_day(class, 6)
    record = class.public_record(bo)
    expect class.standings() == [0, 10]
    expect bo.get("{game}/claims/1").json_at("replications.0.answered") == "false"

    kill()
    start([])
    expect class.send_reveal("").status() == 200
    expect class.reported("claims", "standing") == [0, 10]
    expect class.reported("claims", "final_standing") == [18, 12]
    expect class.reported("labs", "reputation") == [0, 10, 2, 0]
    expect class.reported("labs", "final_reputation") == [18, 12, 2, 0]
    expect bo.get("{game}/report").text_at("labs.0.lab") == "Ann Lab"
    expect class.public_record(bo) == record
  })
}

test "a late challenge that a defense has answered costs the same in the end" with scenarios {
  with_server(() => {
    class = class_after_opening()
    _ = class.defend(class.ann, 1, 100)
    cy_challenges_on_day(class, 6)
    _ = class.end()
    expect class.reported("claims", "final_standing") == [28, 12]
  })
}

test "a late challenge is one from the day of the reveal, or the day before" with scenarios {
  (challenge_day, reveal_day, standings) =
    each((5, 6, [18, 12]), (4, 6, [10, 10]), (2, 3, [18, 12]), (2, 4, [10, 10]))
  with_server(() => {
    class = class_after_opening()
    cy_challenges_on_day(class, challenge_day)
    class.skip_to_day(reveal_day)
    _ = class.end()
    expect class.reported("claims", "final_standing") == standings
  })
}

// The game is over. Cy challenged on its last day, and a small last replication went this way.
fn class_with_last_replication(has_held: Bool, cy_size: Int) -> Class {
  replay_until(sign_up_class(), class => {
    if not try_opening(class, cy_size, di_size: 10) { return false }
    cy_challenges_on_day(class, 6)
    _ = class.end()
    class.prof.get("{class.game}/report").json_at("claims.0.last_replication_held") == "{has_held}"
  })
}

test "a late challenge is answered only if the last replication holds, and is twice as large"
    with scenarios {
  set_time_limit(120s)
  (has_held, cy_size, standings) =
    each((true, 10, [18, 12]), (false, 10, [-10, 6]), (true, 11, [10, 10]))
  with_server(() => {
    class = class_with_last_replication(has_held, cy_size)
    expect class.reported("claims", "final_standing") == standings
  })
}

// ## A lab's own evidence

// The count of samples and the group size, of one pool in a reply's first entry.
fn sizes(reply: Reply, pool: Str) -> (Int, Int) {
  (reply.int_at("evidence.0.{pool}.samples"), reply.int_at("evidence.0.{pool}.group_size"))
}

// It's day 1, and Ann and Bo have each ordered two studies of rain. Cy has a lab too, and Di
// doesn't.
fn class_with_rain_studies() -> Class {
  class = new_class(meadow, labs: 3)
  Class { ann, bo, .. } = class
  _ = class.go_to_day(1)
  _ = class.order(ann, "rain", ["moss", "snails"], 20)
  _ = class.order(ann, "rain", ["moss"], 30)
  _ = class.order(bo, "rain", ["moss"], 50)
  _ = class.order(bo, "rain", ["moss"], 40)
  class
}

fn Class.shelve_two_and_order_another(self) {
  expect @shelve(@ann, 2).status() == 200
  expect @order(@ann, "rain", ["moss"], 10).int_at("number") == 3
  expect @shelve(@bo, 2).status() == 200
}

// Plays that game on to day 3. Ann has three results on moss, and Bo has published one of his two.
fn class_with_rain_results() -> Class {
  class = class_with_rain_studies()
  _ = class.go_to_day(2)
  class.shelve_two_and_order_another()
  _ = class.note(class.bo, 1, "moss")
  _ = class.go_to_day(3)
  class
}

test "only a lab has evidence of its own, and a running study adds none" with scenarios {
  with_server(() => {
    class = class_with_rain_studies()
    expect class.own_evidence(class.ann).status() == 200
    expect class.own_evidence(class.ann).body == `{"evidence":[]}`
    expect refusal(class.own_evidence(class.prof)) == (403, "not_a_lab")
    expect class.own_evidence(class.di).status() == 404
    expect class.own_evidence(anonymous()).status() == 401
  })
}

test "a lab's results are pooled by question, for free and for it alone" with scenarios {
  with_server(() => {
    class = class_with_rain_studies()
    Class { game, ann, .. } = class
    _ = class.go_to_day(2)
    shown = class.own_evidence(ann)
    expect shown.int_at("evidence.size") == 2
    for at, (outcome, studies) in [("moss", "[1,2]"), ("snails", "[1]")] {
      entry = "evidence.{at}"
      expect shown.text_at("{entry}.cause") == "rain"
        and shown.text_at("{entry}.outcome") == outcome
      expect shown.json_at("{entry}.studies") == studies
      expect shown.json_at("{entry}.published") == "null"
      expect shown.json_at("{entry}.combined") == shown.json_at("{entry}.own")
    }

    // A mean of 50 readings is never halfway between two tenths.
    gap = [1, 2].sum(study => class.gap(ann, study, "moss"))
    expect sizes(shown, "own") == (2, 50)
    expect shown.json_at("evidence.0.own.effect") == (F64(gap) / 50.0).to_fixed(1)
    expect shown.json_at("evidence.1.own") == ann.get("{game}/studies/1").json_at("results.snails")

    expect class.own_evidence(class.cy).body == `{"evidence":[]}`
    expect ann.get("{game}/evidence").body == `{"evidence":[]}`
    expect class.spent(ann) == 180
  })
}

test "a lab's evidence grows with its data and the field's papers, and with nothing else"
    with scenarios {
  with_server(() => {
    class = class_with_rain_studies()
    Class { game, prof, ann, bo, .. } = class
    _ = class.go_to_day(2)
    first = class.own_evidence(ann)
    class.shelve_two_and_order_another()
    kill()
    start([])
    expect class.own_evidence(ann).body == first.body

    _ = class.note(bo, 1, "moss")
    second = class.own_evidence(ann)
    expect second.json_at("evidence.0.own") == first.json_at("evidence.0.own")
    expect second.json_at("evidence.0.published")
      == ann.get("{game}/evidence").json_at("evidence.0.pooled")
    expect sizes(second, "published") == (1, 50) and sizes(second, "combined") == (3, 100)
    expect second.json_at("evidence.1") == first.json_at("evidence.1")
    expect class.own_evidence(class.cy).body == `{"evidence":[]}`

    _ = class.go_to_day(3)
    third = class.own_evidence(ann)
    expect third.json_at("evidence.0.studies") == "[1,2,3]"
    expect sizes(third, "own") == (3, 60) and sizes(third, "combined") == (4, 110)

    _ = class.end()
    final = prof.get("{game}/report")
    expect final.text_at("questions.1.cause") == "rain"
      and final.text_at("questions.1.outcome") == "moss"
    expect final.int_at("questions.1.combined.samples") == 5
    expect final.int_at("questions.1.combined.group_size") == 150
    expect class.own_evidence(ann).body == third.body
  })
}

test "the combined pool is what the field sees once the lab publishes, and stays the same"
    with scenarios {
  with_server(() => {
    class = class_with_rain_results()
    before = class.own_evidence(class.ann)
    for study in 1..=3 {
      expect class.note(class.ann, study, "moss").status() == 201
      after = class.own_evidence(class.ann)
      expect sizes(after, "published").0 == 1 + study
      for pool in ["0.own", "0.combined", "1"] {
        expect after.json_at("evidence.{pool}") == before.json_at("evidence.{pool}")
      }
    }

    expect class.cy.get("{class.game}/evidence").json_at("evidence.0.pooled")
      == before.json_at("evidence.0.combined")
  })
}

test "a published study's unreported outcome is in the combined pool, until it's reported"
    with scenarios {
  with_server(() => {
    class = class_with_rain_results()
    _ = class.note(class.ann, 1, "snails")
    shown = class.own_evidence(class.ann)
    expect sizes(shown, "published") == (1, 50) and sizes(shown, "combined") == (4, 110)
    for pool in ["published", "combined"] {
      expect shown.json_at("evidence.1.{pool}") == shown.json_at("evidence.1.own")
    }
  })
}

test "a lab's questions are in the order of the field's, and are all from this game"
    with scenarios {
  with_server(() => {
    names: List<Text> = ["b", "a_b", "a", "ab", "a1"]
    world = json.object().put("variables", names).put("links", List<Text>()).finish()
    class = new_class(world)
    Class { game, ann, .. } = class
    other = class.new_game(world)
    for played in [class, other] {
      _ = played.go_to_day(1)
      for cause in names {
        _ = played.order(ann, cause, names.filter(it => it != cause), 10)
      }

      _ = played.go_to_day(2)
    }

    untouched = other.own_evidence(ann)
    for at, cause in names {
      for outcome in names.filter(it => it != cause) { _ = class.note(ann, at + 1, outcome) }
    }

    (own, field) = (class.own_evidence(ann), ann.get("{game}/evidence"))
    expect own.int_at("evidence.size") == 20
    for at in 0..20 {
      for (mine, theirs) in [("cause", "cause"), ("outcome", "outcome"), ("combined", "pooled")] {
        expect own.json_at("evidence.{at}.{mine}") == field.json_at("evidence.{at}.{theirs}")
      }
    }

    expect other.own_evidence(ann).body == untouched.body
  })
}

test "asking for its evidence changes nothing that a lab or its rival can read" with scenarios {
  with_server(() => {
    class = class_with_rain_results()
    paths = ["studies", "budget", "papers", "evidence", "claims", "standings", "my-evidence"]
    before = class.read_as_each_lab(paths)
    for lab in [class.ann, class.bo] { expect class.own_evidence(lab).status() == 200 }
    expect class.read_as_each_lab(paths) == before
  })
}

fn Class.read_as_each_lab(self, paths: [Str]) -> List<Text> {
  [@ann, @bo].flat_map(lab => paths.map(path => lab.get("{@game}/{path}").body))
}

test "a lab that asks as its result is published counts that result once" with scenarios {
  with_server(() => {
    class = class_with_rain_results()
    combined = class.own_evidence(class.ann).json_at("evidence.0.combined")
    _ = simulate(only: [], () => tasks.map_index(4, who => {
      if who > 0 { expect class.note(class.ann, who, "moss").status() == 201 }
      expect class.own_evidence(class.ann).json_at("evidence.0.combined") == combined
      who
    }))
  })
}

test "a lab's 708 studies of one question are all pooled" with scenarios {
  set_time_limit(120s)
  with_server(() => {
    class = new_class(meadow, days: 60)
    for today in 1..=59 {
      _ = class.go_to_day(today)
      for _ in 0..12 { _ = class.order(class.ann, "rain", ["moss"], 10) }
    }

    _ = class.go_to_day(60)
    shown = class.own_evidence(class.ann)
    expect shown.int_at("evidence.size") == 1
    expect shown.json_at("evidence.0.studies") == json.encode(List.filled_by(708, at => at + 1))
    expect sizes(shown, "own") == (708, 7_080) and sizes(shown, "combined") == (708, 7_080)
  })
}

// ## Secrets and failures

// These tests need small studies, since they try every reading that they see as an input.

// This plays twice, and Ann does her hidden work in only one of the worlds. Then the others try
// every route, and the test fails if they're sent anything different.
test "until the reveal, nobody can tell that Ann has shelved a study" with scenarios {
  set_time_limit(5m)
  two_worlds.run(with_server, except: ["POST /games/:game/reveal"], worlds => {
    class = new_class(swamp)
    Class { prof, ann, bo, .. } = class
    _ = class.go_to_day(1)
    _ = class.order(ann, "rain", ["snails"], 10)
    _ = worlds.secretly(
      owner: ann,
      outsiders: [bo, prof],
      () => class.order(ann, "rain", ["moss"], 10),
    )
    _ = class.order(bo, "rain", ["moss", "snails"], 10)
    _ = class.go_to_day(2)
    _ = worlds.secretly(owner: ann, outsiders: [bo, prof], () => class.shelve(ann, 2))
    expect class.make_claim(ann, 1, "snails").status() == 201
    expect class.challenge(bo, 1, 1).status() == 201
    expect class.note(bo, 1, "moss").status() == 201
    expect class.make_claim(bo, 1, "moss").status() == 201
  })
}

// In the first world she has found the effect on snails too, and Bo goes on to claim it.
test "until the reveal, nobody can tell what else Ann's published study measured" with scenarios {
  set_time_limit(5m)
  two_worlds.run(with_server, except: ["POST /games/:game/reveal"], worlds => {
    class = new_class(swamp)
    Class { prof, ann, bo, .. } = class
    _ = class.go_to_day(1)
    _ = worlds.secretly_either(
      owner: ann,
      outsiders: [bo, prof],
      () => class.order(ann, "rain", ["moss", "snails"], 10),
      () => class.order(ann, "rain", ["moss"], 10),
    )
    _ = class.order(bo, "rain", ["moss", "snails"], 10)
    _ = class.go_to_day(2)
    expect class.make_claim(ann, 1, "moss").status() == 201
    expect class.shelve(bo, 1).status() == 200
    expect class.challenge(bo, 1, 1).status() == 201
    expect class.note(bo, 1, "snails").status() == 201
    expect class.make_claim(bo, 1, "snails", [1]).status() == 201
  })
}

// Bo studies only what the two swamps share, and Ann keeps what she finds about snails to herself.
test "until the reveal, nobody can tell a true effect that they haven't studied" with scenarios {
  set_time_limit(5m)
  two_worlds.run(with_server, except: ["POST /games/:game/reveal"], worlds => {
    people = sign_up_class()
    Class { prof, ann, bo, .. } = people
    created = worlds.secretly_either(
      owner: ann,
      outsiders: [bo, prof],
      () => create_game_in(prof, swamp),
      () => create_game_in(prof, other_swamp),
    )
    class = people.enroll_in(created)
    _ = class.go_to_day(1)
    _ = class.order(ann, "rain", ["moss", "snails"], 10)
    _ = class.order(bo, "rain", ["moss"], 10)
    _ = class.go_to_day(2)
    expect class.shelve(bo, 1).status() == 200
    expect class.note(bo, 1, "moss").status() == 201
    expect class.make_claim(bo, 1, "moss").status() == 201
    expect class.challenge(ann, 1, 2).status() == 201
  })
}

test "until the day ends, nobody can tell that Ann is defending her claim" with scenarios {
  set_time_limit(5m)
  two_worlds.run(with_server, except: ["POST /games/:game/days"], worlds => {
    class = new_class(swamp)
    Class { prof, ann, bo, .. } = class
    _ = class.go_to_day(1)
    _ = class.order(ann, "rain", ["moss"], 10)
    _ = class.order(bo, "rain", ["moss", "snails"], 10)
    _ = class.go_to_day(2)
    expect class.make_claim(ann, 1, "moss").status() == 201
    _ = worlds.secretly(owner: ann, outsiders: [bo, prof], () => class.defend(ann, 1, 20))
    expect refusal(class.defend(bo, 1, 20)) == (403, "not_author")
    expect class.shelve(bo, 1).status() == 200
    expect class.note(bo, 1, "moss").status() == 201
    expect class.challenge(bo, 1, 1).status() == 201
    expect class.make_claim(bo, 1, "snails", [1]).status() == 201
    expect class.defend(bo, 4, 10).status() == 201
  })
}

test "defenses that race each other and the end of the day give one study and one paper"
    with scenarios {
  with_server(() => {
    class = class_with_one_claim()
    Class { game, ann, .. } = class
    balance = class.balance(ann)
    statuses = simulate(only: [], () => tasks.map_index(3, who => {
      if who == 0 { return class.go_to_day(3).status() }
      status = class.defend(ann, 1, 60).status()
      if ann.get("{game}/studies/2/data").status() == 200 { expect class.defense_papers() == 1 }
      status
    }))

    expect statuses.sorted() == [200, 201, 409] and class.balance(ann) == balance + 500 - 140
    _ = class.go_to_day(4)
    expect class.defense_papers() == 1
  })
}

// This runs many times, each with a different fault: a crash, a power loss, a full disk or a failed
// sync. A client that got no answer then sends the same request again.
test "whatever fails, a study is paid for once and its sample is pooled once" with scenarios {
  with_server(() => {
    class = class_with_results()
    ann = class.ann
    balance = class.balance(ann)
    orderer = keyed(ann, "order")
    replies = simulate(() => [
      class.order(orderer, "rain", ["kale"], 10),
      class.go_to_day(4),
      class.note(ann, 1, "moss"),
    ])

    expect class.order(orderer, "rain", ["kale"], 10).int_at("number") == 3
    for (first, again) in [
      (replies[1], class.go_to_day(4)),
      (replies[2], class.note(ann, 1, "moss")),
    ] {
      expect if first.end is :status(200 | 201) {
        again.status() == 409
      } else {
        again.status() is 200 | 201 | 409
      }
    }

    expect class.balance(ann) == balance + 500 - 40
    expect ann.get("{class.game}/papers").int_at("papers.size") == 1
    expect ann.get("{class.game}/evidence").int_at("evidence.0.pooled.group_size") == 60
  })
}

test "whatever fails as the day ends, a defense has its data just when it has its paper"
    with scenarios {
  ends_early = each(true, false)
  with_server(() => {
    class = class_with_one_claim()
    Class { game, ann, .. } = class
    _ = class.defend(ann, 1, 60)
    if not ends_early { wait(day - minute) }
    simulate(() => if ends_early { _ = class.go_to_day(3) } else { wait(2 * minute) })

    papers_before = class.defense_papers()
    has_data = ann.get("{game}/studies/2/data").status() == 200
    expect papers_before <= Int(has_data) <= class.defense_papers()

    _ = class.go_to_day(3)
    power_loss()
    start([])
    expect class.defense_papers() == 1 and class.standings() == [20]
    expect ann.get("{game}/evidence").int_at("evidence.0.pooled.group_size") == 120
    expect ann.get("{game}/studies/2").json_at("results.moss")
      == ann.get("{game}/papers").json_at("papers.1.result")
  })
}

test "whatever fails as the drawers are opened, the report counts each sample once" with scenarios {
  with_server(() => {
    class = class_with_results()
    _ = class.note(class.ann, 1, "moss")
    _ = simulate(() => [class.end(), class.prof.get("{class.game}/report")])
    _ = class.end()
    wait(2 * minute)
    final = class.prof.get("{class.game}/report")
    expect final.int_at("summary.published_samples") == 1
    expect final.int_at("summary.shelved_samples") == 4
  })
}

// ## Idempotency keys

test "a key lasts 30 days from its first use, across restarts, and then counts as new"
    with scenarios {
  with_server(() => {
    class = new_class(meadow, days: 60)
    _ = class.go_to_day(1)
    first = class.order(keyed(class.ann, "k"), "rain", ["moss"], 200)

    // These end 25 hours, 29 days and just under 30 days after the first use.
    for pause in [25h, 29 * day - 25h, day - 5m] {
      wait(pause)
      again = class.order(keyed(class.ann, "k"), "rain", ["moss"], 200)
      expect class.spent(class.ann) == 420
      expect again.status() == 201 and again.body == first.body
      expect class.ann.get("{class.game}/studies").int_at("studies.size") == 1
      kill()
      start([])
    }

    wait(each(10m, day + 5m))
    expect class.ann.get(class.game).status() == 401  // Her token has lapsed too.
    ann = log_in("ann")
    expect class.order(keyed(ann, "k"), "rain", ["moss"], 200).int_at("number") == 2
    expect class.spent(ann) == 840
  })
}

// Who sends each write under a game's path, and its body, in an order that works in the swamp.
const every_write: List<(Text, Text, Text)> = [
  ("prof", "labs", `{"student":"ann","name":"Ann Lab"}`),
  ("prof", "labs", `{"student":"bo","name":"Bo Lab"}`),
  ("prof", "days", `{"day":1}`),
  ("ann", "studies", `{"cause":"rain","outcomes":["moss"],"group_size":10}`),
  ("bo", "studies", `{"cause":"rain","outcomes":["moss"],"group_size":10}`),
  ("ann", "studies/1/prediction", `{"outcome":"moss","expects":"raises"}`),
  ("prof", "days", `{"day":2}`),
  ("bo", "studies/1/shelve", ""),
  ("ann", "claims", `{"study":1,"outcome":"moss"}`),
  ("bo", "notes", `{"study":1,"outcome":"moss"}`),
  ("bo", "claims/1/challenges", `{"study":1}`),
  ("ann", "claims/1/defense", `{"group_size":10}`),
  ("prof", "reveal", `{"early":true}`),
]

type HoursLeft = Int where 1 <= it <= 720

test "any write that's retried within 30 days gets its first reply, even after a new login" (
  hours_left: HoursLeft,
  loses_power: Bool,
) with scenarios {
  with_server(() => {
    for name in ["prof", "ann", "bo"] { _ = sign_up(name) }
    created = create_game_in(keyed(log_in("prof"), "new"), swamp)
    first = send_every_write(created)
    expect first.all(((status, _)) => status is 200 | 201)

    if loses_power { power_loss() }
    wait(30 * day - hours_left * 1h)
    if loses_power { start([]) }
    expect create_game_in(keyed(log_in("prof"), "new"), swamp).body == created.body
    expect send_every_write(created) == first
  })
}

fn send_every_write(created: Reply) -> List<(Int, Text)> {
  List.filled_by(every_write.size, at => {
    (name, path, body) = every_write[at]
    reply = keyed(log_in(name), "key {at}").post("/games/{created.text_at("id")}/{path}", body)
    (reply.status(), reply.body)
  })
}

fn Class.use_up_keys(self, lab: TestClient, count: Int) {
  for at in 0..count { expect @shelve(keyed(lab, "shelve {at}"), 1).status() == 200 }
}

test "an account has at most 5,000 keys, and all else still works past that" with scenarios {
  set_time_limit(5m)
  with_server(() => {
    class = class_after_opening()
    di = class.di
    class.use_up_keys(di, 5_000)
    expect class.order(keyed(di, "one more"), "rain", ["moss"], 10).status() == 429
    expect class.spent(di) == 420
    expect class.shelve(keyed(di, "shelve 0"), 1).status() == 200
    expect class.order(di, "rain", ["moss"], 10).status() == 201
    expect class.order(keyed(class.bo, "one more"), "rain", ["moss"], 10).status() == 201
  })
}

test "no other route, game, login, restart or race gets an account more keys, until some lapse"
    with scenarios {
  set_time_limit(5m)
  with_server(() => {
    class = class_with_one_discovery()
    Class { game, ann, bo, .. } = class
    other = class.new_game(swamp, days: 60)
    _ = other.go_to_day(1)
    _ = class.make_claim(bo, 1, "moss")
    expect other.order(keyed(ann, "oldest"), "rain", ["moss"], 10).status() == 201

    wait(2 * day)
    class.use_up_keys(ann, 4_997)
    raced = tasks.map_index(4, at => other.shelve(keyed(ann, "race {at}"), 1).status())
    expect raced.sorted() == [200, 200, 429, 429]

    power_loss()
    start(["INSTRUCTORS=ann"])
    wait(27 * day)
    flooder = keyed(log_in("ann"), "one more")
    expect refusal(create_game(flooder)) == (429, "too_many")
    for (_, path, body) in every_write {
      for played in [game, other.game] {
        expect refusal(flooder.post("{played}/{path}", body)) == (429, "too_many")
      }
    }

    expect other.spent(ann) == 40 and class.standings() == [10]

    wait(day + 5m)  // Just the oldest key has now lapsed.
    expect class.shelve(flooder, 1).status() == 200
    expect class.shelve(keyed(log_in("ann"), "two more"), 1).status() == 429
  })
}

// ## Every route

// A customer is one class. The next tests find each route by themselves.
fn set_up_class(name: Str) -> Customer {
  class = sign_up_class(name).new_game()
  Class { prof, ann, bo, .. } = class
  _ = class.go_to_day(1)
  for lab in [ann, bo] {
    _ = lab.post("{class.game}/studies", planned_order)
    _ = class.order(lab, "moss", ["snails", "kale"], 40)
  }

  _ = class.predict(ann, 2, "snails", "no_effect")
  _ = class.go_to_day(2)
  _ = class.note(ann, 2, "kale")
  _ = class.make_claim(ann, 1, "moss")
  _ = class.make_claim(ann, 2, "snails", [2])
  _ = class.make_claim(ann, 2, "kale", [2, 3])
  _ = class.challenge(bo, 1, 2)
  _ = class.shelve(bo, 2)
  _ = class.defend(ann, 2, 80)

  // A second game is played to its end, so that there's a report to read.
  created = prof.post("/games", `{"title":"Last term","variable_count":3,"day_minutes":60}`)
  past = class.enroll_in(created, labs: 1)
  _ = past.go_to_day(1)
  _ = past.order(ann, created.text_at("variables.0"), [created.text_at("variables.1")], 10)
  _ = past.go_to_day(2)
  _ = past.end()

  // The access test doesn't find a request that works for these by itself.
  expect ann.get("{past.game}/report").status() == 200
  for list in [
    "/games",
    "{class.game}/papers",
    "{class.game}/studies",
    "{past.game}/report/shelved",
  ] {
    expect ann.get("{list}?from=").status() == 200
  }

  spare = log_in("{name}prof")
  Customer { people: [prof, ann, bo], leavers: [(spare, spare.new_request("POST", "/logout", ""))] }
}

test "each route keeps classes apart" with scenarios {
  set_time_limit(5m)

  // A student may take several classes, so any instructor may enroll any account by its name.
  access_test.run(with_server, set_up_class, [:shared_input("POST /games/:game/labs", "student")])
}

test "no sequence of requests breaks a rule" (seed: request_search.Seed) with scenarios {
  set_time_limit(5m)
  request_search.run(with_server, seed, set_up_class)
}
