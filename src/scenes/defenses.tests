// Ordering a defense, its publication, and the challenges that it answers.
import json
import tasks
import server/scenarios { day, kill, minute, start, wait }
import ../main { with_server }
import ./helpers { Class, every_item, refusal, sign_up_class }
import ./openings {
  class_with_failed_challenge, class_with_one_claim, class_with_results, replay_until,
  try_challenged_opening,
}

with scenarios

test "a claim's author orders one defense, which is secret while it runs" {
  with_server(() => {
    class = class_with_failed_challenge()
    Class { game, prof, ann, bo, .. } = class
    (balance, record) = (class.balance(ann), class.public_record(bo))
    defense = class.defend(ann, 1, 100)
    expect defense.status() == 201 and defense.text_at("status") == "running"
    expect defense.text_at("cause") == "rain" and defense.json_at("outcomes") == `["moss"]`
    expect defense.int_at("cost") == 220 and defense.int_at("defends") == 1
    expect defense.json_at("prediction")
      == `{"outcome":"moss","expects":"raises","in_advance":true}`
    expect ann.get("{game}/studies/{defense.int_at("number")}").body == defense.body
    expect every_item(ann, "{game}/studies", "studies").filter(it => it.contains("defends"))
      == [defense.body]
    for reader in [bo, prof] { expect class.public_record(reader) == record }

    expect refusal(class.defend(ann, 1, 100)) == (409, "already_defended")
    expect refusal(class.defend(bo, 1, 100)) == (403, "not_author")
    expect refusal(class.defend(prof, 1, 100)) == (403, "not_a_lab")
    for number in [0, 3, 4] { expect class.defend(ann, number, 100).status() == 404 }
    expect class.balance(ann) == balance - 220
  })
}

test "a refused defense costs nothing, and can be ordered again" {
  with_server(() => {
    class = class_with_failed_challenge()
    bo = class.bo
    expect refusal(class.defend(bo, 2, 99)) == (409, "too_small")
    too_large = class.defend(bo, 2, 501)
    expect too_large.status() == 400 and too_large.text_at("field") == "group_size"
    expect refusal(class.defend(bo, 2, 500)) == (409, "over_budget")
    expect class.balance(bo) == 780
    expect class.defend(bo, 2, 100).status() == 201
    for size in [99, 500] {
      expect refusal(class.defend(bo, 2, size)) == (409, "already_defended")
    }
  })
}

test "a defense has the limits of any study, after its own" {
  with_server(() => {
    class = class_with_failed_challenge()
    ann = class.ann
    class.skip_to_day(5)
    for _ in 0..20 { _ = class.order(ann, "rain", ["snails"], 10) }
    expect refusal(class.defend(ann, 1, 100)) == (409, "too_many_running")

    _ = class.go_to_day(6)
    balance = class.balance(ann)
    expect refusal(class.defend(ann, 1, 100)) == (409, "last_day")
    expect class.balance(ann) == balance
    expect refusal(class.defend(class.bo, 2, 99)) == (409, "too_small")
  })
}

test "a defense is published when the day ends, and its lab can't take it back" {
  with_server(() => {
    class = class_with_failed_challenge()
    Class { game, ann, bo, .. } = class
    study = class.defend(ann, 1, 100).int_at("number")
    kill()
    start([])
    wait(day + minute)

    papers = bo.get("{game}/papers")
    expect papers.int_at("papers.size") == 4 and papers.body.count("defends") == 1
    expect papers.text_at("papers.3.kind") == "defense" and papers.int_at("papers.3.defends") == 1
    expect papers.text_at("papers.3.lab") == "Ann Lab" and papers.int_at("papers.3.day") == 3
    expect papers.json_at("papers.3.planned") == "true"
    expect papers.text_at("papers.3.result.finding") == "raises"
    expect class.standings() == [18, 12] and class.reputation("Ann Lab") == 18

    pool = bo.get("{game}/evidence")
    expect pool.int_at("evidence.1.pooled.samples") == 3
    expect pool.int_at("evidence.1.pooled.group_size") == 120
    expect pool.json_at("evidence.1.papers") == "[1,3,4]"

    own = ann.get("{game}/studies/{study}")
    expect own.text_at("status") == "published" and own.int_at("defends") == 1
    expect own.json_at("results.moss") == papers.json_at("papers.3.result")
    expect refusal(class.shelve(ann, study)) == (409, "already_published")
    expect refusal(class.note(ann, study, "moss")) == (409, "already_published")
    expect refusal(class.defend(ann, 1, 100)) == (409, "already_defended")

    expect class.go_to_day(4).status() == 200
    expect bo.get("{game}/papers").body == papers.body
  })
}

// Each lab has the first claim in one of these games, so the labs' own order can't pass both.
test "a night's defenses are numbered in the order of their claims" {
  is_ann_first = each(true, false)
  with_server(() => {
    class = class_with_results()
    ann = (class.ann, 2, "kale")
    bo = (class.bo, 2, "snails")
    authors = if is_ann_first { [ann, bo] } else { [bo, ann] }
    for (lab, study, outcome) in authors { _ = class.make_claim(lab, study, outcome) }
    for at, (lab, _, _) in reverse authors { _ = class.defend(lab, at + 1, 100) }
    _ = class.go_to_day(4)
    papers = class.prof.get("{class.game}/papers")
    expect papers.int_at("papers.2.defends") == 1 and papers.int_at("papers.3.defends") == 2
    expect class.standings() == [20, 20]
  })
}

// It's day 3, and Ann's defense of claim 1 has this finding.
fn class_whose_defense_finds(finding: Str, group_size: Int) -> Class {
  replay_until(sign_up_class(), class => {
    if not try_challenged_opening(class) { return false }
    _ = class.defend(class.ann, 1, group_size)
    class.skip_to_day(3)
    class.bo.get("{class.game}/papers").text_at("papers.3.result.finding") == finding
  })
}

test "a defense that fails is published too, and weakens its claim and those above it" {
  set_time_limit(120s)
  with_server(() => {
    class = class_whose_defense_finds("no_effect", group_size: 20)
    expect class.standings() == [-10, 6] and class.reputation("Ann Lab") == -10
    expect class.bo.get("{class.game}/claims/1").body.count(`"answered":false`) == 2
  })
}

fn replication_json(lab: Str, group_size: Int, held: Bool, defense: Bool, answered: Bool) -> Text {
  json.object()
    .put("lab", lab)
    .put("group_size", group_size)
    .put("held", held)
    .put("planned", true)
    .put("defense", defense)
    .put("answered", answered)
    .finish()
}

test "a defense that holds answers small challenges, before it and after" {
  with_server(() => {
    class = class_with_failed_challenge()
    Class { game, ann, bo, .. } = class
    _ = class.defend(ann, 1, 100)
    wait(day + minute)
    challenge = replication_json("Cy Lab", 10, held: false, defense: false, answered: true)
    defense = replication_json("Ann Lab", 100, held: true, defense: true, answered: false)
    expect bo.get("{game}/claims/1").json_at("replications") == "[{challenge},{defense}]"
    expect bo.get("{game}/claims/2").json_at("shaken_by") == "[1]"
    expect ["Ann", "Bo", "Cy", "Di"].map(name => class.reputation("{name} Lab")) == [18, 12, 2, 0]

    later = class.challenge(class.di, 1, 1)
    expect later.status() == 201 and later.text_at("replications.2.lab") == "Di Lab"
    expect later.json_at("replications.2.answered") == "true"
    expect class.standings() == [17, 11] and class.reputation("Di Lab") == 1
  })
}

test "a defense answers a challenge of just half its size, and no larger" {
  (group_size, is_answered, standings) = each((20, true, [18, 12]), (19, false, [10, 10]))
  with_server(() => {
    class = class_whose_defense_finds("raises", group_size)
    expect class.standings() == standings
    expect class.bo.get("{class.game}/claims/1").json_at("replications.0.answered")
      == "{is_answered}"
  })
}

test "a claim and one that leans on it are defended in the same night" {
  with_server(() => {
    class = class_with_failed_challenge()
    _ = class.defend(class.bo, 2, 100)
    _ = class.defend(class.ann, 1, 100)
    _ = class.go_to_day(3)
    papers = class.prof.get("{class.game}/papers")
    expect papers.text_at("papers.3.lab") == "Ann Lab"
      and papers.text_at("papers.4.lab") == "Bo Lab"
    expect class.standings() == [18, 22]
  })
}

test "defenses that race each other and the end of the day give one study and one paper" {
  with_server(() => {
    class = class_with_one_claim()
    Class { game, ann, .. } = class
    balance = class.balance(ann)
    statuses = simulate(only: [], () => tasks.map_index(3, who => {
      if who == 0 { return class.go_to_day(3).status() }
      status = class.defend(ann, 1, 60).status()
      if ann.get("{game}/studies/2/data").status() == 200 { expect class.defense_papers() == 1 }
      status
    }))

    expect statuses.sorted() == [200, 201, 409] and class.balance(ann) == balance + 500 - 140
    _ = class.go_to_day(4)
    expect class.defense_papers() == 1
  })
}
