// What a lab reads at /my-evidence.
import json
import tasks
import server/scenarios { Reply, anonymous, kill, start }
import ../main { with_server }
import ./helpers { Class, new_class, refusal }
import ./worlds { meadow }

with scenarios

// The count of samples and the group size, of one pool in a reply's first entry.
fn sizes(reply: Reply, pool: Str) -> (Int, Int) {
  (reply.int_at("evidence.0.{pool}.samples"), reply.int_at("evidence.0.{pool}.group_size"))
}

// It's day 1, and Ann and Bo have each ordered two studies of rain. Cy has a lab too, and Di
// doesn't.
fn class_with_rain_studies() -> Class {
  class = new_class(meadow, labs: 3)
  Class { ann, bo, .. } = class
  _ = class.go_to_day(1)
  _ = class.order(ann, "rain", ["moss", "snails"], 20)
  _ = class.order(ann, "rain", ["moss"], 30)
  _ = class.order(bo, "rain", ["moss"], 50)
  _ = class.order(bo, "rain", ["moss"], 40)
  class
}

fn Class.shelve_two_and_order_another(self) {
  expect @shelve(@ann, 2).status() == 200
  expect @order(@ann, "rain", ["moss"], 10).int_at("number") == 3
  expect @shelve(@bo, 2).status() == 200
}

// Plays that game on to day 3. Ann has three results on moss, and Bo has published one of his two.
fn class_with_rain_results() -> Class {
  class = class_with_rain_studies()
  _ = class.go_to_day(2)
  class.shelve_two_and_order_another()
  _ = class.note(class.bo, 1, "moss")
  _ = class.go_to_day(3)
  class
}

test "only a lab has evidence of its own, and a running study adds none" {
  with_server(() => {
    class = class_with_rain_studies()
    expect class.own_evidence(class.ann).status() == 200
    expect class.own_evidence(class.ann).body == `{"evidence":[]}`
    expect refusal(class.own_evidence(class.prof)) == (403, "not_a_lab")
    expect class.own_evidence(class.di).status() == 404
    expect class.own_evidence(anonymous()).status() == 401
  })
}

test "a lab's results are pooled by question, for free and for it alone" {
  with_server(() => {
    class = class_with_rain_studies()
    Class { game, ann, .. } = class
    _ = class.go_to_day(2)
    shown = class.own_evidence(ann)
    expect shown.int_at("evidence.size") == 2
    for at, (outcome, studies) in [("moss", "[1,2]"), ("snails", "[1]")] {
      entry = "evidence.{at}"
      expect shown.text_at("{entry}.cause") == "rain"
        and shown.text_at("{entry}.outcome") == outcome
      expect shown.json_at("{entry}.studies") == studies
      expect shown.json_at("{entry}.published") == "null"
      expect shown.json_at("{entry}.combined") == shown.json_at("{entry}.own")
    }

    // A mean of 50 readings is never halfway between two tenths.
    gap = [1, 2].sum(study => class.gap(ann, study, "moss"))
    expect sizes(shown, "own") == (2, 50)
    expect shown.json_at("evidence.0.own.effect") == (F64(gap) / 50.0).to_fixed(1)
    expect shown.json_at("evidence.1.own") == ann.get("{game}/studies/1").json_at("results.snails")

    expect class.own_evidence(class.cy).body == `{"evidence":[]}`
    expect ann.get("{game}/evidence").body == `{"evidence":[]}`
    expect class.spent(ann) == 180
  })
}

test "a lab's evidence grows with its data and the field's papers, and with nothing else" {
  with_server(() => {
    class = class_with_rain_studies()
    Class { game, prof, ann, bo, .. } = class
    _ = class.go_to_day(2)
    first = class.own_evidence(ann)
    class.shelve_two_and_order_another()
    kill()
    start([])
    expect class.own_evidence(ann).body == first.body

    _ = class.note(bo, 1, "moss")
    second = class.own_evidence(ann)
    expect second.json_at("evidence.0.own") == first.json_at("evidence.0.own")
    expect second.json_at("evidence.0.published")
      == ann.get("{game}/evidence").json_at("evidence.0.pooled")
    expect sizes(second, "published") == (1, 50) and sizes(second, "combined") == (3, 100)
    expect second.json_at("evidence.1") == first.json_at("evidence.1")
    expect class.own_evidence(class.cy).body == `{"evidence":[]}`

    _ = class.go_to_day(3)
    third = class.own_evidence(ann)
    expect third.json_at("evidence.0.studies") == "[1,2,3]"
    expect sizes(third, "own") == (3, 60) and sizes(third, "combined") == (4, 110)

    _ = class.end()
    final = prof.get("{game}/report")
    expect final.text_at("questions.1.cause") == "rain"
      and final.text_at("questions.1.outcome") == "moss"
    expect final.int_at("questions.1.combined.samples") == 5
    expect final.int_at("questions.1.combined.group_size") == 150
    expect class.own_evidence(ann).body == third.body
  })
}

test "the combined pool is what the field sees once the lab publishes, and stays the same" {
  with_server(() => {
    class = class_with_rain_results()
    before = class.own_evidence(class.ann)
    for study in 1..=3 {
      expect class.note(class.ann, study, "moss").status() == 201
      after = class.own_evidence(class.ann)
      expect sizes(after, "published").0 == 1 + study
      for pool in ["0.own", "0.combined", "1"] {
        expect after.json_at("evidence.{pool}") == before.json_at("evidence.{pool}")
      }
    }

    expect class.cy.get("{class.game}/evidence").json_at("evidence.0.pooled")
      == before.json_at("evidence.0.combined")
  })
}

test "a published study's unreported outcome is in the combined pool, until it's reported" {
  with_server(() => {
    class = class_with_rain_results()
    _ = class.note(class.ann, 1, "snails")
    shown = class.own_evidence(class.ann)
    expect sizes(shown, "published") == (1, 50) and sizes(shown, "combined") == (4, 110)
    for pool in ["published", "combined"] {
      expect shown.json_at("evidence.1.{pool}") == shown.json_at("evidence.1.own")
    }
  })
}

test "a lab's questions are in the order of the field's, and are all from this game" {
  with_server(() => {
    names: List<Text> = ["b", "a_b", "a", "ab", "a1"]
    world = json.object().put("variables", names).put("links", List<Text>()).finish()
    class = new_class(world)
    Class { game, ann, .. } = class
    other = class.new_game(world)
    for played in [class, other] {
      _ = played.go_to_day(1)
      for cause in names {
        _ = played.order(ann, cause, names.filter(it => it != cause), 10)
      }

      _ = played.go_to_day(2)
    }

    untouched = other.own_evidence(ann)
    for at, cause in names {
      for outcome in names.filter(it => it != cause) { _ = class.note(ann, at + 1, outcome) }
    }

    (own, field) = (class.own_evidence(ann), ann.get("{game}/evidence"))
    expect own.int_at("evidence.size") == 20
    for at in 0..20 {
      for (mine, theirs) in [("cause", "cause"), ("outcome", "outcome"), ("combined", "pooled")] {
        expect own.json_at("evidence.{at}.{mine}") == field.json_at("evidence.{at}.{theirs}")
      }
    }

    expect other.own_evidence(ann).body == untouched.body
  })
}

test "asking for its evidence changes nothing that a lab or its rival can read" {
  with_server(() => {
    class = class_with_rain_results()
    paths = ["studies", "budget", "papers", "evidence", "claims", "standings", "my-evidence"]
    before = class.read_as_each_lab(paths)
    for lab in [class.ann, class.bo] { expect class.own_evidence(lab).status() == 200 }
    expect class.read_as_each_lab(paths) == before
  })
}

fn Class.read_as_each_lab(self, paths: [Str]) -> List<Text> {
  [@ann, @bo].flat_map(lab => paths.map(path => lab.get("{@game}/{path}").body))
}

test "a lab that asks as its result is published counts that result once" {
  with_server(() => {
    class = class_with_rain_results()
    combined = class.own_evidence(class.ann).json_at("evidence.0.combined")
    _ = simulate(only: [], () => tasks.map_index(4, who => {
      if who > 0 { expect class.note(class.ann, who, "moss").status() == 201 }
      expect class.own_evidence(class.ann).json_at("evidence.0.combined") == combined
      who
    }))
  })
}

test "a lab's 708 studies of one question are all pooled" {
  set_time_limit(120s)
  with_server(() => {
    class = new_class(meadow, days: 60)
    for today in 1..=59 {
      _ = class.go_to_day(today)
      for _ in 0..12 { _ = class.order(class.ann, "rain", ["moss"], 10) }
    }

    _ = class.go_to_day(60)
    shown = class.own_evidence(class.ann)
    expect shown.int_at("evidence.size") == 1
    expect shown.json_at("evidence.0.studies") == json.encode(List.filled_by(708, at => at + 1))
    expect sizes(shown, "own") == (708, 7_080) and sizes(shown, "combined") == (708, 7_080)
  })
}
