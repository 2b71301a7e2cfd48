// Notes, claims and challenges, and the pools that they add to.
import tasks
import server/scenarios
import ../main { with_server }
import ./helpers { Class, create_game_in, every_item, new_class, refusal }
import ./openings { class_with_one_discovery, class_with_results }
import ./worlds { garden }

with scenarios

// ## Publishing and pooling

test "published samples are pooled by question, and shelved ones aren't" {
  with_server(() => {
    class = new_class()
    Class { game, prof, ann, bo, .. } = class
    _ = class.go_to_day(1)
    _ = class.order(ann, "rain", ["moss", "owls"], 30)
    _ = class.order(bo, "rain", ["moss"], 50)
    expect refusal(class.note(ann, 1, "moss")) == (409, "still_running")
    expect refusal(class.shelve(ann, 1)) == (409, "still_running")
    _ = class.go_to_day(2)

    expect refusal(class.note(ann, 1, "kale")) == (400, "not_measured")
    paper = class.note(ann, 1, "moss")
    expect paper.json_at("result") == ann.get("{game}/studies/1").json_at("results.moss")
    expect refusal(class.note(ann, 1, "moss")) == (409, "already_published")
    expect refusal(class.shelve(ann, 1)) == (409, "already_published")
    expect class.shelve(bo, 1).text_at("status") == "shelved"
    expect bo.get("{game}/papers").text_at("papers.0.lab") == "Ann Lab"
    expect prof.get("{game}/evidence").json_at("evidence.0.pooled") == paper.json_at("result")
    expect prof.get("{game}/evidence").int_at("evidence.size") == 1

    expect class.note(bo, 1, "moss").int_at("number") == 2
    expect bo.get("{game}/studies/1").text_at("status") == "published"
    pool = prof.get("{game}/evidence")
    expect pool.int_at("evidence.0.pooled.group_size") == 80
      and pool.json_at("evidence.0.papers") == "[1,2]"
  })
}

test "a paper is planned only for the outcome that was predicted in time" {
  with_server(() => {
    class = new_class()
    ann = class.ann
    _ = class.go_to_day(1)
    for _ in 0..2 { _ = class.order(ann, "rain", ["moss", "owls"], 10) }
    _ = class.predict(ann, 1, "moss", "raises")
    _ = class.go_to_day(2)
    _ = class.predict(ann, 2, "moss", "raises")
    expect class.note(ann, 1, "moss").json_at("planned") == "true"
    expect class.note(ann, 1, "owls").json_at("planned") == "false"
    expect class.note(ann, 2, "moss").json_at("planned") == "false"
  })
}

test "a list that's longer than a page has each of its rows once" {
  with_server(() => {
    class = new_class(days: 12)
    Class { game, prof, ann, .. } = class
    for today in 1..=11 {
      _ = class.go_to_day(today)
      for _ in 0..10 { _ = class.order(ann, "rain", ["moss"], 10) }
    }

    _ = class.go_to_day(12)
    papers = List.filled_by(110, at => class.note(ann, at + 1, "moss").body)
    studies = List.filled_by(110, at => ann.get("{game}/studies/{at + 1}").body)
    expect every_item(ann, "{game}/papers", "papers") == papers
    expect every_item(ann, "{game}/studies", "studies") == studies

    var joined: List<Text> = [ann.get(game).body]
    for _ in 0..100 {
      created = create_game_in(prof, garden)
      _ = class.enroll_in(created, labs: 1)
      joined.push(created.body)
    }

    expect every_item(ann, "/games", "playing").sorted() == joined.sorted()
  })
}

// ## Claims

test "a claim needs a significant result" {
  with_server(() => {
    class = new_class()
    _ = class.go_to_day(1)
    studies = List.filled_by(8, _ => class.order(class.ann, "rain", ["owls"], 10).int_at("number"))
    _ = class.go_to_day(2)
    nulls = studies.filter(study => class.finding(class.ann, study, "owls") == "no_effect")
    expect not nulls.is_empty()
    for study in nulls {
      expect refusal(class.make_claim(class.ann, study, "owls")) == (409, "not_significant")
    }
  })
}

test "the first significant result makes a claim, which may build on related ones" {
  with_server(() => {
    class = class_with_results()
    Class { game, prof, ann, bo, .. } = class
    first = class.make_claim(ann, 1, "moss")
    expect first.text_at("direction") == "raises" and first.int_at("standing") == 20
    expect refusal(class.make_claim(bo, 1, "moss")) == (409, "scooped")

    expect class.make_claim(bo, 2, "snails", [2]).status() == 400
    expect class.make_claim(bo, 2, "snails", [1, 1]).status() == 400
    expect class.make_claim(bo, 2, "snails", [1]).int_at("standing") == 14
    expect refusal(class.make_claim(ann, 2, "kale", [1])) == (400, "unrelated")

    // She predicted the opposite.
    third = class.make_claim(ann, 2, "kale", [2])
    expect third.json_at("planned") == "false" and third.json_at("leans_on") == "[1,2]"
    expect prof.get("{game}/claims/3").body == third.body
    expect prof.get("{game}/claims").int_at("claims.size") == 3
    expect bo.get("{game}/standings").json_at("standings")
      == `[{"lab":"Ann Lab","reputation":34},{"lab":"Bo Lab","reputation":14}]`
  })
}

test "when two labs race to the same claim, one is scooped" {
  with_server(() => {
    class = class_with_one_discovery()
    statuses = simulate(only: [], () => {
      tasks.map([class.ann, class.bo], lab => class.make_claim(lab, 1, "moss").status())
    })

    expect statuses.sorted() == [201, 409]
    expect class.prof.get("{class.game}/evidence").int_at("evidence.0.pooled.samples") == 1
  })
}

// ## Challenges

test "a rival challenges a claim once, with a large enough study of the same question" {
  with_server(() => {
    class = class_with_results()
    Class { game, ann, bo, .. } = class
    _ = class.order(bo, "rain", ["moss"], 59)
    _ = class.order(bo, "snails", ["moss"], 60)
    _ = class.go_to_day(4)
    _ = class.make_claim(ann, 1, "moss")
    expect refusal(class.challenge(ann, 1, 1)) == (409, "own_claim")
    expect refusal(class.challenge(bo, 2, 1)) == (400, "not_measured")
    expect refusal(class.challenge(bo, 3, 1)) == (409, "too_small")
    expect refusal(class.challenge(bo, 4, 1)) == (400, "other_cause")
    expect class.challenge(bo, 1, 2).status() == 404

    tested = class.challenge(bo, 1, 1)
    expect tested.json_at("replications")
      == `[{"lab":"Bo Lab","group_size":60,"held":true,"planned":false,"defense":false,"answered":false}]`
    expect tested.int_at("standing") == 25
    expect refusal(class.challenge(bo, 1, 1)) == (409, "already_challenged")
    expect ann.get("{game}/standings").int_at("standings.1.reputation") == 1
    expect ann.get("{game}/papers").int_at("papers.1.challenges") == 1
  })
}

test "a sample that's sent as a note and a challenge at once is pooled once" {
  with_server(() => {
    class = class_with_one_discovery()
    expect class.make_claim(class.ann, 1, "moss").status() == 201
    replies = simulate(only: [], () => tasks.map_index(3, i => {
      if i == 0 { class.challenge(class.bo, 1, 1) } else { class.note(class.bo, 1, "moss") }
    }))

    expect replies[0].status() == 201 and replies.any(reply => reply.status() == 409)
    pool = class.prof.get("{class.game}/evidence")
    expect pool.int_at("evidence.0.pooled.group_size") == 120
      and pool.json_at("evidence.0.papers") == "[1,2]"
  })
}
