// Each of these runs many times, with a different fault: a crash, a power loss, a full disk or a
// failed sync. A client that got no answer then sends the same request again.
import server/scenarios { day, minute, power_loss, start, wait }
import ../main { with_server }
import ./helpers { Class, keyed }
import ./openings { class_with_one_claim, class_with_results }

with scenarios

test "whatever fails, a study is paid for once and its sample is pooled once" {
  with_server(() => {
    class = class_with_results()
    ann = class.ann
    balance = class.balance(ann)
    orderer = keyed(ann, "order")
    replies = simulate(() => [
      class.order(orderer, "rain", ["kale"], 10),
      class.go_to_day(4),
      class.note(ann, 1, "moss"),
    ])

    expect class.order(orderer, "rain", ["kale"], 10).int_at("number") == 3
    for (first, again) in [
      (replies[1], class.go_to_day(4)),
      (replies[2], class.note(ann, 1, "moss")),
    ] {
      expect if first.end is :status(200 | 201) {
        again.status() == 409
      } else {
        again.status() is 200 | 201 | 409
      }
    }

    expect class.balance(ann) == balance + 500 - 40
    expect ann.get("{class.game}/papers").int_at("papers.size") == 1
    expect ann.get("{class.game}/evidence").int_at("evidence.0.pooled.group_size") == 60
  })
}

test "whatever fails as the day ends, a defense has its data just when it has its paper" {
  ends_early = each(true, false)
  with_server(() => {
    class = class_with_one_claim()
    Class { game, ann, .. } = class
    _ = class.defend(ann, 1, 60)
    if not ends_early { wait(day - minute) }
    simulate(() => if ends_early { _ = class.go_to_day(3) } else { wait(2 * minute) })

    papers_before = class.defense_papers()
    has_data = ann.get("{game}/studies/2/data").status() == 200
    expect papers_before <= Int(has_data) <= class.defense_papers()

    _ = class.go_to_day(3)
    power_loss()
    start([])
    expect class.defense_papers() == 1 and class.standings() == [20]
    expect ann.get("{game}/evidence").int_at("evidence.0.pooled.group_size") == 120
    expect ann.get("{game}/studies/2").json_at("results.moss")
      == ann.get("{game}/papers").json_at("papers.1.result")
  })
}

test "whatever fails as the drawers are opened, the report counts each sample once" {
  with_server(() => {
    class = class_with_results()
    _ = class.note(class.ann, 1, "moss")
    _ = simulate(() => [class.end(), class.prof.get("{class.game}/report")])
    _ = class.end()
    wait(2 * minute)
    final = class.prof.get("{class.game}/report")
    expect final.int_at("summary.published_samples") == 1
    expect final.int_at("summary.shelved_samples") == 4
  })
}
