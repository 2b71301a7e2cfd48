// Each of these plays two games that differ only in a secret. The other players then try the
// routes, and the test fails if they're sent anything different. The studies are small, since every
// reading that a player sees is tried as an input.
import server/scenarios
import server/two_worlds
import ../main { with_server }
import ./helpers { Class, create_game_in, new_class, refusal, sign_up_class }
import ./worlds { other_swamp, swamp }

with scenarios

// Ann does her hidden work in only one of the worlds.
test "until the reveal, nobody can tell that Ann has shelved a study" {
  set_time_limit(5m)
  two_worlds.run(with_server, except: ["POST /games/:game/reveal"], worlds => {
    class = new_class(swamp)
    Class { prof, ann, bo, .. } = class
    _ = class.go_to_day(1)
    _ = class.order(ann, "rain", ["snails"], 10)
    _ = worlds.secretly(
      owner: ann,
      outsiders: [bo, prof],
      () => class.order(ann, "rain", ["moss"], 10),
    )
    _ = class.order(bo, "rain", ["moss", "snails"], 10)
    _ = class.go_to_day(2)
    _ = worlds.secretly(owner: ann, outsiders: [bo, prof], () => class.shelve(ann, 2))
    expect class.make_claim(ann, 1, "snails").status() == 201
    expect class.challenge(bo, 1, 1).status() == 201
    expect class.note(bo, 1, "moss").status() == 201
    expect class.make_claim(bo, 1, "moss").status() == 201
  })
}

// In the first world she has found the effect on snails too, and Bo goes on to claim it.
test "until the reveal, nobody can tell what else Ann's published study measured" {
  set_time_limit(5m)
  two_worlds.run(with_server, except: ["POST /games/:game/reveal"], worlds => {
    class = new_class(swamp)
    Class { prof, ann, bo, .. } = class
    _ = class.go_to_day(1)
    _ = worlds.secretly_either(
      owner: ann,
      outsiders: [bo, prof],
      () => class.order(ann, "rain", ["moss", "snails"], 10),
      () => class.order(ann, "rain", ["moss"], 10),
    )
    _ = class.order(bo, "rain", ["moss", "snails"], 10)
    _ = class.go_to_day(2)
    expect class.make_claim(ann, 1, "moss").status() == 201
    expect class.shelve(bo, 1).status() == 200
    expect class.challenge(bo, 1, 1).status() == 201
    expect class.note(bo, 1, "snails").status() == 201
    expect class.make_claim(bo, 1, "snails", [1]).status() == 201
  })
}

// Bo studies only what the two swamps share, and Ann keeps what she finds about snails to herself.
test "until the reveal, nobody can tell a true effect that they haven't studied" {
  set_time_limit(5m)
  two_worlds.run(with_server, except: ["POST /games/:game/reveal"], worlds => {
    people = sign_up_class()
    Class { prof, ann, bo, .. } = people
    created = worlds.secretly_either(
      owner: ann,
      outsiders: [bo, prof],
      () => create_game_in(prof, swamp),
      () => create_game_in(prof, other_swamp),
    )
    class = people.enroll_in(created)
    _ = class.go_to_day(1)
    _ = class.order(ann, "rain", ["moss", "snails"], 10)
    _ = class.order(bo, "rain", ["moss"], 10)
    _ = class.go_to_day(2)
    expect class.shelve(bo, 1).status() == 200
    expect class.note(bo, 1, "moss").status() == 201
    expect class.make_claim(bo, 1, "moss").status() == 201
    expect class.challenge(ann, 1, 2).status() == 201
  })
}

test "until the day ends, nobody can tell that Ann is defending her claim" {
  set_time_limit(5m)
  two_worlds.run(with_server, except: ["POST /games/:game/days"], worlds => {
    class = new_class(swamp)
    Class { prof, ann, bo, .. } = class
    _ = class.go_to_day(1)
    _ = class.order(ann, "rain", ["moss"], 10)
    _ = class.order(bo, "rain", ["moss", "snails"], 10)
    _ = class.go_to_day(2)
    expect class.make_claim(ann, 1, "moss").status() == 201
    _ = worlds.secretly(owner: ann, outsiders: [bo, prof], () => class.defend(ann, 1, 20))
    expect refusal(class.defend(bo, 1, 20)) == (403, "not_author")
    expect class.shelve(bo, 1).status() == 200
    expect class.note(bo, 1, "moss").status() == 201
    expect class.challenge(bo, 1, 1).status() == 201
    expect class.make_claim(bo, 1, "snails", [1]).status() == 201
    expect class.defend(bo, 4, 10).status() == 201
  })
}
