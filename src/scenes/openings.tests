// Games that have been played for a few days, for scenes on more than one subject to go on from.
import ./helpers { Class, new_class, sign_up_class }
import ./worlds { meadow, swamp }

// Ann has run rain on moss and owls, and snails on kale. Bo has run rain on moss, and moss on
// snails.
pub fn class_with_results() -> Class {
  class = new_class()
  class.skip_to_day(2)
  _ = class.order(class.ann, "rain", ["moss", "owls"], 60)
  _ = class.order(class.ann, "snails", ["kale"], 60)
  _ = class.order(class.bo, "rain", ["moss"], 60)
  _ = class.order(class.bo, "moss", ["snails"], 60)
  _ = class.predict(class.ann, 1, "moss", "raises")
  _ = class.predict(class.ann, 2, "kale", "raises")
  _ = class.go_to_day(3)
  class
}

// Ann and Bo have each found that rain raises moss, in the swamp.
pub fn class_with_one_discovery() -> Class {
  class = new_class(swamp)
  _ = class.go_to_day(1)
  for lab in [class.ann, class.bo] { _ = class.order(lab, "rain", ["moss"], 60) }
  _ = class.go_to_day(2)
  class
}

pub fn class_with_one_claim() -> Class {
  class = class_with_one_discovery()
  expect class.make_claim(class.ann, 1, "moss").status() == 201
  class
}

// ## Games that need luck

// Plays new games in the meadow, with all four labs, until `play` returns true of one.
pub fn replay_until(people: Class, play: fn(Class) -> Bool) -> Class {
  for _ in 0..200 {
    class = people.new_game(meadow, labs: 4)
    if play(class) { return class }
  }

  panic("200 games went another way")
}

// Plays the opening, to day 2, and returns false if the data doesn't allow it. About half of the
// smallest studies of rain on moss find the effect.
//
// Ann's claim 1, that rain raises moss, has groups of 10. Bo's claim 2 has groups of 100, and
// builds on it. Cy has a planned study that would fail as a challenge to claim 1. Di has shelved a
// study of the same question, so claim 1's last replication pools Cy's and hers.
pub fn try_opening(class: Class, cy_size: Int = 10, di_size: Int = 200) -> Bool {
  Class { ann, bo, cy, di, .. } = class
  class.skip_to_day(1)
  _ = class.order(bo, "moss", ["snails"], 100)
  for (lab, size) in [(ann, 10), (cy, cy_size), (di, di_size)] {
    _ = class.order(lab, "rain", ["moss"], size)
  }

  _ = class.predict(cy, 1, "moss", "raises")
  class.skip_to_day(2)
  if class.finding(ann, 1, "moss") != "raises" or class.finding(cy, 1, "moss") != "no_effect" {
    return false
  }

  _ = class.make_claim(ann, 1, "moss")
  _ = class.make_claim(bo, 1, "snails", [1])
  _ = class.shelve(di, 1)
  expect class.standings() == [10, 14]
  true
}

// After the opening, Cy makes the challenge that fails. It's paper 3, unless a defense came first.
pub fn cy_challenges_on_day(class: Class, number: Int) {
  class.skip_to_day(number)
  expect class.challenge(class.cy, 1, 1).status() == 201
}

// The opening, and then Cy's challenge on the same day.
pub fn try_challenged_opening(class: Class) -> Bool {
  if not try_opening(class, di_size: 10) { return false }
  cy_challenges_on_day(class, 2)
  expect class.standings() == [0, 10]
  true
}

pub fn class_after_opening() -> Class { replay_until(sign_up_class(), class => try_opening(class)) }

// Di's study would fail as a challenge too.
pub fn class_with_failed_challenge() -> Class {
  replay_until(sign_up_class(), class => {
    try_challenged_opening(class) and class.finding(class.di, 1, "moss") == "no_effect"
  })
}
