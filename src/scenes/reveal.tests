// Ending a game, early or on its last day.
import json
import server/scenarios { day, wait }
import ../game { Days }
import ../main { with_server }
import ./helpers { Class, enroll, new_class, refusal, sign_up }
import ./openings {
  class_with_failed_challenge, class_with_results, replay_until, try_challenged_opening,
}

with scenarios

test "an early reveal that isn't confirmed changes nothing, and shows nothing of what's running" {
  with_server(() => {
    class = class_with_failed_challenge()
    idle = replay_until(class, other => try_challenged_opening(other))
    Class { game, prof, ann, .. } = class
    expect class.defend(ann, 1, 100).status() == 201
    for body in ["", `{}`, `{"early":false}`] {
      refused = class.send_reveal(body)
      expect refused.status() == 409 and refused.text_at("error") == "not_last_day"
      expect refused.body == idle.send_reveal(body).body
      for advice in ["can't be undone", "running studies get no data", `{"early": true}`] {
        expect refused.text_at("message").contains(advice)
      }
    }

    for body in [`{}`, `{"early":true}`] {
      expect refusal(ann.post("{game}/reveal", body)) == (403, "not_instructor")
    }

    expect sign_up("eve").post("{game}/reveal", `{}`).status() == 404
    expect refusal(prof.get("{game}/report")) == (409, "not_revealed")
    expect class.go_to_day(3).status() == 200 and class.defense_papers() == 1
  })
}

test "a malformed reveal is refused, even on the last day" {
  today = each(2, 6)
  with_server(() => {
    class = new_class()
    class.skip_to_day(today)
    for body in [
      `{"early":"yes"}`,
      `{"early":"true"}`,
      `{"early":1}`,
      `{"early":null}`,
      `{"early":false,"early":true}`,
      `{"erly":true}`,
      "nonsense",
      "true",
      "null",
      " ",
    ] {
      expect class.send_reveal(body).status() == 400
    }

    expect class.prof.post("{class.game}/reveal", "early=true", :form).status() == 400
    expect refusal(class.prof.get("{class.game}/report")) == (409, "not_revealed")
  })
}

test "a reveal has to be confirmed on day 0" {
  with_server(() => {
    class = new_class()
    expect refusal(class.send_reveal(`{}`)) == (409, "not_last_day")
    expect class.send_reveal(`{"early":true}`).status() == 200
    expect refusal(class.send_reveal(`{}`)) == (409, "game_over")
  })
}

test "a reveal needs no confirming once the last day has come" {
  body = each("", `{}`, `{"early":false}`, `{"early":true}`)
  with_server(() => {
    class = new_class()
    class.skip_to_day(5)
    expect refusal(class.send_reveal(`{}`)) == (409, "not_last_day")
    class.skip_to_day(6)
    expect class.send_reveal(body).status() == 200
  })
}

type RevealBody = empty | unstated | early(Bool) | quoted(Text)

fn RevealBody.json(self) -> Text {
  match self {
    :empty => ""
    :unstated => `{}`
    :early(is_early) => json.object().put("early", is_early).finish()
    :quoted(words) => json.object().put("early", words).finish()
  }
}

test "a game of any length ends before its last day only if its instructor confirms that" (
  days: Days,
  body: RevealBody,
) {
  with_server(() => {
    class = new_class(days: days)
    for today in 0..=days {
      class.skip_to_day(today)
      _ = class.ann.post("{class.game}/reveal", `{"early":true}`)
      _ = class.send_reveal(body.json())
      should_end = body is :early(true) or (today == days and body is not :quoted(_))
      expect class.ann.get(class.game).json_at("revealed") == "{should_end}"
      if should_end { break }
    }
  })
}

test "the instructor's reveal ends the game for good" {
  with_server(() => {
    class = class_with_results()
    Class { game, prof, ann, bo, .. } = class
    _ = class.make_claim(ann, 1, "moss")
    _ = class.order(ann, "rain", ["kale"], 10)
    expect ann.post("{game}/reveal", "").status() == 403
    expect class.end().json_at("revealed") == "true"
    for reply in [
      class.end(),
      class.go_to_day(4),
      enroll(prof, game, "cy", "Cy Lab"),
      class.order(ann, "rain", ["moss"], 10),
      class.predict(ann, 3, "kale", "lowers"),
      class.shelve(bo, 1),
      class.note(bo, 1, "moss"),
      class.make_claim(bo, 2, "snails"),
      class.challenge(bo, 1, 1),
      class.defend(ann, 1, 60),
    ] {
      expect refusal(reply) == (409, "game_over")
    }

    wait(2 * day)
    expect ann.get(game).int_at("day") == 3
    expect ann.get("{game}/studies/3").json_at("results") == "null"
  })
}
