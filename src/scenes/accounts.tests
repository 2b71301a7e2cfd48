// Who may create a game, and which names can sign up and be enrolled.
import json
import server/scenarios { Reply, anonymous, as_user, start }
import ../main { with_instructors, with_older_accounts, with_server }
import ./helpers {
  Class, create_game, enroll, keyed, log_in, new_class, refusal, send_name, sign_up, sign_up_class,
}

with scenarios

// ## Who may create a game

test "only a listed account creates a game" {
  with_instructors(" Prof ,,dean", () => {
    for name in ["prof", "dean"] { expect create_game(sign_up(name)).status() == 201 }
    for name in ["eve", "pro", "professor"] {
      stranger = sign_up(name)
      refused = create_game(stranger)
      expect stranger.get("/games").json_at("teaching") == "[]"
      expect refusal(refused) == (403, "not_instructor")
      expect refused.text_at("message").contains("ask whoever runs the server")
    }

    expect create_game(anonymous()).status() == 401
  })
}

test "a malformed request gets its 400 before its sender is turned away" {
  with_server(() => {
    (game, eve) = (new_class().game, sign_up("eve"))
    expect eve.post("/games", `{"title":"a","days":1}`).status() == 400
    expect refusal(eve.post("/games", `{"title":"a"}`)) == (403, "not_instructor")
    expect eve.post("{game}/reveal", `{"early":"yes"}`).status() == 400
    expect eve.post("{game}/reveal", `{"early":true}`).status() == 404
  })
}

test "the list decides nothing in a game that exists, however it changes" {
  with_instructors(" Prof ,,dean", () => {
    (people, dean, eve) = (sign_up_class(), sign_up("dean"), sign_up("eve"))
    _ = sign_up("pro")
    class = people.enroll_in(create_game(people.prof), labs: 1)
    Class { game, prof, ann, .. } = class
    expect dean.get(game).status() == 404
    expect enroll(prof, game, "dean", "Dean Lab").status() == 201
    expect refusal(dean.post("{game}/days", `{"day":1}`)) == (403, "not_instructor")
    expect class.go_to_day(1).status() == 200
    variables = json.decode<List<Text>>(dean.get(game).json_at("variables"))
    expect class.order(dean, variables[0], [variables[1]], 10).status() == 201
    budget = dean.get("{game}/budget")
    expect (budget.int_at("granted"), budget.int_at("spent"), class.balance(dean)) == (300, 40, 260)

    start(["INSTRUCTORS=eve"])
    expect create_game(eve).status() == 201
    expect refusal(create_game(prof)) == (403, "not_instructor")
    expect enroll(prof, game, "pro", "Pro Lab").status() == 201
    expect class.go_to_day(2).status() == 200
    expect dean.get("{game}/studies/1").int_at("results.{variables[1]}.group_size") == 10

    // The first of these unsets it.
    for setting in ["INSTRUCTORS=", "INSTRUCTORS= , "] {
      start([setting])
      for client in [prof, dean, eve] {
        expect refusal(create_game(client)) == (403, "not_instructor")
      }
    }

    expect class.end().status() == 200
    expect ann.get("{game}/report").status() == 200
  })
}

test "a retry gets its game back after its instructor has left the list" {
  with_server(() => {
    prof = sign_up("prof")
    retrier = keyed(prof, "create")
    created = create_game(retrier)
    start(["INSTRUCTORS=dean"])
    expect create_game(retrier).body == created.body
    expect prof.get("/games").int_at("teaching.size") == 1
  })
}

// In each row, logging in takes some of the names to be the same, and not others.
const lookalikes: List<List<Text>> = [
  ["kay", "KAY", "\u{212a}ay", "ka", "kay lee"],
  ["zoé", "ZOÉ", "zoe\u{301}", "zoe"],
  ["straße", "STRASSE", "strasse"],
  ["İpek", "ipek", "IPEK", "ıpek"],
  ["ΟΔΟΣ", "οδος", "οδοσ", "οδός"],
  ["\u{fb01}n", "fin", "FIN"],
]

test "a listed name means just the account that logs in by it" {
  names = lookalikes[each(0..lookalikes.size)]
  with_server(() => {
    joined = names.map(name => send_name("/join", name)).filter(reply => reply.status() == 200)
    expect 1 < joined.size < names.size
    for listed in names {
      start(["INSTRUCTORS={listed}"])
      owner = send_name("/login", listed).text_at("id")
      for account in joined {
        created = create_game(as_user(account.text_at("name")).with_login(account))
        expect created.status() == if account.text_at("id") == owner { 201 } else { 403 }
      }
    }
  })
}

// ## Names

fn expect_advice_on_name(refused: Reply) {
  expect refusal(refused) == (400, "bad_request") and refused.text_at("field") == "student"
  expect refused.text_at("message") == "student: needs to sign up under a name without an @"
}

test "a name with an @ is refused, and each refusal says what to do" {
  with_server(() => {
    Class { game, prof, .. } = new_class()
    for name in ["ann@uni.example", "ann@uni", "ann@", "@ann"] {
      refused = send_name("/join", name)
      expect refused.status() == 400 and refused.text_at("error") == "bad_name"
      expect refused.text_at("message") == "choose a name without an @"
      expect send_name("/login", name).status() == 401
      expect_advice_on_name(enroll(prof, game, name, "New Lab"))
    }

    expect enroll(prof, game, "nobody", "New Lab").text_at("message") == "student: has no account"
    expect refusal(anonymous().post("/join", `{"password":"a long password"}`)) == (400, "bad_name")
  })
}

test "a name with a space, a comma or an accent is enrolled in any case" {
  with_server(() => {
    Class { game, prof, .. } = new_class()
    for (name, typed) in [("Bo Lee", "bo lee"), ("Lee, Cy", "LEE, CY"), ("zoé", "Zoé")] {
      student = sign_up(name)
      expect enroll(prof, game, typed, "Lab of {name}").status() == 201
      expect student.get("{game}/budget").status() == 200
    }
  })
}

// Returns whether signing up accepts the name. If it does, that name has to enroll that account.
fn Class.join_and_enroll(self, name: Str, lab: Str) -> Bool {
  joined = send_name("/join", name)
  if joined.status() != 200 {
    expect refusal(joined) is (400, "bad_name") | (409, "taken")
    return false
  }

  expect (name, enroll(@prof, @game, name, lab).status()) == (name, 201)
  expect as_user(lab).with_login(joined).get("{@game}/budget").status() == 200
  true
}

test "an accepted name can be enrolled, with any ASCII character in any place" {
  (before, after) = each(("", "x"), ("x", "x"), ("x", ""))
  with_server(() => {
    class = new_class()
    for code in 32..127 {
      byte = u8(code)
      is_accepted = class.join_and_enroll("{before}{Char(byte)}{after}", "Lab {code}")
      expect is_accepted or byte is ' ' | '/' | '\\' | '@' | 'a'..='z'  // The capital came first.
    }
  })
}

test "an accepted name can be enrolled, whatever it is" (name: Text) {
  with_server(() => { _ = new_class().join_and_enroll(name, "New Lab") })
}

test "an older account with an @ still logs in, and can be listed" {
  with_older_accounts("Prof@uni.example", () => {
    (prof, ann, bo) = (log_in("prof@uni.example"), log_in("ann@uni.example"), log_in("@bo"))
    game = "/games/{create_game(prof).text_at("id")}"
    expect refusal(create_game(ann)) == (403, "not_instructor")
    expect_advice_on_name(enroll(prof, game, "ann@uni.example", "Ann Lab"))
    expect enroll(prof, game, "@bo", "Bo Lab").status() == 201
    expect bo.get("{game}/budget").status() == 200
  })
}
