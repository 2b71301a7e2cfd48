// These tests run the real server on a simulated network, disk and clock.
import json
import server/access_test { Customer }
import server/request_search
import server/scenarios { TestClient, anonymous, as_user, kill, start }

fn with_server(scene: fn()) { scenarios.run(main, scene) }

fn sign_up(name: Str) -> TestClient {
  as_user(name).with_login(anonymous().post("/join", "name={name}&password={name}+password", :form))
}

fn log_in(name: Str) -> TestClient {
  as_user(name)
    .with_login(anonymous().post("/login", "name={name}&password={name}+password", :form))
}

// ## Games

test "a game outlasts a crash, and an outsider can't see it" with scenarios {
  with_server(() => {
    prof = sign_up("prof")
    game = "/games/{prof.post("/games", `{"title":"Methods"}`).text_at("id")}"
    kill()
    start([])
    expect prof.get(game).text_at("title") == "Methods"
    expect prof.get(game).int_at("daily_grant") == 300
    expect sign_up("eve").get(game).status() == 404
    expect anonymous().get(game).status() == 401
  })
}

test "a game's settings have to be in range" with scenarios {
  with_server(() => {
    prof = sign_up("prof")
    for body in [
      `{"title":" "}`,
      `{"title":"a","days":1}`,
      `{"title":"a","day_minutes":0}`,
      `{"title":"a","daily_grant":501}`,
    ] {
      expect prof.post("/games", body).status() == 400
    }
  })
}

test "an instructor has at most 200 games" with scenarios {
  with_server(() => {
    prof = sign_up("prof")
    for _ in 0..200 { expect prof.post("/games", `{"title":"a"}`).status() == 201 }
    expect prof.post("/games", `{"title":"a"}`).status() == 409
  })
}

// ## Every route

// A customer is one class. The next tests find each route by themselves.
fn set_up_class(name: Str) -> Customer {
  (prof, spare) = (sign_up(name), log_in(name))
  _ = prof.post("/games", json.object().put("title", "{name}'s class").finish())
  Customer { people: [prof], leavers: [(spare, spare.new_request("POST", "/logout", ""))] }
}

test "each route keeps classes apart" with scenarios {
  set_time_limit(5m)
  access_test.run(with_server, set_up_class)
}

test "no sequence of requests breaks a rule" (seed: request_search.Seed) with scenarios {
  request_search.run(with_server, seed, set_up_class)
}
