// What the scenes share: a class of players, the requests that they send, and ways to read replies.
import json
import server/scenarios { Reply, TestClient, anonymous, as_user }
import ./worlds { garden }

// ## Accounts and replies

pub fn send_name(path: Str, name: Str) -> Reply {
  anonymous().post(path, "name={name.percent_encode()}&password=a+long+password", :form)
}

pub fn sign_up(name: Str) -> TestClient { as_user(name).with_login(send_name("/join", name)) }

pub fn log_in(name: Str) -> TestClient { as_user(name).with_login(send_name("/login", name)) }

pub fn keyed(client: TestClient, key: Str) -> TestClient {
  client.with_header("idempotency-key", key)
}

pub fn refusal(reply: Reply) -> (Int, Text) { (reply.status(), reply.text_at("error")) }

// Returns the JSON of each item in a list, from all of its pages.
pub fn every_item(client: TestClient, path: Str, list: Str) -> List<Text> {
  var items = List<Text>(), page = client.get(path)
  loop {
    for at in 0..page.int_at("{list}.size") { items.push(page.json_at("{list}.{at}")) }
    if page.json_at("next") == "null" { return items }
    page = client.get("{path}?from={page.text_at("next")}")
  }
}

// ## A class

// An instructor and four students. `game` is the path of the game that they're playing, and is
// empty until they have one. Each name begins with `prefix`, so that two classes can share a
// server.
pub data Class {
  prefix: Text,
  game: Text = "",
  prof: TestClient,
  ann: TestClient,
  bo: TestClient,
  cy: TestClient,
  di: TestClient,
}

pub fn sign_up_class(prefix: Str = "") -> Class {
  Class {
    prefix,
    prof: sign_up("{prefix}prof"),
    ann: sign_up("{prefix}ann"),
    bo: sign_up("{prefix}bo"),
    cy: sign_up("{prefix}cy"),
    di: sign_up("{prefix}di"),
  }
}

// Returns the same people in the game that `created` made. The first `labs` of the students are
// enrolled, as Ann Lab, Bo Lab and so on, and the rest are outsiders.
pub fn Class.enroll_in(self, created: Reply, labs: Size = 2) -> Class {
  game = "/games/{created.text_at("id")}"
  for name in ["Ann", "Bo", "Cy", "Di"][..labs] {
    expect enroll(@prof, game, "{@prefix}{name.lower_ascii()}", "{@prefix}{name} Lab").status()
      == 201
  }

  Class { ..self, game }
}

// Returns the same people in a new game, on day 0.
pub fn Class.new_game(self, world: Str = garden, days: Int = 6, labs: Size = 2) -> Class {
  @enroll_in(create_game_in(@prof, world, days, title: "{@prefix}Methods"), labs)
}

// Most scenes start with this.
pub fn new_class(world: Str = garden, days: Int = 6, labs: Size = 2) -> Class {
  sign_up_class().new_game(world, days, labs)
}

// ## What the instructor does

// Its world is invented.
pub fn create_game(client: TestClient) -> Reply { client.post("/games", `{"title":"Methods 501"}`) }

pub fn create_game_in(
  prof: TestClient,
  world: Str,
  days: Int = 6,
  title: Str = "Methods",
) -> Reply {
  prof.post(
    "/games",
    "\{\"title\":\"{title}\",\"days\":{days},\"daily_grant\":500,\"world\":{world}}",
  )
}

pub fn enroll(prof: TestClient, game: Str, student: Str, lab: Str) -> Reply {
  prof.post("{game}/labs", json.object().put("student", student).put("name", lab).finish())
}

pub fn Class.go_to_day(self, number: Int) -> Reply {
  @prof.post("{@game}/days", "\{\"day\":{number}}")
}

pub fn Class.skip_to_day(self, number: Int) {
  for today in @prof.get(@game).int_at("day")..number {
    expect @go_to_day(today + 1).status() == 200
  }
}

pub fn Class.send_reveal(self, body: Str) -> Reply { @prof.post("{@game}/reveal", body) }

pub fn Class.end(self) -> Reply { @send_reveal(`{"early":true}`) }

// ## What a lab does

pub const planned_order = `
  {"cause":"rain","outcomes":["moss"],"group_size":40,
    "prediction":{"outcome":"moss","expects":"raises"}}
  `

pub fn Class.order(
  self,
  lab: TestClient,
  cause: Str,
  outcomes: List<Text>,
  group_size: Int,
) -> Reply {
  design = json.object().put("cause", cause).put("outcomes", outcomes).put("group_size", group_size)
  lab.post("{@game}/studies", design.finish())
}

pub fn Class.predict(self, lab: TestClient, study: Int, outcome: Str, expects: Str) -> Reply {
  prediction = json.object().put("outcome", outcome).put("expects", expects)
  lab.post("{@game}/studies/{study}/prediction", prediction.finish())
}

pub fn Class.shelve(self, lab: TestClient, study: Int) -> Reply {
  lab.post("{@game}/studies/{study}/shelve", "")
}

pub fn Class.note(self, lab: TestClient, study: Int, outcome: Str) -> Reply {
  lab.post("{@game}/notes", json.object().put("study", study).put("outcome", outcome).finish())
}

pub fn Class.make_claim(
  self,
  lab: TestClient,
  study: Int,
  outcome: Str,
  builds_on: List<Int> = [],
) -> Reply {
  body = json.object().put("study", study).put("outcome", outcome).put("builds_on", builds_on)
  lab.post("{@game}/claims", body.finish())
}

pub fn Class.challenge(self, lab: TestClient, study: Int, target: Int) -> Reply {
  lab.post("{@game}/claims/{target}/challenges", json.object().put("study", study).finish())
}

pub fn Class.defend(self, lab: TestClient, target: Int, group_size: Int) -> Reply {
  lab.post("{@game}/claims/{target}/defense", json.object().put("group_size", group_size).finish())
}

// ## What a lab reads of its own

pub fn Class.balance(self, lab: TestClient) -> Int { lab.get("{@game}/budget").int_at("balance") }

pub fn Class.spent(self, lab: TestClient) -> Int { lab.get("{@game}/budget").int_at("spent") }

pub fn Class.finding(self, lab: TestClient, study: Int, outcome: Str) -> Text {
  lab.get("{@game}/studies/{study}").text_at("results.{outcome}.finding")
}

pub data Readings is json.Json { treated: List<Int> = [], control: List<Int> = [] }

// How much more the treated subjects saw of an outcome than the controls did, in all.
pub fn Class.gap(self, lab: TestClient, study: Int, outcome: Str) -> Int {
  readings = json.decode<Readings>(lab.get("{@game}/studies/{study}/data").json_at(outcome))
  readings.treated.sum() - readings.control.sum()
}

pub fn Class.own_evidence(self, lab: TestClient) -> Reply { lab.get("{@game}/my-evidence") }

// ## What the class reads

// The standing of each claim.
pub fn Class.standings(self) -> List<Int> {
  listed = @prof.get("{@game}/claims")
  List.filled_by(listed.int_at("claims.size"), at => listed.int_at("claims.{at}.standing"))
}

pub fn Class.reputation(self, lab: Str) -> Int {
  listed = @prof.get("{@game}/standings")
  for at in 0..listed.int_at("standings.size") {
    if listed.text_at("standings.{at}.lab") == lab {
      return listed.int_at("standings.{at}.reputation")
    }
  }

  panic("every lab is listed")
}

pub fn Class.defense_papers(self) -> Int {
  @bo.get("{@game}/papers").body.count(`"kind":"defense"`)
}

pub fn Class.public_record(self, reader: TestClient) -> List<Text> {
  ["claims", "papers", "evidence", "standings"].map(path => reader.get("{@game}/{path}").body)
}
