// These tests break each rule in `State.rules` on purpose. The routes never do, so nothing else
// would notice if a rule were weakened or removed.
import json
import ./scoring { Scoreboard, public_rulings }

// Returns whether the rules let `user_id` make this edit to `before`.
fn allows(before: State, user_id: Str, make_edit: fn(edit State)) -> Bool {
  var after = copy before, tx = saved_state.fake_tx(user_id, Moment.epoch())
  make_edit(edit after)
  saved_state.run_rules(before, after, edit tx)
  tx.broken_rule is none
}

fn new_game() -> Game {
  Game {
    instructor: "prof",
    title: "Methods",
    days: 5,
    day_minutes: 60,
    daily_grant: 300,
    variables: ["moss", "rain"],
    answers_late_challenges: true,
  }
}

fn class() -> State {
  var state = State {}
  world = World { variables: ["rain", "moss"], links: [] }
  state.add_game(Creator { member_id: "prof" }, "g", new_game(), world)
  state.labs.insert(("g", "ann"), Lab { name: "Ann Lab" })
  state.labs.insert(("g", "bo"), Lab { name: "Bo Lab" })
  state
}

test "a game keeps its instructor and its settings" {
  expect allows(class(), "prof", state => state.games.insert("h", new_game()))
  expect not allows(class(), "ann", state => state.games.insert("h", new_game()))
  expect not allows(class(), "prof", state => state.games.remove("g"))
  expect not allows(class(), "prof", state => state.games.put("g", Game { ..new_game(), days: 9 }))
  rescored = Game { ..new_game(), answers_late_challenges: false }
  expect not allows(class(), "prof", state => state.games.put("g", rescored))
}

test "only the instructor adds a lab, and can't play one" {
  lab = Lab { name: "New Lab" }
  expect allows(class(), "prof", state => state.labs.insert(("g", "cy"), lab))
  expect not allows(class(), "cy", state => state.labs.insert(("g", "cy"), lab))
  expect not allows(class(), "prof", state => state.labs.insert(("g", "prof"), lab))
  expect not allows(class(), "prof", state => state.labs.remove(("g", "ann")))
}

test "a world never changes" {
  other = World { variables: ["moss", "rain"], links: [] }
  expect not allows(class(), "prof", state => state.worlds.put("g", other))
}

test "a day ends on time, or when the instructor says" {
  var state = class()
  state.games.put("g", Game { ..new_game(), day: 1, day_ends_at: Moment.epoch() + 1h })
  expect allows(state, "prof", after => after.games.put("g", Game { ..new_game(), day: 2 }))
  expect not allows(state, "ann", after => after.games.put("g", Game { ..new_game(), day: 2 }))
  expect not allows(state, "prof", after => after.games.put("g", Game { ..new_game(), day: 3 }))
  expect not allows(state, "prof", after => after.games.put("g", Game { ..new_game(), day: 0 }))

  state.games.put("g", Game { ..new_game(), day: 1, day_ends_at: Moment.epoch() })
  expect allows(state, "", after => after.games.put("g", Game { ..new_game(), day: 2 }))
}

fn allows_deadline(before: State, day: Size, time_left: Duration) -> Bool {
  game = Game { ..new_game(), day, day_ends_at: Moment.epoch() + time_left }
  allows(before, "prof", state => state.games.put("g", game))
}

// This game's days are an hour long.
test "a deadline leaves at least half a day, and is never moved" {
  var state = class()
  state.games.put("g", Game { ..new_game(), day: 1, day_ends_at: Moment.epoch() + 40m })
  expect allows_deadline(state, day: 2, time_left: 30m)
  expect not allows_deadline(state, day: 2, time_left: 30m - 1ms)
  expect not allows_deadline(state, day: 1, time_left: 39m)
  expect not allows_deadline(state, day: 1, time_left: 41m)
  expect not allows_deadline(class(), day: 0, time_left: 1h)
}

// It costs 200, of the 300 that Ann has on the first day.
fn new_study() -> Study {
  design = Design { cause: "rain", outcomes: ["moss"], group_size: 90 }
  Study { lab: ("g", "ann"), design, ordered_on_day: 1 }
}

fn first_day() -> State {
  var state = class()
  state.games.put("g", Game { ..new_game(), day: 1 })
  state
}

fn add_study(edit state: State, number: Int, spent: Size) {
  state.studies.insert(("g", "ann", number), new_study())
  state.spending.put(("g", "ann"), spent)
}

test "a lab orders only its own studies" {
  expect allows(first_day(), "ann", state => add_study(edit state, 1, 200))
  expect not allows(first_day(), "bo", state => add_study(edit state, 1, 200))
}

test "a lab has spent just what its studies cost, and no more than its grants" {
  expect not allows(first_day(), "ann", state => add_study(edit state, 1, 199))
  expect not allows(first_day(), "ann", state => add_study(edit state, 1, 201))
  expect not allows(first_day(), "ann", state => {
    add_study(edit state, 1, 200)
    add_study(edit state, 2, 400)
  })
}

fn with_samples(take study: Study, seed: Int) -> Study {
  var rng = random.new(seed)
  study.samples = study.design.run(World { variables: ["rain", "moss"], links: [] }, edit rng)
  study
}

// Ann's first study is `study`, and it's paid for.
fn holding(study: Study) -> State {
  var state = first_day()
  add_study(edit state, 1, 200)
  set_study(edit state, study)
  state
}

fn set_study(edit state: State, study: Study) { state.studies.put(("g", "ann", 1), study) }

fn set_study_overnight(edit state: State, study: Study) {
  state.games.put("g", Game { ..new_game(), day: 2 })
  set_study(edit state, study)
}

test "a study's data is drawn once, overnight" {
  (running, done) = (new_study(), with_samples(new_study(), 1))
  redrawn = with_samples(new_study(), 2)
  expect allows(holding(running), "prof", state => set_study_overnight(edit state, done))
  expect not allows(holding(running), "ann", state => set_study(edit state, done))
  expect not allows(holding(done), "prof", state => set_study_overnight(edit state, redrawn))
  expect not allows(holding(done), "ann", state => set_study(edit state, running))
  expect not allows(first_day(), "ann", state => state = holding(done))
}

fn with_prediction(take study: Study, is_in_advance: Bool, expects: Direction = :raises) -> Study {
  study.prediction = study.Prediction { outcome: "moss", expects, is_in_advance }
  study
}

test "a prediction is final, and in advance only before the data" {
  (running, done) = (new_study(), with_samples(new_study(), 1))
  (planned, backdated) = (with_prediction(running, true), with_prediction(done, true))
  (late, changed) = (with_prediction(done, false), with_prediction(running, true, :lowers))
  expect allows(holding(running), "ann", state => set_study(edit state, planned))
  expect allows(holding(done), "ann", state => set_study(edit state, late))
  expect not allows(holding(running), "bo", state => set_study(edit state, planned))
  expect not allows(holding(done), "ann", state => set_study(edit state, backdated))
  expect not allows(holding(late), "ann", state => set_study(edit state, backdated))
  expect not allows(holding(planned), "ann", state => set_study(edit state, changed))
  expect not allows(holding(planned), "ann", state => set_study(edit state, running))
}

const question: QuestionKey = ("g", "rain", "moss")

fn finished() -> State { holding(with_samples(new_study(), 1)) }

fn publish_note(edit state: State) { _ = state.publish_note(state.seat("g", "ann"), 1, "moss") }

// Returns whether the rules let Ann publish, if `tamper` is part of the same change.
fn allows_publishing(tamper: fn(edit State)) -> Bool {
  allows(finished(), "ann", state => {
    publish_note(edit state) catch _ { panic("the study can be published") }
    tamper(edit state)
  })
}

test "a paper is final, and can't be from a shelved study or pretend to be planned" {
  expect allows_publishing(_ => {})
  expect not allows_publishing(state => {
    _ = state.papers.update(("g", 1), paper => paper.is_planned = true)
  })

  expect not allows_publishing(state => {
    _ = state.studies.update(("g", "ann", 1), study => study.fate = :shelved)
  })

  var published = finished()
  publish_note(edit published)
  expect not allows(published, "ann", state => state.papers.remove(("g", 1)))
  expect not allows(published, "ann", state => set_study(edit state, with_samples(new_study(), 1)))
}

test "a paper's result is that of its sample" {
  real = with_samples(new_study(), 1).sample("moss").analysis()
  forged = each(
    evidence.Analysis { ..real, group_size: 500 },
    evidence.Analysis { ..real, samples: 2 },
    evidence.Analysis { ..real, effect: real.effect + 0.1 },
    evidence.Analysis { ..real, p: real.p + 0.001 },
    evidence.Analysis { ..real, finding: if real.finding == :raises { :lowers } else { :raises } },
  )
  expect not allows_publishing(state => {
    _ = state.papers.update(("g", 1), paper => paper.result = forged)
  })
}

test "a paper whose outcome was predicted in advance is marked as planned" {
  is_planned = each(false, true)
  before = holding(with_prediction(with_samples(new_study(), 1), is_in_advance: true))
  is_allowed = allows(before, "ann", state => {
    publish_note(edit state) catch _ { panic("the study can be published") }
    _ = state.papers.update(("g", 1), paper => paper.is_planned = is_planned)
  })

  expect is_allowed == is_planned
}

test "a pool counts each published sample once, and nothing else" {
  expect not allows_publishing(state => {
    _ = state.published.totals.update(question, pool => pool.add(copy pool))
  })

  expect not allows_publishing(
    state => _ = state.published.totals.update(question, pool => pool.gap += 1)
  )
  expect not allows_publishing(state => {
    state.papers.clear()
    _ = state.studies.update(("g", "ann", 1), study => study.fate = :shelved)
  })
}

test "every paper's sample is pooled" {
  expect not allows_publishing(state => {
    state.published.entries.remove(("g", "rain", "moss", "ann", 1))
    state.published.totals.remove(question)
  })
}

test "a published study's other outcomes stay out of the pool" {
  truth = World { variables: ["rain", "moss", "owls"], links: [] }
  design = Design { cause: "rain", outcomes: ["moss", "owls"], group_size: 45 }
  var rng = random.new(1)
  wide = Study { ..new_study(), design, samples: design.run(truth, edit rng) }
  var before = holding(wide)
  publish_note(edit before)
  expect allows(before, "ann", state => {
    _ = state.publish_note(state.seat("g", "ann"), 1, "owls") catch _ { panic("it measured owls") }
  })

  // Its entry names no paper, the paper about moss, or one that doesn't exist.
  paper: Int? = each(none, some(1), some(2))
  owls = wide.sample("owls")
  expect not allows(before, "ann", state => {
    state.published.add_once(("g", "rain", "owls", "ann", 1), owls, paper)
  })
}

test "only the instructor reveals a game, and then nothing changes" {
  ended = Game { ..new_game(), day: 1, is_revealed: true }
  expect allows(finished(), "prof", state => state.games.put("g", ended))
  expect not allows(finished(), "ann", state => state.games.put("g", ended))

  var over = finished()
  over.games.put("g", ended)
  expect not allows(over, "prof", state => state.games.put("g", Game {
    ..ended,
    is_revealed: false,
  }))

  expect not allows(over, "prof", state => state.labs.insert(("g", "cy"), Lab { name: "Cy Lab" }))
  expect not allows(over, "ann", state => publish_note(edit state) catch _ {
    panic("it has results")
  })
}

test "an unpublished sample is pooled only after the reveal, and a published one never again" {
  key: SampleKey = ("g", "rain", "moss", "ann", 1)
  sample = with_samples(new_study(), 1).sample("moss")
  expect not allows(finished(), "", state => state.shelved.add_once(key, sample, none))

  is_published = each(false, true)
  var over = finished()
  if is_published { publish_note(edit over) }
  over.games.put("g", Game { ..new_game(), day: 1, is_revealed: true })
  expect allows(over, "", state => state.shelved.add_once(key, sample, none)) == not is_published
}

// ## Claims and challenges

// Gives a lab a finished study of `outcome`, in which the treated subjects are all `shift` higher.
fn add_result(
  edit state: State,
  author: Str,
  cause: Variable,
  outcome: Variable,
  group_size: study.GroupSize,
  shift: i32 = 50,
) -> Int {
  control = List.filled_by(group_size, at => i32(at))
  sample = Sample { treated: control.map(reading => reading + shift), control, shuffle_seed: 1 }
  number = state.studies.count_under(("g", author)) + 1
  state.studies.insert(("g", author, number), Study {
    lab: ("g", author),
    design: Design { cause, outcomes: [outcome], group_size },
    ordered_on_day: 1,
    samples: Map.of_pairs([(Text(outcome), sample)]),
  })

  number
}

// Publishes a study as this kind of paper, without the review that the routes would give it.
fn force_paper(edit state: State, author: Str, number: Int, kind: paper.Kind) {
  {
    seat = state.seat("g", author)
    draft = state.draft(seat, number, state.study(seat, number).design.outcomes[0])
    _ = state.publish(seat, Paper { ..draft, kind })
  } catch _ {
    panic("the study has results")
  }
}

fn discovery(builds_on: List<Int>, leans_on: [Int]) -> paper.Kind {
  :discovery(Footing { builds_on, leans_on: Set.of(leans_on) })
}

// Ann's paper 1 is a claim about rain and moss, 2 builds on it, 3 stands alone and 4 is a note.
fn debate() -> State {
  var state = first_day()
  for (cause, kind) in [
    ("rain", discovery([], [])),
    ("dew", discovery([1], [1])),
    ("fog", discovery([], [])),
    ("rain", paper.Kind.note),
  ] {
    number = add_result(edit state, "ann", cause, "moss", 20)
    force_paper(edit state, "ann", number, kind)
  }

  state
}

fn allows_paper(before: State, author: Str, number: Int, kind: paper.Kind) -> Bool {
  allows(before, author, state => force_paper(edit state, author, number, kind))
}

test "a claim is significant, and leans on just what its foundations give" {
  var state = debate()
  strong = add_result(edit state, "bo", "moss", "kale", 20)
  weak = add_result(edit state, "bo", "moss", "kale", 20, shift: 0)
  expect allows_paper(state, "bo", strong, discovery([], []))
  expect allows_paper(state, "bo", strong, discovery([2, 3], [1, 2, 3]))
  expect not allows_paper(state, "bo", weak, discovery([], []))
  expect not allows_paper(state, "bo", strong, discovery([2], [2]))
  expect not allows_paper(state, "bo", strong, discovery([2], [1]))
  expect not allows_paper(state, "bo", strong, discovery([2], [1, 2, 3]))

  // A note, the new claim itself, and a paper that doesn't exist.
  for number in [4, 5, 6] {
    expect not allows_paper(state, "bo", strong, discovery([number], [number]))
  }
}

test "a challenge is to a rival's claim, on the same question, and as large" {
  var state = debate()
  (author, cause, outcome, group_size, target, is_fair) = each(
    ("bo", "rain", "moss", 20, 1, true),
    ("ann", "rain", "moss", 20, 1, false),
    ("bo", "fog", "moss", 20, 1, false),
    ("bo", "rain", "kale", 20, 1, false),
    ("bo", "rain", "moss", 19, 1, false),
    ("bo", "rain", "moss", 20, 4, false),
    ("bo", "rain", "moss", 20, 9, false),
  )
  number = add_result(edit state, author, cause, outcome, group_size)
  expect allows_paper(state, author, number, :challenge(target)) == is_fair
}

test "each lab challenges a claim only once" {
  var state = debate()
  for author in ["bo", "bo", "cy"] { _ = add_result(edit state, author, "rain", "moss", 20) }
  state.labs.insert(("g", "cy"), Lab { name: "Cy Lab" })
  expect not allows(state, "bo", after => {
    for number in [1, 2] { force_paper(edit after, "bo", number, :challenge(1)) }
  })

  force_paper(edit state, "bo", 1, :challenge(1))
  expect not allows_paper(state, "bo", 1, :challenge(1))
  expect not allows_paper(state, "bo", 2, :challenge(1))
  expect allows_paper(state, "cy", 1, :challenge(1))
}

// ## Defenses

const defense_key: StudyKey = ("g", "ann", 5)

// A fair defense of claim 1 in `debate`.
fn new_defense() -> Study {
  design = Design { cause: "rain", outcomes: ["moss"], group_size: 20 }
  with_prediction(Study { ..new_study(), design, defends: 1 }, is_in_advance: true)
}

// Adds a study and pays for it, without the review that the routes would give it.
fn force_order(edit state: State, study: Study) {
  state.studies.insert(("g", study.lab.1, state.studies.count_under(study.lab) + 1), study)
  state.spending.put(study.lab, (state.spending.get(study.lab) else 0) + study.design.cost())
}

fn debate_with(study: Study) -> State {
  var state = debate()
  force_order(edit state, study)
  state
}

test "a defense is its author's planned study of just the claim's question, and as large" {
  fair = new_defense()
  expect allows(debate(), "ann", state => force_order(edit state, fair))
  unfair = each(
    Study { ..fair, lab: ("g", "bo") },
    Study { ..fair, design: Design { ..fair.design, cause: "fog" } },
    Study { ..fair, design: Design { ..fair.design, outcomes: ["moss", "kale"] } },
    Study { ..fair, design: Design { ..fair.design, group_size: 19 } },
    Study { ..fair, prediction: none },
    with_prediction(fair, true, :lowers),
    Study { ..fair, defends: 4 },
    Study { ..fair, defends: 9 },
  )
  expect not allows(debate(), unfair.lab.1, state => force_order(edit state, unfair))
}

test "a claim has one defense, and no study becomes one or stops being one" {
  (defense, plain) = (new_defense(), Study { ..new_defense(), defends: none })
  expect allows(debate_with(plain), "ann", state => force_order(edit state, defense))
  expect not allows(debate_with(defense), "ann", state => force_order(edit state, defense))
  expect not allows(debate_with(plain), "ann", state => state.studies.put(defense_key, defense))
  expect not allows(debate_with(defense), "ann", state => state.studies.put(defense_key, plain))
}

// Returns whether the rules let the day end with this study's data, and these papers on it.
fn allows_night(study: Study, user_id: Str, kinds: [paper.Kind]) -> Bool {
  var before = debate_with(study)
  before.games.put("g", Game { ..new_game(), day: 1, day_ends_at: Moment.epoch() })
  allows(before, user_id, state => {
    state.games.put("g", Game { ..new_game(), day: 2 })
    state.studies.put(defense_key, with_samples(study, 1))
    for kind in kinds { force_paper(edit state, "ann", defense_key.2, kind) }
  })
}

test "a defense gets its data along with exactly one defense paper" {
  user_id = each("", "prof", "ann")
  expect allows_night(new_defense(), user_id, [:defense(1)])
  expect not allows_night(new_defense(), user_id, [])
  expect not allows_night(new_defense(), user_id, [:note])
  expect not allows_night(new_defense(), user_id, [:defense(2)])
  expect not allows_night(new_defense(), user_id, [:defense(1), :defense(1)])
}

test "nothing but a defense is published for its lab, or as a defense" {
  plain = Study { ..new_defense(), defends: none }
  expect allows_night(plain, "prof", []) and allows_night(plain, "ann", [:note])
  expect not allows_night(plain, "prof", [:note])
  expect not allows_night(new_defense(), "prof", [:defense(1), :note])
  for user_id in ["prof", "ann"] { expect not allows_night(plain, user_id, [:defense(1)]) }
  expect not allows(debate_with(plain), "prof", state => {
    state.studies.put(defense_key, Study { ..plain, fate: :published })
  })
}

test "a published defense can challenge the opposite claim, and is still pooled once" {
  var state = debate_with(new_defense())
  opposite = add_result(edit state, "bo", "rain", "moss", 20, shift: -50)
  force_paper(edit state, "bo", opposite, discovery([], []))
  state.end_day(saved_state.fake_tx("prof", Moment.epoch()), "g")
  pool = state.published.total(question)
  expect pool.samples == 4
  expect state.publish_challenge(state.seat("g", "ann"), defense_key.2, target: 5) == 7
  expect state.published.total(question) == pool

  // The challenge earns its 2 points, and the defense earns none.
  debated = state.literature("g")
  scores = Scoreboard(debated, public_rulings(debated.replications))
  own_claims = debated.claims.filter(it => it.paper.author == "ann")
  expect scores.reputation("ann") == own_claims.sum(it => scores.standing(it)) + 2
}

// ## Late challenges

type PlayDay = Int where 2 <= it <= 5
type ClaimNumber = Int where 1 <= it <= 3
type FairSize = Int where 20 <= it <= 45

data Attempt { target: ClaimNumber, day: PlayDay, group_size: FairSize }
type Attempts = List<Attempt> where it.size <= 5

// Each attempt is a new lab's failed challenge to a claim in `debate`. Bo has two unpublished
// studies of each claim's question, which find the effect.
fn final_report(attempts: [Attempt], shelved_size: FairSize, reveal_day: PlayDay) -> json.Doc {
  var state = debate()
  causes: List<Variable> = ["rain", "dew", "fog"]
  for cause in causes + causes {
    _ = add_result(edit state, "bo", cause, "moss", shelved_size)
  }

  for at, Attempt { target, day, group_size } in attempts.sorted_by(it => it.day) {
    rival = "rival{at}"
    state.games.put("g", Game { ..new_game(), day })
    state.labs.insert(("g", rival), Lab { name: "Lab {at}" })
    number = add_result(edit state, rival, causes[target - 1], "moss", group_size, shift: 0)
    force_paper(edit state, rival, number, :challenge(target))
  }

  state.games.put("g", Game { ..new_game(), day: reveal_day, is_revealed: true })
  state.open_drawer(("g", "bo"))
  json.parse(json.encode(report.report_for(state, "prof", "g") else panic("the report is ready")))
}

test "whenever a challenge fails, it costs less in the end just if it was late and is outweighed" (
  attempts: Attempts,
  shelved_size: FairSize,
  reveal_day: PlayDay,
) {
  made = attempts.filter(it => it.day <= reveal_day)
  final = final_report(made, shelved_size, reveal_day)
  var expected: List<Int> = [10, 14, 10]
  for at, outcome in final.at("claims").items() {
    has_held = outcome.at("last_replication_held").bool()
    expected[at] += if has_held { 10 } else { -10 }
    if at == 0 and not has_held { expected[1] -= 4 }

    challenges = made.filter(it => it.target == at + 1)
    note_size = if at == 0 { 20 } else { 0 }
    pooled_size = note_size + 2 * shelved_size + challenges.sum(it => it.group_size)
    for challenge in challenges {
      is_late = [reveal_day - 1, reveal_day].has(challenge.day)
      is_answered = is_late and has_held and challenge.group_size <= pooled_size / 2
      expected[at] -= if is_answered { 1 } else { 5 }
      if at == 0 {
        expected[1] -= if is_answered { 1 } else { 2 }
      }
    }
  }

  expect final.at("claims").items().map(it => it.at("final_standing").int()) == expected
}

// ## Secrets

type FewStudies = Int where 0 <= it <= 3

// Plays the same four papers, each from a study that its lab ran after this many that it shelved.
fn record_after(shelved_counts: [FewStudies; 4]) -> State {
  var state = first_day()
  for at, (author, cause, kind) in [
    ("ann", "rain", discovery([], [])),
    ("bo", "rain", paper.Kind.challenge(1)),
    ("bo", "dew", discovery([1], [1])),
    ("ann", "rain", paper.Kind.note),
  ] {
    for _ in 0..shelved_counts[at] {
      hidden = add_result(edit state, author, cause, "moss", 20, shift: 0)
      state.shelve(state.seat("g", author), hidden)
    }

    number = add_result(edit state, author, cause, "moss", 20)
    force_paper(edit state, author, number, kind)
  }

  state
}

fn public_record(state: State) -> List<Text> {
  [
    json.encode(journal.papers_for(state, "prof", "g", Cursor {})),
    json.encode(journal.evidence_for(state, "prof", "g")),
    json.encode(claims.claims_for(state, "prof", "g")),
    json.encode(claims.standings_for(state, "prof", "g")),
  ]
}

// The proofs in secrecy.stet take every paper as public, but one holds its study's private number.
test "the public record doesn't show how many studies came before a published one" (
  shelved_counts: [FewStudies; 4],
) {
  expect public_record(record_after(shelved_counts)) == public_record(record_after([0; 4]))
}
