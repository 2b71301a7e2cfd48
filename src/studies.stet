// The routes for a lab's own studies. No path leads to another lab's.
import error
import json { Json }
import server/http { Created, Reply, Request, Response, SignedIn }
import server/verbs { Verbs }
import ./evidence { Analysis, Direction, Sample }
import ./own_evidence { Summary }
import ./paging { Cursor }
import ./state { database, State }
import ./study { Design, GroupSize, Outcomes, Study }
import ./world { Variable }

pub fn add_routes(edit router: http.Router<Text>) {
  router.read("GET /games/:game/budget", budget)
  router.write("POST /games/:game/studies", order)
  router.read("GET /games/:game/studies", list)
  router.read("GET /games/:game/studies/:number", show)
  router.read("GET /games/:game/studies/:number/data", show_data)
  router.write("POST /games/:game/studies/:number/prediction", predict)
  router.write("POST /games/:game/studies/:number/shelve", shelve)
  router.write("POST /games/:game/claims/:number/defense", order_defense)
  router.read("GET /games/:game/my-evidence", show_own_evidence)
}

pub data Budget is Json { granted: Int, spent: Int, balance: Int }

fn budget(caller: SignedIn<Text>, request: Request, game: Str) -> Budget {
  database.read(request, state => budget_for(state, caller.id, game))
}

pub fn budget_for(state: State, member_id: Str, game: Str) -> Budget {
  seat = state.seat(game, member_id)
  (granted, spent) = (seat.game.granted(), state.spent(seat))
  Budget { granted, spent, balance: granted - spent }
}

pub data PredictionReply is Json { outcome: Variable, expects: Direction, in_advance: Bool }

pub fn prediction_reply(study: Study) -> PredictionReply? {
  filed = try study.prediction
  PredictionReply {
    outcome: filed.outcome,
    expects: filed.expects,
    in_advance: filed.is_in_advance,
  }
}

pub fn analyses(samples: Map<Text, Sample>) -> Map<Text, Analysis> {
  Map.of_pairs(samples.map((outcome, sample) => (outcome, sample.analysis())))
}

pub data StudyReply {
  number: Int,
  cause: Variable,
  outcomes: Outcomes,
  group_size: Int,
  cost: Int,
  ordered_on_day: Int,
  status: Text,
  prediction: PredictionReply?,
  results: Map<Text, Analysis>?,  // by outcome
  defends: Int??,                 // left out, and never null, unless it's a defense
}

StudyReply is Json { writes_null = true }

fn study_reply(number: Int, study: Study) -> StudyReply {
  StudyReply {
    number,
    cause: study.design.cause,
    outcomes: study.design.outcomes,
    group_size: study.design.group_size,
    cost: study.design.cost(),
    ordered_on_day: study.ordered_on_day,
    status: if study.samples is none { "running" } else { study.fate.name },
    prediction: prediction_reply(study),
    results: study.samples.map(samples => analyses(samples)),
    defends: study.defends.map(target => some(target)),
  }
}

data NewPrediction is Json { outcome: Variable, expects: Direction }

data Order is Json {
  cause: Variable,
  outcomes: Outcomes,
  group_size: GroupSize,
  prediction: NewPrediction? = none,
}

fn Order.design(self, variables: [Variable]) -> Design {
  is_known = variables.has(@cause) and @outcomes.all(outcome => variables.has(outcome))
  error.check(is_known, "this world has no such variable", code: "unknown_variable")
  error.check(not @outcomes.has(@cause), "a cause can't be its own outcome", code: "own_outcome")
  Design { cause: @cause, outcomes: @outcomes, group_size: @group_size }
}

fn order(caller: SignedIn<Text>, request: Request, game: Str, wanted: Order) -> Response {
  database.write(request, caller, (state, tx) => {
    seat = state.seat_to_play(game, tx.user_id)
    number = state.order_study(seat, wanted.design(seat.game.variables))
    if wanted.prediction is some(new) { state.predict(seat, number, new.outcome, new.expects) }
    Created(study_reply(number, state.study(seat, number))).respond()
  })
}

data NewDefense is Json { group_size: GroupSize }

// `number` is the claim's.
fn order_defense(
  caller: SignedIn<Text>,
  request: Request,
  game: Str,
  number: Int,
  new: NewDefense,
) -> Response {
  database.write(request, caller, (state, tx) => {
    seat = state.seat_to_play(game, tx.user_id)
    ordered = state.order_defense(seat, number, new.group_size)
    Created(study_reply(ordered, state.study(seat, ordered))).respond()
  })
}

fn predict(
  caller: SignedIn<Text>,
  request: Request,
  game: Str,
  number: Int,
  new: NewPrediction,
) -> Response {
  database.write(request, caller, (state, tx) => {
    seat = state.seat_to_play(game, tx.user_id)
    state.predict(seat, number, new.outcome, new.expects)
    Created(study_reply(number, state.study(seat, number))).respond()
  })
}

fn shelve(caller: SignedIn<Text>, request: Request, game: Str, number: Int) -> Response {
  database.write(request, caller, (state, tx) => {
    seat = state.seat_to_play(game, tx.user_id)
    state.shelve(seat, number)
    http.json_of(200, study_reply(number, state.study(seat, number)))
  })
}

pub data StudyList { studies: List<StudyReply>, next: Text? }
StudyList is Json { writes_null = true }

fn list(caller: SignedIn<Text>, request: Request, game: Str, cursor: Cursor) -> StudyList {
  database.read(request, state => studies_for(state, caller.id, game, cursor))
}

pub fn studies_for(state: State, member_id: Str, game: Str, cursor: Cursor) -> StudyList {
  studies = state.studies_of(state.seat(game, member_id))
  page = studies.page<StudyReply>(cursor.from, 100, (key, study) => study_reply(key.2, study))
  StudyList { studies: page.items, next: page.next }
}

fn show(caller: SignedIn<Text>, request: Request, game: Str, number: Int) -> StudyReply {
  database.read(request, state => study_for(state, caller.id, game, number))
}

pub fn study_for(state: State, member_id: Str, game: Str, number: Int) -> StudyReply {
  study_reply(number, state.study(state.seat(game, member_id), number))
}

pub data Readings is Json { treated: List<i32>, control: List<i32> }

// The raw readings by outcome, for a lab that wants to analyze them itself.
fn show_data(
  caller: SignedIn<Text>,
  request: Request,
  game: Str,
  number: Int,
) -> Map<Text, Readings> {
  database.read(request, state => readings_for(state, caller.id, game, number))
}

pub fn readings_for(state: State, member_id: Str, game: Str, number: Int) -> Map<Text, Readings> {
  samples = state.study(state.seat(game, member_id), number).finished_samples()
  Map.of_pairs(samples.map((outcome, sample) => {
    (outcome, Readings { treated: sample.treated, control: sample.control })
  }))
}

pub data OwnEvidence is Json { evidence: List<Summary> }

fn show_own_evidence(caller: SignedIn<Text>, request: Request, game: Str) -> OwnEvidence {
  database.read(request, state => own_evidence_for(state, caller.id, game))
}

pub fn own_evidence_for(state: State, member_id: Str, game: Str) -> OwnEvidence {
  seat = state.seat(game, member_id)
  notebook = state.notebook(seat)
  OwnEvidence {
    evidence: own_evidence.summaries(seat.game.variables, seat.lab, notebook, state.published),
  }
}
