// The routes for the final report.
import error
import json { Json }
import tasks
import server/http { Request, SignedIn }
import server/jobs
import server/saved_state { Tx }
import server/verbs { Verbs }
import ./evidence { Analysis, Direction, Points, direction_of }
import ./game { LabKey }
import ./hindsight { Comparison, Verdict }
import ./journal { lab_name }
import ./literature { Claim, Literature }
import ./paging { Cursor }
import ./scoring { LastReplication, Scoreboard, final_rulings, public_rulings }
import ./state { database, State, Unsealed }
import ./studies { PredictionReply, analyses, prediction_reply }
import ./world { Link, World }

pub fn add_routes(edit router: http.Router<Text>) {
  router.with(
    http.Options { time_limit: 30s },
    group => group.read("GET /games/:game/report", show),
  )
  router.read("GET /games/:game/report/shelved", list_shelved)
  router.background(() => {
    jobs.when_due(database, state => state.drawers_to_open.times(it => it.due), open_drawer)
  })
}

fn open_drawer(edit state: State, edit _tx: Tx, lab: LabKey) { state.open_drawer(lab) }

// Each Map says how many of the questions got each verdict.
data Summary is Json {
  published_samples: Int,
  shelved_samples: Int,
  verdicts: Map<Text, Int>,
  verdicts_with_shelved: Map<Text, Int>,
}

// `last_replication_held` is null if there was too little other data for one, and the two fields
// about a defense are null unless one was published.
data ClaimOutcome {
  number: Int,
  lab: Text,
  cause: Text,
  outcome: Text,
  direction: Direction,
  planned: Bool,
  claimed_effect: Points,
  true_effect: Int,
  is_true: Bool,
  defense_held: Bool?,
  defense_effect: Points?,
  last_replication_held: Bool?,
  standing: Int,
  final_standing: Int,
}

ClaimOutcome is Json { writes_null = true }

data LabOutcome is Json {
  lab: Text,
  true_claims: Int,
  false_claims: Int,
  published_samples: Int,
  shelved_samples: Int,
  reputation: Int,
  final_reputation: Int,
}

pub data Report is Json {
  summary: Summary,
  links: List<Link>,
  questions: List<Comparison>,
  claims: List<ClaimOutcome>,
  labs: List<LabOutcome>,
}

fn tally(verdicts: [Verdict]) -> Map<Text, Int> {
  Map.of(Verdict.all, verdict => (verdict.name, verdicts.count(it => it == verdict)))
}

fn write_report(state: State, unsealed: Unsealed) -> Report {
  truth = state.truth(unsealed)
  pools = hindsight.evidence_by_question(state, unsealed)

  // A question is left out if there was nothing to find, and nobody looked.
  questions = pools
    .map((question, it) => hindsight.compare(question, truth.effect(question.0, question.1), it))
    .filter(it => it.true_effect != 0 or it.combined is not none)
  summary = Summary {
    published_samples: pools.values().sum(it => it.published.samples),
    shelved_samples: pools.values().sum(it => it.shelved.samples),
    verdicts: tally(questions.map(it => it.verdict)),
    verdicts_with_shelved: tally(questions.map(it => it.verdict_with_shelved)),
  }

  scores = score_game(state, unsealed)
  Report {
    summary,
    links: truth.links,
    questions,
    claims: judge_claims(state, unsealed, scores),
    labs: judge_labs(state, unsealed, scores),
  }
}

// A game's claims, scored as the class last saw them, and again with their last replications.
data Scores {
  literature: Literature,
  last_replications: List<LastReplication>,
  public: Scoreboard,
  final: Scoreboard,
}

fn score_game(state: State, unsealed: Unsealed) -> Scores {
  literature = state.literature(unsealed.game_id)
  last_replications =
    literature.claims.filter_map(made => hindsight.last_replication(state, unsealed, made))
  public = Scoreboard(literature, public_rulings(literature.replications))
  final =
    Scoreboard(literature, final_rulings(unsealed.game, literature.replications, last_replications))
  Scores { literature, last_replications, public, final }
}

fn is_true(made: Claim, truth: World) -> Bool {
  made.direction() == direction_of(truth.effect(made.paper.cause, made.paper.outcome))
}

fn judge_claims(state: State, unsealed: Unsealed, scores: Scores) -> List<ClaimOutcome> {
  truth = state.truth(unsealed)
  Scores { literature, last_replications, .. } = scores
  literature.claims.map(made => {
    defense = literature.replications.first_where(it => it.is_defense and it.target == made.number)
    last = last_replications.first_where(it => it.target == made.number)
    ClaimOutcome {
      number: made.number,
      lab: lab_name(state, unsealed.game_id, made.paper.author),
      cause: made.paper.cause,
      outcome: made.paper.outcome,
      direction: made.direction(),
      planned: made.paper.is_planned,
      claimed_effect: made.paper.result.effect,
      true_effect: truth.effect(made.paper.cause, made.paper.outcome),
      is_true: is_true(made, truth),
      defense_held: defense?.has_held,
      defense_effect: defense?.effect,
      last_replication_held: last?.has_held,
      standing: scores.public.standing(made),
      final_standing: scores.final.standing(made),
    }
  })
}

// The winner comes first.
fn judge_labs(state: State, unsealed: Unsealed, scores: Scores) -> List<LabOutcome> {
  truth = state.truth(unsealed)
  labs = state.labs.all().under(unsealed.game_id).to_list().map((((_, member_id), lab)) => {
    own = scores.literature.claims.filter(it => it.paper.author == member_id)
    true_claims = own.count(made => is_true(made, truth))
    var sample_count = 0, shelved_samples = 0
    for row in state.all_studies(unsealed).under((unsealed.game_id, member_id)) {
      study = row.value()
      if study.samples is some(samples) { sample_count += samples.size }
      shelved_samples += state.shelved_samples(unsealed, row.key(), study).size
    }

    LabOutcome {
      lab: lab.name,
      true_claims,
      false_claims: own.size - true_claims,
      published_samples: sample_count - shelved_samples,
      shelved_samples,
      reputation: scores.public.reputation(member_id),
      final_reputation: scores.final.reputation(member_id),
    }
  })

  labs.sorted_by(it => (-it.final_reputation, it.lab[..]))
}

fn is_ready(state: State, unsealed: Unsealed) -> Bool {
  state.drawers_to_open.count_under(unsealed.game_id) == 0
}

pub fn report_for(state: State, member_id: Str, game: Str) -> Report? {
  unsealed = state.unseal(game, member_id)
  if is_ready(state, unsealed) { write_report(state, unsealed) } else { none }
}

// Just after the reveal, this waits for the last drawer to be opened.
fn show(caller: SignedIn<Text>, request: Request, game: Str) -> Report {
  for _ in 0..200 {
    report = database.read(request, state => report_for(state, caller.id, game))
    if report is some(ready) { return ready }
    if tasks.sleep(100ms) is not :woke { break }
  }

  fail error.with_retry_after(
    error.unavailable("the report isn't ready yet", code: "not_ready"),
    5s,
  )
}

data ShelvedStudy is Json {
  lab: Text,
  number: Int,
  cause: Text,
  prediction: PredictionReply?,
  results: Map<Text, Analysis>,  // just the outcomes that weren't published
}

pub data ShelvedList { shelved: List<ShelvedStudy>, next: Text? }
ShelvedList is Json { writes_null = true }

fn list_shelved(
  caller: SignedIn<Text>,
  request: Request,
  game: Str,
  cursor: Cursor,
) -> ShelvedList {
  database.read(request, state => shelved_for(state, caller.id, game, cursor))
}

pub fn shelved_for(state: State, member_id: Str, game: Str, cursor: Cursor) -> ShelvedList {
  unsealed = state.unseal(game, member_id)
  page = state.all_studies(unsealed).page<ShelvedStudy>(cursor.from, 10, (key, study) => {
    samples = state.shelved_samples(unsealed, key, study)
    if samples.is_empty() { return none }
    (_, author, number) = key
    ShelvedStudy {
      lab: lab_name(state, game, author),
      number,
      cause: study.design.cause,
      prediction: prediction_reply(study),
      results: analyses(samples),
    }
  })

  ShelvedList { shelved: page.items, next: page.next }
}
