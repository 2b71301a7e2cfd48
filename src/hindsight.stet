// Sets what the field believed beside the truth, and beside what it kept in its file drawers.
import json { Json }
import ./evidence { Analysis, Direction, Evidence, describes, direction_of, is_sum }
import ./literature { Claim }
import ./pools { QuestionKey }
import ./scoring { LastReplication }
import ./state { State, Unsealed }

pub type Verdict = right | missed | false_positive | wrong_direction | no_data
pub Verdict is Json

table verdict(truth: Direction, belief: Direction?) -> Verdict {
  _          | none             => :no_data
  :no_effect | some(:no_effect) => :right
  :raises    | some(:raises)    => :right
  :lowers    | some(:lowers)    => :right
  :no_effect | _                => :false_positive
  _          | some(:no_effect) => :missed
  _          | _                => :wrong_direction
}

// A cause and an outcome.
pub type Question = (Text, Text)

// Each sample in the game is in just one of `published` and `shelved`.
pub data AllEvidence { published: Evidence, shelved: Evidence }

pub fn AllEvidence.combined(self) -> Evidence {
  claim is_sum(result, @published, @shelved)

  var all = copy @published
  all.add(@shelved)
  all
}

fn evidence_on(state: State, unsealed: Unsealed, cause: Str, outcome: Str) -> AllEvidence {
  claim result.published == state.published.total((unsealed.game_id, cause, outcome))
  claim result.shelved == state.shelved.total((unsealed.game_id, cause, outcome))

  key: QuestionKey = (unsealed.game_id, cause, outcome)
  AllEvidence { published: state.published.total(key), shelved: state.shelved.total(key) }
}

// Returns the evidence on every question that could be asked, in alphabetical order.
pub fn evidence_by_question(state: State, unsealed: Unsealed) -> Map<Question, AllEvidence> {
  claim every question, pools in result {
    pools == evidence_on(state, unsealed, question.0, question.1)
  }

  var found = Map<Question, AllEvidence>()
  for cause in unsealed.game.variables {
    for outcome in unsealed.game.variables {
      if cause == outcome { continue }
      found[(cause, outcome)] = evidence_on(state, unsealed, cause, outcome)
    }
  }

  found
}

// What the field believed is the finding of the published pool.
pub data Comparison {
  cause: Text,
  outcome: Text,
  true_effect: Int,
  published: Analysis?,
  shelved: Analysis?,
  combined: Analysis?,
  verdict: Verdict,
  verdict_with_shelved: Verdict,
}

pub Comparison is Json { writes_null = true }

pub fn compare(question: Question, true_effect: Int, found: AllEvidence) -> Comparison {
  claim if result.published is some(shown) { describes(shown, found.published) }
  claim if result.shelved is some(shown) { describes(shown, found.shelved) }
  claim if result.combined is some(shown) { describes(shown, found.combined()) }

  (published, combined) = (found.published.analysis(), found.combined().analysis())
  Comparison {
    cause: question.0,
    outcome: question.1,
    true_effect,
    published,
    shelved: found.shelved.analysis(),
    combined,
    verdict: verdict(direction_of(true_effect), published?.finding),
    verdict_with_shelved: verdict(direction_of(true_effect), combined?.finding),
  }
}

// Returns the pool of every sample on a claim's question, published or shelved, but its own.
fn other_samples(state: State, unsealed: Unsealed, made: Claim) -> Evidence {
  // With the claim's own sample put back, it's the two pools together.
  claim is_sum(
    evidence_on(state, unsealed, made.paper.cause, made.paper.outcome).combined(),
    result,
    state.sample_in(unsealed, made.paper).evidence(),
  )

  all = evidence_on(state, unsealed, made.paper.cause, made.paper.outcome).combined()
  all.without(state.sample_in(unsealed, made.paper).evidence())
}

// This is how the shelved studies come to bear on standing. Each claim faces one last replication,
// by every sample on its question but its own.
pub fn last_replication(state: State, unsealed: Unsealed, made: Claim) -> LastReplication? {
  claim (result is not none)
    == (other_samples(state, unsealed, made).analysis() is some(others)
      and others.group_size >= made.paper.result.group_size)
  claim if result is some(last) {
    last.target == made.number
      and other_samples(state, unsealed, made).analysis() is some(others)
      and last.group_size == others.group_size
      and last.has_held == (others.finding == made.paper.result.finding)
  }

  others = try other_samples(state, unsealed, made).analysis()
  if not made.is_fairly_tested_by(others) { return none }
  LastReplication {
    target: made.number,
    group_size: others.group_size,
    has_held: made.holds_in(others),
  }
}
