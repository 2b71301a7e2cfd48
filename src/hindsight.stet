// Sets what the field believed beside the truth, and beside what it kept in its file drawers.
import json { Json }
import ./evidence { Analysis, Direction, Evidence, direction_of }
import ./literature { Claim, Replication }
import ./state { State, Unsealed }

pub type Verdict = right | missed | false_positive | wrong_direction | no_data
pub Verdict is Json

table verdict(truth: Direction, belief: Direction?) -> Verdict {
  _          | none             => :no_data
  :no_effect | some(:no_effect) => :right
  :raises    | some(:raises)    => :right
  :lowers    | some(:lowers)    => :right
  :no_effect | _                => :false_positive
  _          | some(:no_effect) => :missed
  _          | _                => :wrong_direction
}

// A cause and an outcome.
pub type Question = (Text, Text)

// Each sample in the game is in just one of `published` and `shelved`.
pub data AllEvidence { published: Evidence, shelved: Evidence }

pub fn AllEvidence.combined(self) -> Evidence {
  var all = copy @published
  all.add(@shelved)
  all
}

// Returns the pools of every question that could be asked, in alphabetical order.
pub fn pools_by_question(state: State, unsealed: Unsealed) -> Map<Question, AllEvidence> {
  var pools = Map<Question, AllEvidence>()
  for cause in unsealed.game.variables {
    for outcome in unsealed.game.variables {
      if cause == outcome { continue }
      published = state.published.total((unsealed.game_id, cause, outcome))
      pools[(cause, outcome)] = AllEvidence { published, shelved: Evidence.empty() }
    }
  }

  for row in state.all_studies(unsealed) {
    study = row.value()
    for outcome, sample in state.shelved_samples(unsealed, row.key(), study) {
      pools[(study.design.cause, outcome)].shelved.add(sample.evidence())
    }
  }

  pools
}

// What the field believed is the finding of the published pool.
pub data Comparison {
  cause: Text,
  outcome: Text,
  true_effect: Int,
  published: Analysis?,
  shelved: Analysis?,
  combined: Analysis?,
  verdict: Verdict,
  verdict_with_shelved: Verdict,
}

pub Comparison is Json { writes_null = true }

pub fn compare(question: Question, true_effect: Int, pools: AllEvidence) -> Comparison {
  (published, combined) = (pools.published.analysis(), pools.combined().analysis())
  Comparison {
    cause: question.0,
    outcome: question.1,
    true_effect,
    published,
    shelved: pools.shelved.analysis(),
    combined,
    verdict: verdict(direction_of(true_effect), published?.finding),
    verdict_with_shelved: verdict(direction_of(true_effect), combined?.finding),
  }
}

// This is how the shelved studies come to bear on standing. Each claim faces one last replication,
// by every sample on its question but its own. Nobody chose those, so it counts as planned.
pub fn last_replication(made: Claim, own: Evidence, pools: AllEvidence) -> Replication? {
  others = try pools.combined().without(own).analysis()
  if not made.is_fairly_tested_by(others) { return none }
  made.replication(lab: "", result: others, is_planned: true)
}
