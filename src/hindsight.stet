// Sets what the field believed beside the truth, and beside what it kept in its file drawers.
import json { Json }
import ./evidence { Analysis, Direction, Evidence, direction_of }
import ./literature { Claim, Replication }
import ./pools { QuestionKey }
import ./state { State, Unsealed }

pub type Verdict = right | missed | false_positive | wrong_direction | no_data
pub Verdict is Json

table verdict(truth: Direction, belief: Direction?) -> Verdict {
  _          | none             => :no_data
  :no_effect | some(:no_effect) => :right
  :raises    | some(:raises)    => :right
  :lowers    | some(:lowers)    => :right
  :no_effect | _                => :false_positive
  _          | some(:no_effect) => :missed
  _          | _                => :wrong_direction
}

// A cause and an outcome.
pub type Question = (Text, Text)

// Each sample in the game is in just one of `published` and `shelved`.
pub data AllEvidence { published: Evidence, shelved: Evidence }

pub fn AllEvidence.combined(self) -> Evidence {
  var all = copy @published
  all.add(@shelved)
  all
}

// Returns the evidence on every question that could be asked, in alphabetical order.
pub fn evidence_by_question(state: State, unsealed: Unsealed) -> Map<Question, AllEvidence> {
  var found = Map<Question, AllEvidence>()
  for cause in unsealed.game.variables {
    for outcome in unsealed.game.variables {
      if cause == outcome { continue }
      key: QuestionKey = (unsealed.game_id, cause, outcome)
      found[(cause, outcome)] = AllEvidence {
        published: state.published.total(key),
        shelved: state.shelved.total(key),
      }
    }
  }

  found
}

// What the field believed is the finding of the published pool.
pub data Comparison {
  cause: Text,
  outcome: Text,
  true_effect: Int,
  published: Analysis?,
  shelved: Analysis?,
  combined: Analysis?,
  verdict: Verdict,
  verdict_with_shelved: Verdict,
}

pub Comparison is Json { writes_null = true }

pub fn compare(question: Question, true_effect: Int, found: AllEvidence) -> Comparison {
  (published, combined) = (found.published.analysis(), found.combined().analysis())
  Comparison {
    cause: question.0,
    outcome: question.1,
    true_effect,
    published,
    shelved: found.shelved.analysis(),
    combined,
    verdict: verdict(direction_of(true_effect), published?.finding),
    verdict_with_shelved: verdict(direction_of(true_effect), combined?.finding),
  }
}

// This is how the shelved studies come to bear on standing. Each claim faces one last replication,
// by every sample on its question but its own. Nobody chose those, so it counts as planned.
pub fn last_replication(made: Claim, own: Evidence, found: AllEvidence) -> Replication? {
  others = try found.combined().without(own).analysis()
  if not made.is_fairly_tested_by(others) { return none }
  made.replication(lab: "", result: others, is_planned: true)
}
