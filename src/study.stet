// One experiment, which only its lab can see.
//
// It raises one variable by 100 points for a treated group, leaves a control group alone, and
// measures some other variables in both.
import error
import random { Rng }
import ./evidence { Direction, Sample }
import ./game { LabKey }
import ./world { Variable, World }

pub type GroupSize = Int where 10 <= it <= 500

pub type Outcomes = List<Variable>
  where 1 <= it.size <= 11 and it.all(outcome => it.count(other => other == outcome) == 1),
    "must be 1 to 11 different variables"

pub data Design { cause: Variable, outcomes: Outcomes, group_size: GroupSize }

const setup_cost = 20

// Each reading costs a credit.
pub fn Design.cost(self) -> Size { setup_cost + 2 * @group_size * @outcomes.size }

// Returns a sample for each outcome.
pub fn Design.run(self, truth: World, edit rng: Rng) -> Map<Text, Sample> {
  var samples = Map<Text, Sample>()
  for outcome in @outcomes {
    effect = truth.effect(@cause, outcome)
    samples[outcome] = Sample {
      treated: List.filled_by(@group_size, _ => world.measure(effect, edit rng)),
      control: List.filled_by(@group_size, _ => world.measure(0, edit rng)),
      shuffle_seed: rng.next(),
    }
  }

  samples
}

// A prediction is about one outcome, so a lab that measures many can't call them all planned.
pub data Prediction { outcome: Variable, expects: Direction, is_in_advance: Bool }

// A study is published once any of its outcomes is. Undecided ones are as private as shelved ones.
pub type Fate = undecided | shelved | published

pub data Study {
  lab: LabKey,
  design: Design,
  ordered_on_day: Size,
  // By outcome. Until the day ends, no data exists, and nor does a seed that it could be made from.
  samples: Map<Text, Sample>? = none,
  prediction: Prediction? = none,
  fate: Fate = :undecided,
  defends: Int? = none,  // the claim's number, if the study was ordered as its defense
}

pub fn Study.finished_samples(self) -> Map<Text, Sample> {
  @samples else fail error.conflict("the results come when the day ends", code: "still_running")
}

pub fn Study.sample(self, outcome: Str) -> Sample {
  @finished_samples().get(outcome) else fail not_measured()
}

// What the lab expected of this outcome, if it said so in advance.
pub fn Study.planned(self, outcome: Str) -> Direction? {
  prediction = try @prediction
  if prediction.is_in_advance and prediction.outcome == outcome { prediction.expects } else { none }
}

// A late prediction is kept, but doesn't count.
pub fn Study.predict(edit self, outcome: Variable, expects: Direction) {
  claim succeeds == (old @prediction is none and @design.outcomes.has(outcome))
  claim if succeeds {
    @prediction == Prediction { outcome, expects, is_in_advance: @samples is none }
  }

  if not @design.outcomes.has(outcome) { fail not_measured() }
  if @prediction is not none {
    fail error.conflict("a prediction can't be changed", code: "already_predicted")
  }

  @prediction = Prediction { outcome, expects, is_in_advance: @samples is none }
}

fn not_measured() -> error.Error {
  error.bad_request("the study doesn't measure that outcome", code: "not_measured")
}
