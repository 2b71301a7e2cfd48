// A plain model of the game, for season.tests. It's written from README.md, and calls none of the
// server's code. It takes each study's readings and finding from the server, and a pool's finding
// too if that's so close that the shuffles could go either way.
import ./helpers { Readings }

pub data ModelStudy {
  lab: Int,
  number: Int,
  cause: Text,
  outcome: Text,
  size: Int,
  planned: Text,  // what was predicted in time, or ""
  finding: Text = "",
  readings: Readings = Readings {},
  is_published: Bool = false,
  defends: Int? = none,
}

pub const no_lab = -1

pub data ModelClaim { number: Int, study: ModelStudy, builds_on: List<Int> }

pub data ModelChallenge { target: Int, study: ModelStudy, day: Int }

pub data Model {
  day: Int = 1,
  studies: List<ModelStudy> = [],
  claims: List<ModelClaim> = [],
  challenges: List<ModelChallenge> = [],
}

pub fn ModelStudy.is_about(self, other: ModelStudy) -> Bool {
  @cause == other.cause and @outcome == other.outcome
}

// ## Standing

pub fn Model.leans_on(self, made: ModelClaim, target: Int) -> Bool {
  @claims.any(earlier => {
    made.builds_on.has(earlier.number) and (earlier.number == target or @leans_on(earlier, target))
  })
}

pub fn Model.defense_of(self, made: ModelClaim) -> ModelStudy? {
  @studies.first_where(it => it.defends == made.number)
}

pub fn Model.has_failed(self, made: ModelClaim) -> Bool {
  @challenges.any(it => it.target == made.number and it.study.finding != made.study.finding)
    or (@defense_of(made) is some(defense) and defense.finding != made.study.finding)
}

// The claim's defense, and for a late challenge its last replication, once there is one.
fn Model.possible_answers(self, made: ModelClaim, challenge: ModelChallenge) -> List<ModelStudy> {
  if challenge.study.lab == no_lab { return [] }
  defense = @studies.filter(it => it.defends == made.number)
  last = @challenges.filter(it => it.target == made.number and it.study.lab == no_lab)
  is_late = challenge.day == @day or challenge.day == @day - 1
  if is_late { defense + last.map(it => it.study) } else { defense }
}

pub fn Model.standing(self, made: ModelClaim) -> Int {
  var points = 4 * made.builds_on.size
    + if made.study.planned == made.study.finding { 20 } else { 10 }
  for original in @claims {
    defense = @defense_of(original)
    if defense is some(study) {
      has_held = study.finding == original.study.finding
      if original.number == made.number {
        points += if has_held { 10 } else { -10 }
      }

      if @leans_on(made, original.number) and not has_held { points -= 4 }
    }

    for challenge in @challenges.filter(it => it.target == original.number) {
      has_held = challenge.study.finding == original.study.finding
      times = if challenge.study.planned == "" { 1 } else { 2 }
      is_answered = @possible_answers(original, challenge).any(study => {
        study.finding == original.study.finding and challenge.study.size <= study.size / 2
      })

      if original.number == made.number {
        points += times * if has_held { 5 } else if is_answered { -1 } else { -5 }
      }

      if @leans_on(made, original.number) and not has_held {
        points -= times * if is_answered { 1 } else { 2 }
      }
    }
  }

  points
}

pub fn Model.reputation(self, lab: Int) -> Int {
  challenges = @challenges.filter(it => it.study.lab == lab)
  @claims.filter(it => it.study.lab == lab).sum(it => @standing(it))
    + challenges.sum(it => if it.study.planned == "" { 1 } else { 2 })
}

// ## Findings

pub fn ModelStudy.gap(self) -> Int { @readings.treated.sum() - @readings.control.sum() }

// The variance of the gap, over every way to split the subjects.
fn ModelStudy.variance(self) -> F64 {
  all = @readings.treated + @readings.control
  F64(all.size * all.sum(it => it * it) - all.sum() * all.sum()) / F64(all.size - 1)
}

// What a shuffle test of these studies could find, going by the normal curve. The line is at 1.96
// standard deviations, and 999 shuffles won't move it to either of these limits.
pub fn possible_findings(pool: [ModelStudy]) -> List<Text> {
  z = F64(pool.sum(it => it.gap())) / pool.map(it => it.variance()).sum().sqrt()
  var findings = List<Text>()
  if z.abs() < 2.4 { findings.push("no_effect") }
  if z.abs() > 1.6 {
    findings.push(if z > 0.0 { "raises" } else { "lowers" })
  }

  findings
}

// Each link raises its outcome, except that snails lower kale and nothing touches owls.
pub fn ModelClaim.is_true(self) -> Bool {
  @study.outcome != "owls" and (@study.finding == "lowers") == (@study.outcome == "kale")
}
