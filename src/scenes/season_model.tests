// A plain model of the game, for season.tests. It's written from README.md, and calls none of the
// server's code. It takes each study's readings and finding from the server, and a pool's finding
// too if that's so close that the shuffles could go either way.
import ./helpers { Readings }

pub data ModelStudy {
  lab: Int,
  number: Int,
  cause: Text,
  outcome: Text,
  size: Int,
  planned: Text,  // what was predicted in time, or ""
  finding: Text = "",
  readings: Readings = Readings {},
  is_published: Bool = false,
  defends: Int? = none,
}

pub data ModelClaim { number: Int, study: ModelStudy, builds_on: List<Int> }

pub data ModelChallenge { target: Int, study: ModelStudy, day: Int }

pub data ModelLastReplication { target: Int, size: Int, has_held: Bool }

pub data Model {
  day: Int = 1,
  studies: List<ModelStudy> = [],
  claims: List<ModelClaim> = [],
  challenges: List<ModelChallenge> = [],
  last_replications: List<ModelLastReplication> = [],  // empty until the reveal
}

pub fn ModelStudy.is_about(self, other: ModelStudy) -> Bool {
  @cause == other.cause and @outcome == other.outcome
}

// ## Standing

pub fn Model.leans_on(self, made: ModelClaim, target: Int) -> Bool {
  @claims.any(earlier => {
    made.builds_on.has(earlier.number) and (earlier.number == target or @leans_on(earlier, target))
  })
}

pub fn Model.defense_of(self, made: ModelClaim) -> ModelStudy? {
  @studies.first_where(it => it.defends == made.number)
}

pub fn Model.has_failed(self, made: ModelClaim) -> Bool {
  @challenges.any(it => it.target == made.number and it.study.finding != made.study.finding)
    or (@defense_of(made) is some(defense) and defense.finding != made.study.finding)
}

fn Model.last_replication_of(self, made: ModelClaim) -> ModelLastReplication? {
  @last_replications.first_where(it => it.target == made.number)
}

// Whether the claim's defense answers the challenge, or for a late one its last replication.
fn Model.is_answered(self, made: ModelClaim, challenge: ModelChallenge) -> Bool {
  by_defense = @defense_of(made) is some(defense)
    and defense.finding == made.study.finding
    and challenge.study.size <= defense.size / 2
  is_late = challenge.day == @day or challenge.day == @day - 1
  by_last = @last_replication_of(made) is some(last)
    and last.has_held
    and challenge.study.size <= last.size / 2
  by_defense or (is_late and by_last)
}

pub fn Model.standing(self, made: ModelClaim) -> Int {
  var points = 4 * made.builds_on.size
    + if made.study.planned == made.study.finding { 20 } else { 10 }
  for original in @claims {
    // A defense and a last replication are both planned, and are never answered.
    defense_held = @defense_of(original).map(it => it.finding == original.study.finding)
    for verdict in [defense_held, @last_replication_of(original)?.has_held] {
      has_held = verdict else continue
      if original.number == made.number {
        points += if has_held { 10 } else { -10 }
      }

      if @leans_on(made, original.number) and not has_held { points -= 4 }
    }

    for challenge in @challenges.filter(it => it.target == original.number) {
      has_held = challenge.study.finding == original.study.finding
      times = if challenge.study.planned == "" { 1 } else { 2 }
      is_answered = @is_answered(original, challenge)
      if original.number == made.number {
        points += times * if has_held { 5 } else if is_answered { -1 } else { -5 }
      }

      if @leans_on(made, original.number) and not has_held {
        points -= times * if is_answered { 1 } else { 2 }
      }
    }
  }

  points
}

pub fn Model.reputation(self, lab: Int) -> Int {
  challenges = @challenges.filter(it => it.study.lab == lab)
  @claims.filter(it => it.study.lab == lab).sum(it => @standing(it))
    + challenges.sum(it => if it.study.planned == "" { 1 } else { 2 })
}

// ## Findings

pub fn ModelStudy.gap(self) -> Int { @readings.treated.sum() - @readings.control.sum() }

// The variance of the gap, over every way to split the subjects.
fn ModelStudy.variance(self) -> F64 {
  all = @readings.treated + @readings.control
  F64(all.size * all.sum(it => it * it) - all.sum() * all.sum()) / F64(all.size - 1)
}

// What a shuffle test of these studies could find, going by the normal curve. The line is at 1.96
// standard deviations, and 999 shuffles won't move it to either of these limits.
pub fn possible_findings(pool: [ModelStudy]) -> List<Text> {
  z = F64(pool.sum(it => it.gap())) / pool.map(it => it.variance()).sum().sqrt()
  var findings = List<Text>()
  if z.abs() < 2.4 { findings.push("no_effect") }
  if z.abs() > 1.6 {
    findings.push(if z > 0.0 { "raises" } else { "lowers" })
  }

  findings
}

// Each link raises its outcome, except that snails lower kale and nothing touches owls.
pub fn ModelClaim.is_true(self) -> Bool {
  @study.outcome != "owls" and (@study.finding == "lowers") == (@study.outcome == "kale")
}
