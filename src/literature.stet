// The field's claims, which of them lean on which, and the standing that each has.
part peer_review

import error
import ./evidence { Analysis, Direction, Points }
import ./game { Game }
import ./paper { Footing, Paper }

// A claim has the number of the paper that made it.
pub data Claim { number: Int, paper: Paper, footing: Footing }

pub fn Claim.direction(self) -> Direction { @paper.result.finding }

// ## Replications

// One lab's try at the claim numbered `target`. `paper` is the number of the challenge or defense,
// which the report's last replication doesn't have. That one's `day` is the reveal's.
pub data Replication {
  paper: Int?,
  lab: Text,
  target: Int,
  day: Size,
  group_size: Size,
  effect: Points,
  has_held: Bool,
  is_planned: Bool,
  is_defense: Bool,
  is_answered: Bool = false,  // set by `with_answers` and `at_reveal`
}

// A smaller study would fail too often by chance, which would make sabotage cheap.
pub fn Claim.is_fairly_tested_by(self, result: Analysis) -> Bool {
  result.group_size >= @paper.result.group_size
}

pub fn Claim.replication(
  self,
  paper: Int?,
  lab: Str,
  day: Size,
  result: Analysis,
  is_planned: Bool,
  is_defense: Bool = false,
) -> Replication {
  Replication {
    paper,
    lab,
    target: @number,
    day,
    group_size: result.group_size,
    effect: result.effect,
    has_held: result.finding == @direction(),
    is_planned,
    is_defense,
  }
}

// Returns whether this held, and `other` is a small, failed challenge to the same claim.
fn Replication.outweighs(self, other: Replication) -> Bool {
  @target == other.target
    and @has_held
    and not other.is_defense
    and not other.has_held
    and 2 * other.group_size <= @group_size
}

// Returns whether this is a defense that answers `other`, whichever of them came first.
fn Replication.answers(self, other: Replication) -> Bool { @is_defense and @outweighs(other) }

// Marks the failed challenges that a defense has answered.
pub fn with_answers(replications: [Replication]) -> List<Replication> {
  claim result == replications.map(tried => marked(tried, replications))

  defenses = replications.filter(it => it.is_defense)
  replications.map(tried => {
    Replication { ..tried, is_answered: defenses.any(defense => defense.answers(tried)) }
  })
}

spec fn marked(tried: Replication, all: [Replication]) -> Replication {
  Replication { ..tried, is_answered: all.any(it => it.answers(tried)) }
}

// Returns whether this last replication answers `other`, as having come too late for a defense.
fn Replication.answers_late(self, other: Replication) -> Bool {
  @outweighs(other) and other.day >= @day - 1
}

// Returns all that counts toward the final standings. `last` has the claims' last replications.
pub fn at_reveal(game: Game, published: [Replication], last: [Replication]) -> List<Replication> {
  claim result == published.map(tried => marked_late(game, tried, last)) + last

  answered = published.map(tried => {
    has_late_answer = game.answers_late_challenges and last.any(it => it.answers_late(tried))
    Replication { ..tried, is_answered: tried.is_answered or has_late_answer }
  })

  answered + last
}

// What README.md says of a late challenge. It calls none of the code above, so that it checks that.
spec fn marked_late(game: Game, tried: Replication, last: [Replication]) -> Replication {
  is_failed_challenge = not tried.has_held and not tried.is_defense
  has_answer = game.answers_late_challenges and is_failed_challenge and last.any(it => {
    it.target == tried.target
      and it.has_held
      and it.day - tried.day <= 1
      and tried.group_size <= it.group_size / 2
  })

  Replication { ..tried, is_answered: tried.is_answered or has_answer }
}

// ## Standing

const claim_points = 10
const points_per_foundation = 4
const replication_points = 5
const shaken_foundation_points = 2
const answered_points = 1  // in place of either of the last two

// A challenger earns the same whether or not the claim holds, so hiding a success doesn't pay. It's
// little, since a challenge has no risk, and a lab that did nothing else would otherwise win.
const challenger_points = 1

fn weight(is_planned: Bool) -> Int {
  if is_planned { 2 } else { 1 }
}

// Returns what one replication adds to this claim's standing, however many chains lead to it.
fn Claim.impact_of(self, replication: Replication) -> Int {
  points = if replication.has_held {
    if replication.target == @number { replication_points } else { 0 }
  } else if replication.target == @number {
    if replication.is_answered { -answered_points } else { -replication_points }
  } else if @footing.leans_on.has(replication.target) {
    if replication.is_answered { -answered_points } else { -shaken_foundation_points }
  } else {
    0
  }

  points * weight(replication.is_planned)
}

// There's no floor, so no claim is ever too weak to be weakened.
pub fn Claim.standing(self, replications: [Replication]) -> Int {
  claim_points * weight(@paper.is_planned)
    + points_per_foundation * @footing.builds_on.size
    + replications.sum(replication => @impact_of(replication))
}

// `after` has one more replication than `before`, at any position.
pub proof fn what_a_replication_does(
  made: Claim,
  before: [Replication],
  after: [Replication],
  at: Size,
) {
  require at < after.size and before == after[..at] + after[at + 1..]

  spec new = after[at]
  spec is_at_stake = new.target == made.number or made.footing.leans_on.has(new.target)

  // A failure weakens the claim, and every claim that leans on it.
  claim if is_at_stake and not new.has_held { made.standing(after) < made.standing(before) }

  // No claim is ever hurt by a success, or by the fate of one that it doesn't lean on.
  claim if new.has_held { made.standing(after) >= made.standing(before) }
  claim if not is_at_stake { made.standing(after) == made.standing(before) }
}

// The same holds when the answers are worked out afresh, though a defense then changes what the
// other replications cost.
pub proof fn what_it_does_with_answers(
  made: Claim,
  before: [Replication],
  after: [Replication],
  at: Size,
) {
  require at < after.size and before == after[..at] + after[at + 1..]

  spec new = after[at]
  spec is_at_stake = new.target == made.number or made.footing.leans_on.has(new.target)

  claim if is_at_stake and not new.has_held {
    made.standing(with_answers(after)) < made.standing(with_answers(before))
  }

  claim if new.has_held {
    made.standing(with_answers(after)) >= made.standing(with_answers(before))
  }

  claim if not is_at_stake {
    made.standing(with_answers(after)) == made.standing(with_answers(before))
  }

  // Only a success can answer the other replications, and that never makes one cost more.
  if is_at_stake and new.has_held {
    sum_le(
      before,
      it => made.impact_of(marked(it, before)),
      it => made.impact_of(marked(it, after)),
    )
  } else {
    sum_same(
      before,
      it => made.impact_of(marked(it, before)),
      it => made.impact_of(marked(it, after)),
    )
  }
}

// A published failure still does that in the final standings. Publishing a result doesn't change
// the last replications, which pool it either way.
pub proof fn a_failure_counts_at_reveal(
  game: Game,
  made: Claim,
  before: [Replication],
  after: [Replication],
  at: Size,
  last: [Replication],
) {
  require at < after.size and before == after[..at] + after[at + 1..]
  require not after[at].has_held
  require after[at].target == made.number or made.footing.leans_on.has(after[at].target)

  claim made.standing(at_reveal(game, with_answers(after), last))
    < made.standing(at_reveal(game, with_answers(before), last))

  sum_same(
    before,
    it => made.impact_of(marked_late(game, marked(it, before), last)),
    it => made.impact_of(marked_late(game, marked(it, after), last)),
  )
}

// So does a last replication that fails. Here `before` and `after` are lists of those.
pub proof fn a_last_failure_counts(
  game: Game,
  made: Claim,
  published: [Replication],
  before: [Replication],
  after: [Replication],
  at: Size,
) {
  require at < after.size and before == after[..at] + after[at + 1..]
  require not after[at].has_held
  require after[at].target == made.number or made.footing.leans_on.has(after[at].target)

  claim made.standing(at_reveal(game, published, after))
    < made.standing(at_reveal(game, published, before))
}

// ## A whole game's claims

pub data Literature { claims: List<Claim> = [], replications: List<Replication> = [] }

pub fn Literature.find(self, number: Int) -> Claim? {
  @claims.first_where(it => it.number == number)
}

// How many claims and replications come from the paper with this number.
pub spec fn Literature.uses_of(self, number: Int) -> Int {
  opaque
  @claims.count(it => it.number == number) + @replications.count(it => it.paper == number)
}

// A claim has to be added before its replications.
pub fn Literature.add(edit self, number: Int, paper: Paper) {
  claim every other: Int {
    @uses_of(other) - (old self).uses_of(other)
      == if other == number and paper.kind is not :note { 1 } else { 0 }
  }

  match paper.kind {
    :note => {}
    :discovery(footing) => @claims.push(Claim { number, paper, footing })
    :challenge(target) | :defense(target) => {
      original = @find(target) else panic("a replication comes after its claim")
      is_defense = paper.kind is :defense(_)
      tried = original.replication(
        number, paper.author, paper.day, paper.result, paper.is_planned, is_defense,
      )
      @replications.push(tried)
    }
  }
}

pub fn Literature.challenge_points(self, lab: Str) -> Int {
  @replications.sum(it => {
    if it.lab == lab and not it.is_defense { challenger_points * weight(it.is_planned) } else { 0 }
  })
}

pub fn Literature.claim_points(self, lab: Str) -> Int {
  @claims.sum(it => if it.paper.author == lab { it.standing(@replications) } else { 0 })
}

pub fn Literature.reputation(self, lab: Str) -> Int { @claim_points(lab) + @challenge_points(lab) }
