// What claims and challenges are worth. Each replication first gets a Ruling, which may be kinder
// at the reveal than in public, and a claim's standing is then added up from those.
part scoring_proofs

import ./game { Game }
import ./literature { Claim, Literature, Replication }

// At the reveal, the pool of all the other samples on a claim's question. It has no paper or lab.
pub data LastReplication { target: Int, group_size: Size, has_held: Bool }

// ## Rulings

// An answered challenge has failed too, but costs less.
type Status = held | failed | answered

// How one replication of the claim numbered `target` counts. Its fields are private, so no standing
// can be added up from replications whose answers haven't been worked out.
pub type Ruling { target: Int, status: Status, is_planned: Bool }

// Returns a ruling on each of a game's replications, for the public standings.
pub fn public_rulings(published: [Replication]) -> List<Ruling> {
  claim result == published.map(tried => public_ruling(tried, published))

  defenses = published.filter(it => it.is_defense)
  published.map(tried => ruling_on(tried, is_answered_by_defense(tried, defenses)))
}

// The same for the final standings, which count the last replications too. `game` is as it was
// revealed, so its day is the reveal's.
pub fn final_rulings(
  game: Game,
  published: [Replication],
  last: [LastReplication],
) -> List<Ruling> {
  claim result
    == published.map(tried => final_ruling(game, tried, published, last))
      + last.map(it => last_ruling(it))

  defenses = published.filter(it => it.is_defense)
  on_published = published.map(tried => {
    is_late = game.answers_late_challenges and tried.day >= game.day - 1
    is_answered = is_answered_by_defense(tried, defenses)
      or (is_late and last.any(it => it.has_held and can_answer(it.target, it.group_size, tried)))
    ruling_on(tried, is_answered)
  })

  // Nobody chose a last replication's samples, so it counts as planned.
  on_published + last.map(it => {
    Ruling {
      target: it.target,
      status: if it.has_held { :held } else { :failed },
      is_planned: true,
    }
  })
}

// Returns whether one of `others` is a defense that answers `tried`, whichever of them came first.
pub fn is_answered_by_defense(tried: Replication, others: [Replication]) -> Bool {
  claim result == has_answering_defense(tried, others)

  not tried.has_held
    and others.any(
      it => it.is_defense and it.has_held and can_answer(it.target, it.group_size, tried)
    )
}

// Returns whether `tried` is a challenge to claim `target`, with at most half this group size.
fn can_answer(target: Int, group_size: Size, tried: Replication) -> Bool {
  tried.target == target and not tried.is_defense and 2 * tried.group_size <= group_size
}

fn ruling_on(tried: Replication, is_answered: Bool) -> Ruling {
  status: Status = if tried.has_held { :held } else if is_answered { :answered } else { :failed }
  Ruling { target: tried.target, status, is_planned: tried.is_planned }
}

// ## Points

const claim_points = 10
const points_per_foundation = 4
const replication_points = 5
const shaken_foundation_points = 2
const answered_points = 1  // in place of either of the last two

// A challenger earns the same whether or not the claim holds, so hiding a success doesn't pay. It's
// little, since a challenge has no risk, and a lab that did nothing else would otherwise win.
const challenger_points = 1

fn weight(is_planned: Bool) -> Int {
  if is_planned { 2 } else { 1 }
}

// Returns what one replication adds to a claim's standing, however many chains lead to it.
fn impact_on(made: Claim, ruling: Ruling) -> Int {
  points = if ruling.target == made.number {
    match ruling.status {
      :held => replication_points
      :failed => -replication_points
      :answered => -answered_points
    }
  } else if ruling.status != :held and made.footing.leans_on.has(ruling.target) {
    if ruling.status == :answered { -answered_points } else { -shaken_foundation_points }
  } else {
    0
  }

  points * weight(ruling.is_planned)
}

// There's no floor, so no claim is ever too weak to be weakened.
pub fn standing(made: Claim, rulings: [Ruling]) -> Int {
  claim_points * weight(made.paper.is_planned)
    + points_per_foundation * made.footing.builds_on.size
    + rulings.sum(ruling => impact_on(made, ruling))
}

// ## A whole game's scores

// Each claim's standing by its number, and each lab's reputation by its member's id.
pub type Scoreboard { standings: Map<Int, Int>, reputations: Map<Text, Int> }

pub fn Scoreboard.new(literature: Literature, rulings: [Ruling]) -> Scoreboard {
  var standings = Map<Int, Int>(), reputations = Map<Text, Int>()
  for made in literature.claims {
    points = standing(made, rulings)
    standings[made.number] = points
    reputations.get_or_insert(made.paper.author, 0) += points
  }

  for tried in literature.replications {
    if tried.is_defense { continue }
    reputations.get_or_insert(tried.lab, 0) += challenger_points * weight(tried.is_planned)
  }

  Scoreboard { standings, reputations }
}

pub fn Scoreboard.standing(self, made: Claim) -> Int { @standings[made.number] }

// A lab that has made no claim or challenge has none.
pub fn Scoreboard.reputation(self, member_id: Str) -> Int { @reputations.get(member_id) else 0 }
