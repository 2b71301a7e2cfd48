// What the rulings have to be, and proofs of what one more replication does to a standing.
part of scoring

// ## The rulings, as README.md gives them
//
// These call none of the code in scoring.stet, so that they check it.

spec fn has_answering_defense(tried: Replication, all: [Replication]) -> Bool {
  not tried.has_held and not tried.is_defense and all.any(it => {
    it.is_defense
      and it.has_held
      and it.target == tried.target
      and it.group_size >= 2 * tried.group_size
  })
}

spec fn has_late_answer(game: Game, tried: Replication, last: [LastReplication]) -> Bool {
  is_late_challenge = not tried.is_defense and game.day - tried.day <= 1
  game.answers_late_challenges and is_late_challenge and not tried.has_held and last.any(it => {
    it.target == tried.target and it.has_held and tried.group_size <= it.group_size / 2
  })
}

spec fn public_ruling(tried: Replication, all: [Replication]) -> Ruling {
  unanswered: Status = if tried.has_held { :held } else { :failed }
  status: Status = if has_answering_defense(tried, all) { :answered } else { unanswered }
  Ruling { target: tried.target, status, is_planned: tried.is_planned }
}

spec fn final_ruling(
  game: Game,
  tried: Replication,
  all: [Replication],
  last: [LastReplication],
) -> Ruling {
  in_public = public_ruling(tried, all)
  if has_late_answer(game, tried, last) {
    Ruling { ..in_public, status: :answered }
  } else {
    in_public
  }
}

spec fn last_ruling(last: LastReplication) -> Ruling {
  Ruling {
    target: last.target,
    status: if last.has_held { :held } else { :failed },
    is_planned: true,
  }
}

// ## What one more replication does
//
// In each proof, `after` has one more replication than `before`, at any position. The answers are
// worked out afresh, so the new one may change what the others cost.

// Whether a replication of claim `target` bears on this claim.
spec fn is_at_stake(made: Claim, target: Int) -> Bool {
  target == made.number or made.footing.leans_on.has(target)
}

// Whether a claim's standing may go from `was` to `now`, for one more replication of claim
// `target`.
spec fn moves_fairly(made: Claim, target: Int, has_held: Bool, was: Int, now: Int) -> Bool {
  if not is_at_stake(made, target) {
    now == was  // A claim that it doesn't lean on has no effect on it.
  } else if has_held {
    now >= was  // A success never hurts.
  } else {
    now < was  // A failure weakens the claim, and every claim that leans on it.
  }
}

pub proof fn a_paper_moves_public_standing_fairly(
  made: Claim,
  before: [Replication],
  after: [Replication],
  at: Size,
) {
  require at < after.size and before == after[..at] + after[at + 1..]

  spec new = after[at]
  spec was = standing(made, public_rulings(before))
  spec now = standing(made, public_rulings(after))
  claim moves_fairly(made, new.target, new.has_held, was, now)

  // Only a success can answer the other replications, and that never makes one cost more.
  if is_at_stake(made, new.target) and new.has_held {
    sum_le(
      before,
      it => impact_on(made, public_ruling(it, before)),
      it => impact_on(made, public_ruling(it, after)),
    )
  } else {
    sum_same(
      before,
      it => impact_on(made, public_ruling(it, before)),
      it => impact_on(made, public_ruling(it, after)),
    )
  }
}

// Publishing a result doesn't change the last replications, which pool it either way.
pub proof fn a_paper_moves_final_standing_fairly(
  game: Game,
  made: Claim,
  before: [Replication],
  after: [Replication],
  at: Size,
  last: [LastReplication],
) {
  require at < after.size and before == after[..at] + after[at + 1..]

  spec new = after[at]
  spec was = standing(made, final_rulings(game, before, last))
  spec now = standing(made, final_rulings(game, after, last))
  claim moves_fairly(made, new.target, new.has_held, was, now)

  final_standing_adds_up(game, made, before, last)
  final_standing_adds_up(game, made, after, last)
  if is_at_stake(made, new.target) and new.has_held {
    sum_le(
      before,
      it => impact_on(made, final_ruling(game, it, before, last)),
      it => impact_on(made, final_ruling(game, it, after, last)),
    )
  } else {
    sum_same(
      before,
      it => impact_on(made, final_ruling(game, it, before, last)),
      it => impact_on(made, final_ruling(game, it, after, last)),
    )
  }
}

pub proof fn a_last_replication_moves_final_standing_fairly(
  game: Game,
  made: Claim,
  published: [Replication],
  before: [LastReplication],
  after: [LastReplication],
  at: Size,
) {
  require at < after.size and before == after[..at] + after[at + 1..]

  spec new = after[at]
  spec was = standing(made, final_rulings(game, published, before))
  spec now = standing(made, final_rulings(game, published, after))
  claim moves_fairly(made, new.target, new.has_held, was, now)

  if is_at_stake(made, new.target) and new.has_held {
    sum_le(
      published,
      it => impact_on(made, final_ruling(game, it, published, before)),
      it => impact_on(made, final_ruling(game, it, published, after)),
    )
  } else {
    sum_same(
      published,
      it => impact_on(made, final_ruling(game, it, published, before)),
      it => impact_on(made, final_ruling(game, it, published, after)),
    )
  }
}

// A step for the proofs above, which sets the published replications' share apart.
proof fn final_standing_adds_up(
  game: Game,
  made: Claim,
  published: [Replication],
  last: [LastReplication],
) {
  claim standing(made, final_rulings(game, published, last))
    == standing(made, last.map(it => last_ruling(it)))
      + published.sum(it => impact_on(made, final_ruling(game, it, published, last)))
}
