// Reads a game's Literature from its stored papers.
part of state

pub fn State.literature(self, game_id: Str) -> Literature {
  // Each claim and replication says what its paper does.
  claim every made in result.claims { @has_claim(game_id, made) }
  claim every tried in result.replications { @has_replication(game_id, tried) }

  // No claim, challenge or defense is left out, or counted twice.
  claim every number: Int {
    result.uses_of(number) == one_if(@is_in_debate(game_id, number))
  }

  var found = Literature {}
  for row in @papers.all_with_key(it => it.debate, game_id) {
    invariant every made in found.claims { @has_claim(game_id, made) }
    invariant every tried in found.replications { @has_replication(game_id, tried) }
    invariant every number: Int {
      found.uses_of(number)
        == one_if(@is_in_debate(game_id, number) and not _rest.rows_left().has((game_id, number)))
    }

    found.add(row.key().1, row.value())
  }

  found
}

spec fn one_if(is_true: Bool) -> Int {
  if is_true { 1 } else { 0 }
}

spec fn State.is_in_debate(self, game_id: Str, number: Int) -> Bool {
  @papers.row((game_id, number)) is some(paper) and paper.kind is not :note
}

spec fn State.has_claim(self, game_id: Str, made: Claim) -> Bool {
  @papers.row((game_id, made.number)) is some(paper)
    and identical(paper, made.paper)
    and paper.kind is :discovery(footing)
    and identical(footing, made.footing)
}

spec fn State.has_replication(self, game_id: Str, tried: Replication) -> Bool {
  @papers.row((game_id, tried.paper)) is some(paper)
    and paper.kind is :challenge(target) | :defense(target)
    and @papers.row((game_id, target)) is some(original)
    and original.kind is :discovery(_)
    and tried.target == target
    and tried.lab == paper.author
    and tried.day == paper.day
    and tried.group_size == paper.result.group_size
    and tried.effect == paper.result.effect
    and tried.is_planned == paper.is_planned
    and tried.is_defense == (paper.kind is :defense(_))
    and tried.has_held == (paper.result.finding == original.result.finding)
}
