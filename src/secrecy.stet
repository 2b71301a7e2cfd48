// A proof that private work has no effect on public standing. Nothing calls this.
part of state

// Every standing and reputation is worked out from the Literature, which stays the same if
// all of the studies, the spending and the worlds are replaced.
pub fn standing_ignores_secrets(edit state: State, other: State, game_id: Str) -> ProofOnly<Bool>
    fails nothing {
  claim result

  before = state.literature(game_id)
  state.studies = copy other.studies
  state.spending = copy other.spending
  state.worlds = copy other.worlds
  after = state.literature(game_id)
  proof_only(identical(before, after))
}
