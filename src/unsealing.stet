// What comes out at the reveal. Everything here takes an Unsealed.
part of state

pub fn State.truth(self, unsealed: Unsealed) -> World {
  @worlds.get(unsealed.game_id) else panic("a game is saved with its world")
}

pub fn State.all_studies(self, unsealed: Unsealed) -> store.Iter<StudyKey, Study, store.InMemory> {
  from self
  claim not result.has_started

  @studies.all().under(unsealed.game_id)
}

pub fn State.sample_in(self, unsealed: Unsealed, paper: Paper) -> Sample {
  study = @studies.get((unsealed.game_id, paper.author, paper.study))
  study?.samples?.get(paper.outcome) else panic("a paper reports a sample that exists")
}

// Returns a study's samples that no paper reports, by outcome. That includes the outcomes which a
// published study left out.
pub fn State.shelved_samples(
  self,
  unsealed: Unsealed,
  key: StudyKey,
  study: Study,
) -> Map<Text, Sample> {
  var samples = study.samples else return Map()
  samples.retain((outcome, _) => {
    not @published.entries.has((unsealed.game_id, study.design.cause, outcome, key.1, key.2))
  })

  samples
}
