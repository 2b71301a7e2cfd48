// What comes out at the reveal. Whatever returns a secret takes an Unsealed.
part of state

pub fn State.truth(self, unsealed: Unsealed) -> World {
  @worlds.get(unsealed.game_id) else panic("a game is saved with its world")
}

pub fn State.all_studies(self, unsealed: Unsealed) -> store.Iter<StudyKey, Study, store.InMemory> {
  from self
  claim not result.has_started

  @studies.all().under(unsealed.game_id)
}

pub fn State.sample_in(self, unsealed: Unsealed, paper: Paper) -> Sample {
  claim @studies.row((unsealed.game_id, paper.author, paper.study)) is some(stored)
    and stored.samples?.get(paper.outcome) == result

  study = @studies.get((unsealed.game_id, paper.author, paper.study))
  study?.samples?.get(paper.outcome) else panic("a paper reports a sample that exists")
}

// Returns whether no paper reports a finished study's sample of this outcome. The report then
// counts it as shelved, even if the study's other outcomes were published.
fn State.is_unpublished(self, key: StudyKey, study: Study, outcome: Str) -> Bool {
  not @published.has(sample_key(key, study.design.cause, outcome))
}

// Returns a study's unpublished samples, by outcome.
pub fn State.shelved_samples(
  self,
  _unsealed: Unsealed,
  key: StudyKey,
  study: Study,
) -> Map<Text, Sample> {
  var samples = study.samples else return Map()
  samples.retain((outcome, _) => @is_unpublished(key, study, outcome))
  samples
}

// Pools one lab's shelved samples. A large class's take seconds to shuffle, which is too long for
// one change, or to repeat for each reader of the report.
pub fn State.open_drawer(edit self, lab: LabKey) {
  if not @is_over(lab.0) { panic("a drawer is only due after the reveal") }
  for key in @studies.all().under(lab).keys() {
    study = @studies.get(key) else panic("it has just been listed")
    if study.samples is none { continue }

    // The rules' proofs can follow this loop, but not one over a list that's been filtered first.
    for outcome in study.design.outcomes {
      if not @is_unpublished(key, study, outcome) { continue }
      shelved_key = sample_key(key, study.design.cause, outcome)
      @shelved.add_once(shelved_key, study.sample(outcome), paper: none)
    }
  }

  @drawers_to_open.remove(lab)
}
