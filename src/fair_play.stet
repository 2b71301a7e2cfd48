// What `State.rules` asks of a claim, a challenge or a defense. The routes decide that elsewhere,
// and this calls none of their code, so that one slip can't change both.
part of state

fn State.footing_of(self, game_id: Str, number: Int) -> Footing? {
  :discovery(footing) = (try @papers.get((game_id, number))).kind else return none
  footing
}

// Returns whether each foundation is a stored claim, and `leans_on` has just those and all that
// they lean on.
fn State.gives_footing(self, game_id: Str, footing: Footing) -> Bool {
  has_every_one = footing.builds_on.all(number => {
    @footing_of(game_id, number) is some(lower)
      and footing.leans_on.has(number)
      and footing.leans_on.has_all(lower.leans_on)
  })

  has_no_other = footing.leans_on.all(leaned_on => {
    footing.builds_on.any(number => {
      number == leaned_on
        or (@footing_of(game_id, number) is some(lower) and lower.leans_on.has(leaned_on))
    })
  })

  has_every_one and has_no_other
}

fn may_challenge(challenge: Paper, original: Paper) -> Bool {
  original.kind is :discovery(_)
    and challenge.author != original.author
    and (challenge.cause, challenge.outcome) == (original.cause, original.outcome)
    and challenge.result.group_size >= original.result.group_size
}

fn may_defend(defense: Study, original: Paper) -> Bool {
  original.kind is :discovery(_)
    and defense.lab.1 == original.author
    and defense.design.cause == original.cause
    and defense.design.outcomes == [original.outcome]
    and defense.design.group_size >= original.result.group_size
    and defense.prediction is some(prediction)
    and prediction.is_in_advance
    and (prediction.outcome, prediction.expects) == (original.outcome, original.result.finding)
}

// The paper that first reported a defense's one sample.
fn State.first_paper_on(self, key: StudyKey, defense: Study) -> Int? {
  Design { cause, outcomes, .. } = defense.design
  @published.entries.get((key.0, cause, outcomes[0], key.1, key.2))?.paper
}

fn State.has_defense_paper(self, key: StudyKey) -> Bool {
  @studies.get(key) is some(study)
    and @first_paper_on(key, study) is some(number)
    and @papers.get((key.0, number))?.kind is some(:defense(target))
    and study.defends == target
}
