// The rules about a defense, and the paper that it's promised to.
part of state

inline fn keep_defense_rules(before: State, after: State, edit tx: Tx) {
  State { papers, studies, .. } = after

  fair_defenses = studies.all_changes(before.studies, ((game_id, _, _), was, now) => {
    if was is not none { return now?.defends == was?.defends }
    study = now else return true
    target = study.defends else return true
    before.papers.get((game_id, target)) is some(original)
      and may_defend(study, original)
      and studies.count_by(it => it.defense, (game_id, target)) == 1
  })

  kept_defenses =
    tx.keeps_rule("a defense is ordered as one, is fair, and is its claim's first", fair_defenses)
  proved require kept_defenses

  never_held_back = studies.all_changes(before.studies, (key, was, now) => {
    gets_data = was?.samples is none and now?.samples is not none
    now?.defends is none or not gets_data or after.has_defense_paper(key)
  })

  kept_promises = tx.keeps_rule("a defense is published as its data is drawn", never_held_back)
  proved require kept_promises

  only_promised = papers.all_changes(before.papers, ((game_id, number), _, now) => {
    paper = now else return true
    :defense(target) = paper.kind else return true
    key: StudyKey = (game_id, paper.author, paper.study)
    studies.get(key) is some(study)
      and study.defends == target
      and after.first_paper_on(key, study) == number
  })

  kept_only_promised =
    tx.keeps_rule("a defense paper is the first on a study that was ordered as one", only_promised)
  proved require kept_only_promised
}

fn may_defend(defense: Study, original: Paper) -> Bool {
  original.kind is :discovery(_)
    and defense.lab.1 == original.author
    and defense.design.cause == original.cause
    and defense.design.outcomes == [original.outcome]
    and defense.design.group_size >= original.result.group_size
    and defense.prediction is some(prediction)
    and prediction.is_in_advance
    and (prediction.outcome, prediction.expects) == (original.outcome, original.result.finding)
}

// The paper that first reported a defense's one sample.
fn State.first_paper_on(self, key: StudyKey, defense: Study) -> Int? {
  Design { cause, outcomes, .. } = defense.design
  (game_id, member_id, number) = key
  @published.entries.get((game_id, cause, outcomes[0], member_id, number))?.paper
}

fn State.has_defense_paper(self, key: StudyKey) -> Bool {
  @studies.get(key) is some(study)
    and @first_paper_on(key, study) is some(number)
    and @papers.get((key.0, number))?.kind is some(:defense(target))
    and study.defends == target
}
