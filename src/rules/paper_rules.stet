// The rules about every paper, and about claims and challenges.
part of state

inline fn keep_paper_rules(before: State, after: State, edit tx: Tx) {
  State { papers, studies, .. } = after

  true_papers = papers.all_changes(before.papers, ((game_id, _), was, now) => {
    was is none
      and now is some(paper)
      and (paper.author == tx.user_id or paper.kind is :defense(_))
      and studies.get((game_id, paper.author, paper.study)) is some(study)
      and reports(paper, study)
  })

  kept_papers = tx.keeps_rule("a paper is final, and is true to its study", true_papers)
  proved require kept_papers

  sound_claims = papers.all_changes(before.papers, ((game_id, _), _, now) => match now?.kind {
    some(:discovery(footing)) =>
      now?.result.finding != :no_effect and before.gives_footing(game_id, footing)
    _ => true
  })

  kept_claims = tx.keeps_rule("a claim is significant, and leans on its foundations", sound_claims)
  proved require kept_claims

  fair_challenges = papers.all_changes(before.papers, ((game_id, _), _, now) => {
    paper = now else return true
    :challenge(target) = paper.kind else return true
    before.papers.get((game_id, target)) is some(original)
      and may_challenge(paper, original)
      and papers.count_by(it => it.challenger, (game_id, target, paper.author)) == 1
  })

  kept_challenges = tx.keeps_rule("a challenge is fair, and is its lab's first", fair_challenges)
  proved require kept_challenges
}

fn reports(paper: Paper, study: Study) -> Bool {
  was_predicted = study.prediction is some(prediction)
    and prediction.is_in_advance
    and prediction.outcome == paper.outcome
    and (paper.kind is not :discovery(_) or prediction.expects == paper.result.finding)
  study.fate == :published
    and study.design.cause == paper.cause
    and paper.is_planned == was_predicted
    and study.samples?.get(paper.outcome) is some(sample)
    and paper.result == sample.analysis()
}

fn State.footing_of(self, game_id: Str, number: Int) -> Footing? {
  :discovery(footing) = (try @papers.get((game_id, number))).kind else return none
  footing
}

// Returns whether each foundation is a stored claim, and `leans_on` has just those and all that
// they lean on.
fn State.gives_footing(self, game_id: Str, footing: Footing) -> Bool {
  has_every_one = footing.builds_on.all(number => {
    @footing_of(game_id, number) is some(lower)
      and footing.leans_on.has(number)
      and footing.leans_on.has_all(lower.leans_on)
  })

  has_no_other = footing.leans_on.all(leaned_on => {
    footing.builds_on.any(number => {
      number == leaned_on
        or (@footing_of(game_id, number) is some(lower) and lower.leans_on.has(leaned_on))
    })
  })

  has_every_one and has_no_other
}

fn may_challenge(challenge: Paper, original: Paper) -> Bool {
  original.kind is :discovery(_)
    and challenge.author != original.author
    and (challenge.cause, challenge.outcome) == (original.cause, original.outcome)
    and challenge.result.group_size >= original.result.group_size
}
