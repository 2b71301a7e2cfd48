// The rules about the published and the shelved pools.
part of state

inline fn keep_pool_rules(before: State, after: State, edit tx: Tx) {
  State { papers, published, shelved, studies, .. } = after

  // That its study is published isn't enough, since the outcomes that it left out are shelved.
  only_published = published.entries.all_changes(before.published.entries, (key, _, now) => {
    now is some(entry) and after.is_pooled_by_paper(key, entry)
  })

  kept_only_published = tx.keeps_rule("a sample is pooled only by its paper", only_published)
  proved require kept_only_published

  all_pooled = papers.all_changes(before.papers, ((game_id, _), _, now) => {
    now is some(paper)
      and published.entries.has((game_id, paper.cause, paper.outcome, paper.author, paper.study))
  })

  kept_all_pooled = tx.keeps_rule("every paper's sample is pooled", all_pooled)
  proved require kept_all_pooled

  only_shelved = shelved.entries.all_changes(before.shelved.entries, (key, _, now) => {
    (game_id, cause, outcome, member_id, number) = key
    before.is_over(game_id)
      and not published.entries.has(key)
      and studies.get((game_id, member_id, number)) is some(study)
      and now is some(entry)
      and is_from(study, cause, outcome, entry)
  })

  kept_only_shelved =
    tx.keeps_rule("an unpublished sample is pooled only after the reveal", only_shelved)
  proved require kept_only_shelved

  counted_once =
    counts_each_once(published, before.published) and counts_each_once(shelved, before.shelved)
  kept_counted_once = tx.keeps_rule("a pool counts each of its samples once", counted_once)
  proved require kept_counted_once
}

fn State.is_pooled_by_paper(self, key: SampleKey, entry: Entry) -> Bool {
  (game_id, cause, outcome, member_id, study_number) = key
  entry.paper is some(paper_number)
    and @papers.get((game_id, paper_number)) is some(paper)
    and (paper.cause, paper.outcome) == (cause, outcome)
    and (paper.author, paper.study) == (member_id, study_number)
    and @studies.get((game_id, member_id, study_number)) is some(study)
    and study.fate == :published
    and is_from(study, cause, outcome, entry)
}

fn is_from(study: Study, cause: Str, outcome: Str, entry: Entry) -> Bool {
  study.design.cause == cause
    and study.samples is some(samples)
    and samples.get(outcome) is some(sample)
    and entry.group_size == sample.treated.size
    and entry.gap == sample.gap()
}

// Returns whether entries have only been added since `before`, and each pool has grown by just
// what they hold.
inline fn counts_each_once(pools: Pools, before: Pools) -> Bool {
  pools.entries.all_changes(before.entries, ((game_id, cause, outcome, _, _), was, now) => {
    was is none and now?.question == (game_id, cause, outcome)
  })
    and adds_up(pools, before, _ => 1, total => total.samples)
    and adds_up(pools, before, entry => entry.group_size, total => total.group_size)
    and adds_up(pools, before, entry => entry.gap, total => total.gap)
    and pools.totals.all_changes(
      before.totals,
      (_, was, now) => (now?.samples else 0) > (was?.samples else 0),
    )
}

inline fn adds_up(
  pools: Pools,
  before: Pools,
  amount: fn(Entry) -> Int,
  total: fn(Evidence) -> Int,
) -> Bool {
  pools.entries.totals_match(
    before.entries,
    entry => entry.question,
    amount,
    pools.totals,
    before.totals,
    total,
  )
}

// ## What the shuffles behind a pool's p-value have to add up to
//
// `State.rules` states this rule itself.

type Studies = store.Table<StudyKey, Study, store.InMemory, StudyIndexes>

// Returns whether each shuffle of each pool has grown since `was` by the same shuffle of each
// sample that has joined that pool, and by nothing else.
spec fn shuffles_add_up(now: Pools, was: Pools, studies: Studies) -> Bool {
  every question: QuestionKey {
    every at: Int {
      pooled_shuffle(now, question, at) - pooled_shuffle(was, question, at)
        == sum_of_shuffles(now, studies, question, at) - sum_of_shuffles(was, studies, question, at)
    }
  }
}

spec fn pooled_shuffle(pools: Pools, question: QuestionKey, at: Int) -> Int {
  pools.totals.row(question)?.shuffled_gaps.get(at) else 0
}

// A sample has just one key, so it can't be in this sum twice.
spec fn sum_of_shuffles(pools: Pools, studies: Studies, question: QuestionKey, at: Int) -> Int {
  pools.entries.entries().sum(((key, _)) => {
    (game_id, cause, outcome, _, _) = key
    if (game_id, cause, outcome) == question { shuffle_of(studies, key, at) } else { 0 }
  })
}

spec fn shuffle_of(studies: Studies, key: SampleKey, at: Int) -> Int {
  (game_id, _, outcome, member_id, number) = key
  sample = studies.row((game_id, member_id, number))?.samples?.get(outcome) else return 0
  if sample.evidence() returns found { return found.shuffled_gaps.get(at) else 0 }
  0
}
