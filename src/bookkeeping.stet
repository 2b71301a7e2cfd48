// What the shuffles behind a pool's p-value have to add up to. Only proofs use this.
part of state

type Studies = store.Table<StudyKey, Study, store.InMemory, StudyIndexes>

// Returns whether each shuffle of each pool has grown since `was` by the same shuffle of each
// sample that has joined that pool, and by nothing else.
spec fn shuffles_add_up(now: Pools, was: Pools, studies: Studies) -> Bool {
  every question: QuestionKey {
    every at: Int {
      pooled_shuffle(now, question, at) - pooled_shuffle(was, question, at)
        == sum_of_shuffles(now, studies, question, at) - sum_of_shuffles(was, studies, question, at)
    }
  }
}

spec fn pooled_shuffle(pools: Pools, question: QuestionKey, at: Int) -> Int {
  pools.totals.row(question)?.shuffled_gaps.get(at) else 0
}

// A sample has just one key, so it can't be in this sum twice.
spec fn sum_of_shuffles(pools: Pools, studies: Studies, question: QuestionKey, at: Int) -> Int {
  pools.entries.entries().sum(((key, _)) => {
    if (key.0, key.1, key.2) == question { shuffle_of(studies, key, at) } else { 0 }
  })
}

spec fn shuffle_of(studies: Studies, key: SampleKey, at: Int) -> Int {
  sample = studies.row((key.0, key.3, key.4))?.samples?.get(key.2) else return 0
  if sample.evidence() returns found { return found.shuffled_gaps.get(at) else 0 }
  0
}
