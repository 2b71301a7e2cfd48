// The one way from a lab's private work to the public record.
part of state

// Returns the new paper's number. A shelved study can still be published.
pub fn State.publish(
  edit self,
  seat: Seat,
  number: Int,
  outcome: Variable,
  take kind: Kind,
) -> Int {
  (game_id, author) = seat.lab
  var study = @study(seat, number)
  sample = study.sample(outcome)
  cause = study.design.cause
  paper_number = @papers.count_under(game_id) + 1
  @papers.insert((game_id, paper_number), Paper {
    author,
    study: number,
    day: seat.game.day,
    cause,
    outcome,
    result: sample.analysis(),
    is_planned: study.planned(outcome) is not none,
    kind,
  })

  @pool_once((game_id, cause, outcome, author, number), sample, paper_number)
  study.fate = :published
  @studies.put(seat.study_key(number), study)
  paper_number
}

// A sample may be in several papers, but only the first adds it to the pool.
fn State.pool_once(edit self, key: SampleKey, sample: Sample, paper: Int) {
  if @pooled.has(key) { return }
  question = (key.0, key.1, key.2)
  evidence = sample.evidence()
  var pool = @pools.get(question) else Evidence.empty()
  pool.add(evidence)
  @pools.put(question, pool)
  @pooled.insert(key, Pooled {
    question,
    paper,
    group_size: evidence.group_size,
    gap: evidence.gap,
  })
}

pub fn State.has_published(self, seat: Seat, number: Int, outcome: Str) -> Bool {
  @pooled.has((seat.lab.0, @study(seat, number).design.cause, outcome, seat.lab.1, number))
}

// The papers by which each sample entered a pool, in the order that they were published.
pub fn State.pooled_papers(self, question: QuestionKey) -> List<Int> {
  @pooled.all().under(question).values().map(row => row.paper).sorted()
}
