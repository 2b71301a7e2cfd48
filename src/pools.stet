// A pool of evidence for each question, which no sample can enter twice.
import server/store
import ./evidence { Evidence, Sample }
import ./state { StudyKey }

// A game's id, a cause and an outcome.
pub type QuestionKey = (Text, Text, Text)

// A game's id, a cause, an outcome, a lab's member and the number of its study. So a sample has
// just one key, and a question's samples are next to each other. It's stored as a tuple, so name
// its parts to read one, and build one with `sample_key`. Only rules and claims build their own, to
// check that.
pub type SampleKey = (Text, Text, Text, Text, Int)

pub fn sample_key(study: StudyKey, cause: Str, outcome: Str) -> SampleKey {
  (game_id, member_id, number) = study
  (game_id, cause, outcome, member_id, number)
}

fn question_of(key: SampleKey) -> QuestionKey {
  (game_id, cause, outcome, _, _) = key
  (game_id, cause, outcome)
}

// What one sample has added to its question's pool, and the paper that first reported it.
pub data Entry { question: QuestionKey, paper: Int?, group_size: Size, gap: Int }

pub type Pools {
  pub totals: store.Table<QuestionKey, Evidence> = store.Table(),
  pub entries: store.Table<SampleKey, Entry> = store.Table(),
}

pub Pools is store.Tables

pub fn Pools.has(self, key: SampleKey) -> Bool { @entries.has(key) }

// A sample may be in several papers, but only the first adds it.
pub fn Pools.add_once(edit self, key: SampleKey, sample: Sample, paper: Int?) {
  if @has(key) { return }
  question = question_of(key)
  evidence = sample.evidence()
  var total = @total(question)
  total.add(evidence)
  @totals.put(question, total)
  @entries.insert(key, Entry {
    question,
    paper,
    group_size: evidence.group_size,
    gap: evidence.gap,
  })
}

pub fn Pools.total(self, question: QuestionKey) -> Evidence {
  @totals.get(question) else Evidence.empty()
}

// The papers by which each sample entered a pool, in the order that they were published.
pub fn Pools.papers(self, question: QuestionKey) -> List<Int> {
  @entries.all().under(question).values().filter_map(entry => entry.paper).sorted()
}
