// Adds up the evidence within one lab's reach: its own results, and the published pools.
import json { Json }
import ./evidence { Analysis, Evidence, describes }
import ./game { LabKey }
import ./pools { Pools, sample_key }
import ./study { Study }
import ./world { Variable }

// `studies` has the numbers of those in `own`. A sample that the lab has published is in all three
// pools.
data Stock { studies: List<Int>, own: Evidence, published: Evidence, combined: Evidence }

fn stock_on(cause: Str, outcome: Str, lab: LabKey, notebook: [Study], published: Pools) -> Stock {
  claim result.published == published.total((lab.0, cause, outcome))
  claim every number: Int {
    result.studies.has(number) == has_result(notebook, number, cause, outcome)
  }

  claim every at in 1..result.studies.size { result.studies[at - 1] < result.studies[at] }

  // Each of the lab's samples is added once to its own pool.
  claim every measure: Measure {
    amount(result.own, measure)
      == result.studies.sum(number => share(notebook, number, outcome, measure))
  }

  // Each is added once to the published pool too, unless it's there already.
  claim every measure: Measure {
    amount(result.combined, measure)
      == amount(result.published, measure) + result.studies.sum(number => {
        is_pooled = published.entries.row((lab.0, cause, outcome, lab.1, number)) is not none
        if is_pooled { 0 } else { share(notebook, number, outcome, measure) }
      })
  }

  (game_id, member_id) = lab
  published_pool = published.total((game_id, cause, outcome))
  var studies = List<Int>(), own = Evidence.empty(), combined = copy published_pool
  for at, study in notebook {
    invariant every number: Int {
      studies.has(number) == (number <= at and has_result(notebook, number, cause, outcome))
    }

    if study.design.cause != cause { continue }
    sample = study.samples?.get(outcome) else continue
    (number, found) = (at + 1, sample.evidence())
    studies.push(number)
    own.add(found)

    // The study's fate won't do, since a published one may have left this outcome out.
    key = sample_key((game_id, member_id, number), cause, outcome)
    if not published.has(key) { combined.add(found) }
  }

  Stock { studies, own, published: published_pool, combined }
}

pub data Summary {
  cause: Text,
  outcome: Text,
  studies: List<Int>,
  own: Analysis,
  published: Analysis?,
  combined: Analysis,
}

pub Summary is Json { writes_null = true }

// Returns none if the lab has no result on this question.
fn summary_of(cause: Str, outcome: Str, stock: Stock) -> Summary? {
  claim (result is none) == stock.studies.is_empty()
  claim if result is some(shown) {
    shown.cause == cause
      and shown.outcome == outcome
      and shown.studies == stock.studies
      and describes(shown.own, stock.own)
      and describes(shown.combined, stock.combined)
      and shown.published == stock.published.analysis()
  }

  if stock.studies.is_empty() { return none }
  Summary {
    cause,
    outcome,
    studies: stock.studies,
    own: stock.own.analysis() else panic("the pool has a sample"),
    published: stock.published.analysis(),
    combined: stock.combined.analysis() else panic("the pool has the lab's samples"),
  }
}

// Returns a summary of each question on which the lab has a result, in the order of `variables`.
// `notebook` is all of the lab's studies from number 1 on.
pub fn summaries(
  variables: [Variable],
  lab: LabKey,
  notebook: [Study],
  published: Pools,
) -> List<Summary> {
  claim every shown in result {
    summary_of(
      shown.cause,
      shown.outcome,
      stock_on(shown.cause, shown.outcome, lab, notebook, published),
    ) == shown
  }

  claim every cause in variables {
    every outcome in variables {
      stock_on(cause, outcome, lab, notebook, published).studies.is_empty()
        or result.any(shown => shown.cause == cause and shown.outcome == outcome)
    }
  }

  var found = List<Summary>()
  for cause in variables {
    for outcome in variables {
      stock = stock_on(cause, outcome, lab, notebook, published)
      if summary_of(cause, outcome, stock) is some(summary) { found.push(summary) }
    }
  }

  found
}

// ## What the pools have to add up to

// Each of the numbers in an Evidence.
type Measure = samples | group_size | gap | shuffle(at: Int)

spec fn amount(found: Evidence, measure: Measure) -> Int {
  match measure {
    :samples => found.samples
    :group_size => found.group_size
    :gap => found.gap
    :shuffle(at) => found.shuffled_gaps.get(at) else 0
  }
}

spec fn has_result(notebook: [Study], number: Int, cause: Str, outcome: Str) -> Bool {
  notebook.get(number - 1) is some(study)
    and study.design.cause == cause
    and study.samples is some(samples)
    and samples.has(outcome)
}

// What one study's sample adds to that number.
spec fn share(notebook: [Study], number: Int, outcome: Str, measure: Measure) -> Int {
  sample = notebook.get(number - 1)?.samples?.get(outcome) else return 0
  if sample.evidence() returns found { return amount(found, measure) }
  0
}
