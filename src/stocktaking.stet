// Adds up the evidence within one lab's reach: its own results, and the published pools.
import json { Json }
import ./evidence { Analysis, Evidence }
import ./game { LabKey }
import ./pools { Pools }
import ./study { Study }
import ./world { Variable }

// `studies` has the numbers of those in `own`. A sample that the lab has published is in all three
// pools.
data Stock { studies: List<Int>, own: Evidence, published: Evidence, combined: Evidence }

fn stock_on(cause: Str, outcome: Str, lab: LabKey, notebook: [Study], field: Pools) -> Stock {
  published = field.total((lab.0, cause, outcome))
  var studies = List<Int>(), own = Evidence.empty(), combined = copy published
  for at, study in notebook {
    if study.design.cause != cause { continue }
    sample = study.samples?.get(outcome) else continue
    (number, found) = (at + 1, sample.evidence())
    studies.push(number)
    own.add(found)

    // The study's fate won't do, since a published one may have left this outcome out.
    if not field.entries.has((lab.0, cause, outcome, lab.1, number)) { combined.add(found) }
  }

  Stock { studies, own, published, combined }
}

pub data Summary {
  cause: Text,
  outcome: Text,
  studies: List<Int>,
  own: Analysis,
  published: Analysis?,
  combined: Analysis,
}

pub Summary is Json { writes_null = true }

// Returns none if the lab has no result on this question.
fn summary_of(cause: Str, outcome: Str, stock: Stock) -> Summary? {
  if stock.studies.is_empty() { return none }
  Summary {
    cause,
    outcome,
    studies: stock.studies,
    own: stock.own.analysis() else panic("the pool has a sample"),
    published: stock.published.analysis(),
    combined: stock.combined.analysis() else panic("the pool has the lab's samples"),
  }
}

// Returns a summary of each question on which the lab has a result, in the order of `variables`.
// `notebook` is all of the lab's studies from number 1 on, and `field` is the published pools.
pub fn summaries(
  variables: [Variable],
  lab: LabKey,
  notebook: [Study],
  field: Pools,
) -> List<Summary> {
  var found = List<Summary>()
  for cause in variables {
    for outcome in variables {
      stock = stock_on(cause, outcome, lab, notebook, field)
      if summary_of(cause, outcome, stock) is some(summary) { found.push(summary) }
    }
  }

  found
}
