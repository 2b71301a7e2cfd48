// The routes for the final report.
import json { Json }
import server/http { Request, SignedIn }
import server/verbs { Verbs }
import ./evidence { Analysis }
import ./games { Cursor }
import ./hindsight { Comparison, Verdict }
import ./journal { lab_name }
import ./state { database, State, Unsealed }
import ./studies { PredictionReply, analyses, prediction_reply }
import ./world { Link }

pub fn add_routes(edit router: http.Router<Text>) {
  router.read("GET /games/:game/report", show)
  router.read("GET /games/:game/report/shelved", list_shelved)
}

// Each Map says how many of the questions got each verdict.
data Summary is Json {
  published_samples: Int,
  shelved_samples: Int,
  verdicts: Map<Text, Int>,
  verdicts_with_shelved: Map<Text, Int>,
}

data Report is Json { summary: Summary, links: List<Link>, questions: List<Comparison> }

fn tally(verdicts: [Verdict]) -> Map<Text, Int> {
  Map.of(Verdict.all, verdict => (verdict.name, verdicts.count(it => it == verdict)))
}

fn write_report(state: State, unsealed: Unsealed) -> Report {
  truth = state.truth(unsealed)
  pools = hindsight.pools_by_question(state, unsealed)

  // A question is left out if there was nothing to find, and nobody looked.
  questions = pools
    .map((question, it) => hindsight.compare(question, truth.effect(question.0, question.1), it))
    .filter(it => it.true_effect != 0 or it.combined is not none)
  summary = Summary {
    published_samples: pools.values().sum(it => it.published.samples),
    shelved_samples: pools.values().sum(it => it.shelved.samples),
    verdicts: tally(questions.map(it => it.verdict)),
    verdicts_with_shelved: tally(questions.map(it => it.verdict_with_shelved)),
  }

  Report { summary, links: truth.links, questions }
}

fn show(caller: SignedIn<Text>, request: Request, game: Str) -> Report {
  database.read(request, state => write_report(state, state.unseal(game, caller.id)))
}

data ShelvedStudy is Json {
  lab: Text,
  number: Int,
  cause: Text,
  prediction: PredictionReply?,
  results: Map<Text, Analysis>,  // just the outcomes that weren't published
}

data ShelvedList { shelved: List<ShelvedStudy>, next: Text? }
ShelvedList is Json { writes_null = true }

fn list_shelved(
  caller: SignedIn<Text>,
  request: Request,
  game: Str,
  cursor: Cursor,
) -> ShelvedList {
  database.read(request, state => {
    unsealed = state.unseal(game, caller.id)
    page = state.all_studies(unsealed).page<ShelvedStudy>(cursor.from, 25, (key, study) => {
      samples = state.shelved_samples(unsealed, key, study)
      if samples.is_empty() { return none }
      ShelvedStudy {
        lab: lab_name(state, game, key.1),
        number: key.2,
        cause: study.design.cause,
        prediction: prediction_reply(study),
        results: analyses(samples),
      }
    })

    ShelvedList { shelved: page.items, next: page.next }
  })
}
