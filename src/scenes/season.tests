// Plays whole seasons at random, and checks each reply against the model in season_model.tests.
import json
import random { Rng }
import server/scenarios { Reply }
import ../main { with_server }
import ./helpers { Class, Readings, every_item, new_class, refusal }
import ./season_model {
  Model, ModelChallenge, ModelClaim, ModelLastReplication, ModelStudy, possible_findings,
}
import ./worlds { garden }

with scenarios

// ## Moves

// Tries one thing with a finished study, and expects it to work just when the rules allow it.
fn Model.act(edit self, class: Class, at: Int, edit rng: Rng) {
  study = copy @studies[at]
  lab = [class.ann, class.bo][study.lab]
  rival = rng.choice(@claims.filter(it => it.study.is_about(study)))
  (reply, is_allowed) = match (rng.below(5), rival) {
    (0, _) => (class.shelve(lab, study.number), not study.is_published)
    (1, _) => (class.note(lab, study.number, study.outcome), not study.is_published)
    (2 | 3, some(original)) => {
      is_fair = original.study.lab != study.lab
        and study.size >= original.study.size
        and not @challenges.any(it => it.target == original.number and it.study.lab == study.lab)
      if is_fair {
        @challenges.push(ModelChallenge { target: original.number, study, day: @day })
      }

      (class.challenge(lab, study.number, original.number), is_fair)
    }
    _ => {
      related = @claims.filter(it => it.study.outcome == study.cause)
      builds_on = rng.sample(related.map(it => it.number), 2)
      is_new = study.finding != "no_effect"
        and not @claims.any(it => it.study.is_about(study) and it.study.finding == study.finding)
      made = class.make_claim(lab, study.number, study.outcome, builds_on)
      if is_new {
        @claims.push(ModelClaim { number: made.int_at("number"), study, builds_on })
      }

      (made, is_new)
    }
  }

  expect if is_allowed { reply.status() is 200 | 201 } else { reply.status() == 409 }
  if reply.status() == 201 { @studies[at].is_published = true }
}

// Either lab tries to defend the claim. Other studies have groups of 12 or 15, so these sizes are
// on each side of being large enough, and of answering a challenge.
fn Model.try_defense(edit self, class: Class, made: ModelClaim, edit rng: Rng) {
  (lab, size) = (rng.below(2), [12, 23, 24, 29, 30, 30][rng.below(6)])
  reply = class.defend([class.ann, class.bo][lab], made.number, size)
  if lab != made.study.lab {
    expect refusal(reply) == (403, "not_author")
  } else if @defense_of(made) is not none {
    expect refusal(reply) == (409, "already_defended")
  } else if size < made.study.size {
    expect refusal(reply) == (409, "too_small")
  } else {
    @studies.push(ModelStudy {
      lab,
      number: reply.int_at("number"),
      cause: made.study.cause,
      outcome: made.study.outcome,
      size,
      planned: made.study.finding,
      is_published: true,  // by the time that the model next looks
      defends: made.number,
    })
  }
}

// ## What the server has to show

fn Model.check_public_record(self, class: Class) {
  listed = class.prof.get("{class.game}/claims")
  for at, made in @claims {
    shaken_by = @claims.filter(it => @leans_on(made, it.number) and @has_failed(it))
    expect listed.json_at("claims.{at}.shaken_by") == json.encode(shaken_by.map(it => it.number))
    expect listed.int_at("claims.{at}.standing") == @standing(made)
  }

  for lab, name in ["Ann Lab", "Bo Lab"] {
    row = json.object().put("lab", name).put("reputation", @reputation(lab)).finish()
    expect class.prof.get("{class.game}/standings").body.contains(row)
  }

  pools = class.prof.get("{class.game}/evidence")
  published = @studies.filter(it => it.is_published)
  expect pools.int_at("evidence.size") == Set.of(published.map(it => (it.cause, it.outcome))).size
  for at in 0..pools.int_at("evidence.size") {
    question = (pools.text_at("evidence.{at}.cause"), pools.text_at("evidence.{at}.outcome"))
    check_pool(
      pools,
      "evidence.{at}.pooled",
      published.filter(it => (it.cause, it.outcome) == question),
    )
  }
}

fn Model.check_own_evidence(self, class: Class) {
  for lab, client in [class.ann, class.bo] {
    shown = class.own_evidence(client)
    run = @studies.filter(it => it.lab == lab)
    questions = Set.of(run.map(it => (it.cause, it.outcome))).keys().sorted()
    expect shown.int_at("evidence.size") == questions.size
    for at, question in questions {
      path = "evidence.{at}"
      pool = @studies.filter(it => (it.cause, it.outcome) == question)
      own = pool.filter(it => it.lab == lab)
      expect (shown.text_at("{path}.cause"), shown.text_at("{path}.outcome")) == question
      expect shown.json_at("{path}.studies") == json.encode(own.map(it => it.number))
      check_pool(shown, "{path}.own", own)
      check_pool(shown, "{path}.published", pool.filter(it => it.is_published))
      check_pool(shown, "{path}.combined", pool.filter(it => it.lab == lab or it.is_published))
    }
  }
}

fn check_pool(reply: Reply, path: Str, pool: [ModelStudy]) {
  if pool.is_empty() {
    expect reply.json_at(path) == "null"
    return
  }

  size = pool.sum(it => it.size)
  effect = reply.json_at("{path}.effect").to_float() else panic("an effect is a number")
  expect reply.int_at("{path}.samples") == pool.size and reply.int_at("{path}.group_size") == size
  expect (effect - F64(pool.sum(it => it.gap())) / F64(size)).abs() < 0.051
  expect possible_findings(pool).has(reply.text_at("{path}.finding"))
}

fn Model.check_questions(self, final: Reply) {
  var listed = 0
  for at in 0..final.int_at("questions.size") {
    path = "questions.{at}"
    question = (final.text_at("{path}.cause"), final.text_at("{path}.outcome"))
    pool = @studies.filter(it => (it.cause, it.outcome) == question)
    check_pool(final, "{path}.published", pool.filter(it => it.is_published))
    check_pool(final, "{path}.shelved", pool.filter(it => not it.is_published))
    check_pool(final, "{path}.combined", pool)
    listed += pool.size
  }

  expect listed == @studies.size
  expect final.int_at("summary.published_samples") == @studies.count(it => it.is_published)
  expect final.int_at("summary.shelved_samples") == @studies.count(it => not it.is_published)
}

// A study that wasn't planned was given a late prediction that its outcome would rise.
fn Model.check_drawers(self, class: Class) {
  listed = every_item(class.prof, "{class.game}/report/shelved", "shelved")
  shelved = @studies.filter(it => not it.is_published)
  expected = shelved.map(study => {
    own = [class.ann, class.bo][study.lab].get("{class.game}/studies/{study.number}")
    prediction = json.object()
      .put("outcome", study.outcome)
      .put("expects", if study.planned == "" { "raises" } else { study.planned })
      .put("in_advance", study.planned != "")
    json.object()
      .put("lab", ["Ann Lab", "Bo Lab"][study.lab])
      .put("number", study.number)
      .put("cause", study.cause)
      .object("prediction", prediction)
      .put("results", json.decode<json.RawJson>(own.json_at("results")))
      .finish()
  })

  expect listed.sorted() == expected.sorted()
}

// Returns the model with each claim's last replication added.
fn Model.with_last_replications(self, final: Reply) -> Model {
  var ended = copy self
  for at, made in @claims {
    own = made.study
    others =
      @studies.filter(it => it.is_about(own) and (it.lab, it.number) != (own.lab, own.number))
    has_held = final.json_at("claims.{at}.last_replication_held")
    size = others.sum(it => it.size)
    if size < own.size {
      expect has_held == "null"
      continue
    }

    expect possible_findings(others).any(it => "{it == own.finding}" == has_held)
    last = ModelLastReplication { target: made.number, size, has_held: has_held == "true" }
    ended.last_replications.push(last)
  }

  ended
}

fn Model.check_final_standings(self, final: Reply) {
  ended = @with_last_replications(final)
  expect final.int_at("claims.size") == @claims.size
  for at, made in @claims {
    expect final.int_at("claims.{at}.standing") == @standing(made)
    expect final.int_at("claims.{at}.final_standing") == ended.standing(made)
    expect final.json_at("claims.{at}.is_true") == "{made.is_true()}"
    (held, effect) =
      (final.json_at("claims.{at}.defense_held"), final.json_at("claims.{at}.defense_effect"))
    if @defense_of(made) is some(defense) {
      expect held == "{defense.finding == made.study.finding}"
      expect effect.to_float() is some(shown)
        and (shown - F64(defense.gap()) / F64(defense.size)).abs() < 0.051
    } else {
      expect held == "null" and effect == "null"
    }
  }

  // Ann Lab comes first in a tie, by its name.
  ranking = if ended.reputation(1) > ended.reputation(0) { [1, 0] } else { [0, 1] }
  for place, lab in ranking {
    made = @claims.filter(it => it.study.lab == lab)
    run = @studies.filter(it => it.lab == lab)
    expect final.json_at("labs.{place}")
      == json.object()
        .put("lab", ["Ann Lab", "Bo Lab"][lab])
        .put("true_claims", made.count(it => it.is_true()))
        .put("false_claims", made.count(it => not it.is_true()))
        .put("published_samples", run.count(it => it.is_published))
        .put("shelved_samples", run.count(it => not it.is_published))
        .put("reputation", @reputation(lab))
        .put("final_reputation", ended.reputation(lab))
        .finish()
  }
}

// ## The season

// Small studies of one chain give plenty of claims, scoops and failed replications. Weaker links
// make last replications fail too, and a question that skips a link often has too little data for
// one.
test "a season of random play agrees with the model" (seed: u64) {
  set_time_limit(120s)
  with_server(() => {
    var model = Model {}, rng = random.new(seed)
    class = new_class(garden.replace("100", ["100", "70", "45"][rng.below(3)]))
    (labs, chain) = ([class.ann, class.bo], ["rain", "moss", "snails", "kale", "owls"])
    _ = class.go_to_day(1)
    for tomorrow in 2..=4 {
      for lab in [0, 0, 0, 0, 1, 1, 1, 1] {
        (link, size) = (rng.below(3), 12 + 3 * rng.below(2))
        (cause, outcome) = (chain[link], chain[link + if rng.below(4) == 0 { 2 } else { 1 }])
        number = class.order(labs[lab], cause, [outcome], size).int_at("number")
        planned = ["", "raises", "lowers"][rng.below(3)]
        if planned != "" { _ = class.predict(labs[lab], number, outcome, planned) }
        model.studies.push(ModelStudy { lab, number, cause, outcome, size, planned })
      }

      for made in copy model.claims { model.try_defense(class, made, edit rng) }
      _ = class.go_to_day(tomorrow)
      model.day = tomorrow
      for edit study in model.studies {
        if study.finding != "" { continue }
        late = class.predict(labs[study.lab], study.number, study.outcome, "raises")
        expect late.status() == if study.planned == "" { 201 } else { 409 }
        shown = labs[study.lab].get("{class.game}/studies/{study.number}")
        study.finding = shown.text_at("results.{study.outcome}.finding")
        raw = labs[study.lab].get("{class.game}/studies/{study.number}/data")
        study.readings = json.decode<Readings>(raw.json_at(study.outcome))
        check_pool(shown, "results.{study.outcome}", [study])
      }

      for _ in 0..16 { model.act(class, rng.below(model.studies.size), edit rng) }
      model.check_public_record(class)
      model.check_own_evidence(class)
    }

    model.day += rng.below(2)  // A quiet day makes fewer of the challenges late.
    class.skip_to_day(model.day)
    _ = class.end()
    final = class.prof.get("{class.game}/report")
    model.check_questions(final)
    model.check_drawers(class)
    model.check_final_standings(final)
    model.check_public_record(class)
    model.check_own_evidence(class)
  })
}
