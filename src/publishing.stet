// The one way from a lab's private work to the public record.
part of state

// Each of these returns the new paper's number. A shelved study can still be published. Those that
// have claims are inline, so that the proofs of `State.rules` can still see what they edit.

pub fn State.publish_note(edit self, seat: Seat, number: Int, outcome: Variable) -> Int {
  paper = @draft(seat, number, outcome)
  if @published.entries.has(sample_key(seat.lab.0, paper)) {
    fail error.conflict("that result is already on the record", code: "already_published")
  }

  @publish(seat, paper)
}

pub inline fn State.publish_claim(
  edit self,
  seat: Seat,
  number: Int,
  outcome: Variable,
  builds_on: [Int],
) -> Int {
  claim if succeeds {
    @papers.row((seat.lab.0, result)) is some(saved)
      and saved.study == number
      and saved.outcome == outcome
      and saved.kind is :discovery(footing)
      and footing.builds_on == builds_on
  }

  var paper = @draft(seat, number, outcome)
  paper.kind = :discovery(@review_claim(seat.lab.0, paper, builds_on))

  // A lab that predicted the opposite, or no effect, didn't plan this claim.
  paper.is_planned = @study(seat, number).planned(outcome) == paper.result.finding
  @publish(seat, paper)
}

fn State.review_claim(self, game_id: Str, draft: Paper, builds_on: [Int]) -> Footing {
  claim if succeeds {
    result.builds_on == builds_on and @gives_footing(game_id, result)
  }

  claim if succeeds { draft.result.finding != :no_effect }

  @literature(game_id).review_claim(draft, builds_on)
}

pub inline fn State.publish_challenge(edit self, seat: Seat, number: Int, target: Int) -> Int {
  claim if succeeds {
    @papers.row((seat.lab.0, result)) is some(saved)
      and saved.study == number
      and saved.kind is :challenge(challenged)
      and challenged == target
      and saved.author == seat.lab.1
      and @papers.count_by(it => it.challenger, (seat.lab.0, target, seat.lab.1)) == 1
  }

  field = @literature(seat.lab.0)
  original = error.found(field.find(target))
  var paper = @draft(seat, number, original.paper.outcome)
  field.review_challenge(paper, original)
  prove every other: Int { not @is_challenge_by(seat.lab, other, target) } by {
    unfold field.uses_of(other)
  }

  proof @counts_no_challenge(seat.lab, target)
  paper.kind = :challenge(target)
  @publish(seat, paper)
}

// Writes up the defenses that have just got their data, in the order of their claims.
fn State.publish_defenses(edit self, game_id: Str, day: Size, defenses: [StudyKey]) {
  in_order = defenses.sorted_by(key => @studies.get(key)?.defends else panic("it's a defense"))
  for done, key in in_order {
    invariant every at in 0..done { @has_defense_paper(in_order[at]) }
    invariant every pooled: SampleKey {
      identical(@published.entries.row(pooled), (old @published).entries.row(pooled))
        or (@published.entries.row(pooled) is some(entry) and @is_pooled_by_paper(pooled, entry))
    }

    study = @studies.get(key) else panic("a study is never removed")
    target = study.defends else panic("it's a defense")
    var paper = write_up(key, study, study.design.outcomes[0], day)
    paper.kind = :defense(target)
    if key.0 != game_id
        or study.fate != :published
        or @published.entries.has(sample_key(game_id, paper)) {
      panic("the defense has only just been run")
    }

    _ = @add_paper(game_id, paper, study.sample(paper.outcome))
  }
}

fn State.draft(self, seat: Seat, number: Int, outcome: Variable) -> Paper {
  claim if succeeds {
    result.author == seat.lab.1 and result.study == number and result.outcome == outcome
  }

  write_up(seat.study_key(number), @study(seat, number), outcome, seat.game.day)
}

fn write_up(key: StudyKey, study: Study, outcome: Variable, day: Size) -> Paper {
  Paper {
    author: key.1,
    study: key.2,
    day,
    cause: study.design.cause,
    outcome,
    result: study.sample(outcome).analysis(),
    is_planned: study.planned(outcome) is not none,
  }
}

inline fn State.publish(edit self, seat: Seat, paper: Paper) -> Int {
  proved require paper.author == seat.lab.1
  claim if succeeds {
    @papers.row((seat.lab.0, result)) is some(saved) and identical(saved, paper)
  }

  claim if succeeds and paper.kind is :challenge(target) {
    if (old @papers).rows_with(it => it.challenger, (seat.lab.0, target, seat.lab.1)).size() == 0 {
      @papers.count_by(it => it.challenger, (seat.lab.0, target, seat.lab.1)) == 1
    }
  }

  claim if succeeds { shuffles_add_up(@published, old @published, @studies) }

  var study = @study(seat, paper.study)
  number = @add_paper(seat.lab.0, paper, study.sample(paper.outcome))
  study.fate = :published
  @studies.put(seat.study_key(paper.study), study)
  number
}

inline fn State.add_paper(edit self, game_id: Str, paper: Paper, sample: Sample) -> Int {
  number = @papers.count_under(game_id) + 1
  @papers.insert((game_id, number), paper)
  @published.add_once(sample_key(game_id, paper), sample, number)
  number
}

fn sample_key(game_id: Str, paper: Paper) -> SampleKey {
  (game_id, paper.cause, paper.outcome, paper.author, paper.study)
}

pub fn State.literature(self, game_id: Str) -> Literature {
  // Each claim and replication says what its paper does.
  claim every made in result.claims { @has_claim(game_id, made) }
  claim every tried in result.replications { @has_replication(game_id, tried) }

  // No claim, challenge or defense is left out, or counted twice.
  claim every number: Int {
    result.uses_of(number) == one_if(@is_in_debate(game_id, number))
  }

  // A failed challenge is answered just if a defense of its claim has held, and is twice as large.
  claim every tried in result.replications {
    tried.is_answered
      == (not tried.has_held and not tried.is_defense and result.replications.any(it => {
        it.is_defense
          and it.has_held
          and it.target == tried.target
          and it.group_size >= 2 * tried.group_size
      }))
  }

  var field = Literature {}
  for row in @papers.all_with_key(it => it.debate, game_id) {
    invariant every made in field.claims { @has_claim(game_id, made) }
    invariant every tried in field.replications { @has_replication(game_id, tried) }
    invariant every number: Int {
      field.uses_of(number)
        == one_if(@is_in_debate(game_id, number) and not _rest.rows_left().has((game_id, number)))
    }

    field.add(row.key().1, row.value())
  }

  field.replications = literature.with_answers(field.replications)
  field
}

spec fn one_if(is_true: Bool) -> Int {
  if is_true { 1 } else { 0 }
}

spec fn State.is_in_debate(self, game_id: Str, number: Int) -> Bool {
  @papers.row((game_id, number)) is some(paper) and paper.kind is not :note
}

spec fn State.has_claim(self, game_id: Str, made: Claim) -> Bool {
  @papers.row((game_id, made.number)) is some(paper)
    and identical(paper, made.paper)
    and paper.kind is :discovery(footing)
    and identical(footing, made.footing)
}

spec fn State.has_replication(self, game_id: Str, tried: Replication) -> Bool {
  tried.paper is some(number)
    and @papers.row((game_id, number)) is some(paper)
    and paper.kind is :challenge(target) | :defense(target)
    and @papers.row((game_id, target)) is some(original)
    and original.kind is :discovery(_)
    and tried.target == target
    and tried.lab == paper.author
    and tried.day == paper.day
    and tried.group_size == paper.result.group_size
    and tried.effect == paper.result.effect
    and tried.is_planned == paper.is_planned
    and tried.is_defense == (paper.kind is :defense(_))
    and tried.has_held == (paper.result.finding == original.result.finding)
}
