// The one way from a lab's private work to the public record. A shelved study can still take it.
//
// Some of these are inline, so that the proofs of `State.rules` can see what they edit.
part of state

// Returns the new paper's number.
pub fn State.publish_note(edit self, seat: Seat, number: Int, outcome: Variable) -> Int {
  paper = @draft(seat, number, outcome)
  if @published.has(key_of_sample_in(seat.lab.0, paper)) {
    fail error.conflict("that result is already on the record", code: "already_published")
  }

  @publish(seat, paper)
}

// Returns the new paper's number.
pub inline fn State.publish_claim(
  edit self,
  seat: Seat,
  number: Int,
  outcome: Variable,
  builds_on: [Int],
) -> Int {
  claim if succeeds {
    @papers.row((seat.lab.0, result)) is some(saved)
      and saved.study == number
      and saved.outcome == outcome
      and saved.kind is :discovery(footing)
      and footing.builds_on == builds_on
  }

  var paper = @draft(seat, number, outcome)
  paper.kind = :discovery(@review_claim(seat.lab.0, paper, builds_on))

  // A lab that predicted the opposite, or no effect, didn't plan this claim.
  paper.is_planned = @study(seat, number).planned(outcome) == paper.result.finding
  @publish(seat, paper)
}

fn State.review_claim(self, game_id: Str, draft: Paper, builds_on: [Int]) -> Footing {
  claim if succeeds {
    result.builds_on == builds_on and @gives_footing(game_id, result)
  }

  claim if succeeds { draft.result.finding != :no_effect }

  @literature(game_id).review_claim(draft, builds_on)
}

// Returns the new paper's number.
pub inline fn State.publish_challenge(edit self, seat: Seat, number: Int, target: Int) -> Int {
  claim if succeeds {
    @papers.row((seat.lab.0, result)) is some(saved)
      and saved.study == number
      and saved.kind is :challenge(challenged)
      and challenged == target
      and saved.author == seat.lab.1
      and @papers.count_by(it => it.challenger, (seat.lab.0, target, seat.lab.1)) == 1
  }

  literature = @literature(seat.lab.0)
  original = error.found(literature.find(target))
  var paper = @draft(seat, number, original.paper.outcome)
  literature.review_challenge(paper, original)
  prove every other: Int { not @is_challenge_by(seat.lab, other, target) } by {
    unfold literature.uses_of(other)
  }

  proof @counts_no_challenge(seat.lab, target)
  paper.kind = :challenge(target)
  @publish(seat, paper)
}

// Writes up the defenses that have just got their data, in the order of their claims.
fn State.publish_defenses(edit self, game_id: Str, day: Size, defenses: [StudyKey]) {
  in_order = defenses.sorted_by(key => @studies.get(key)?.defends else panic("it's a defense"))
  for done, key in in_order {
    invariant every at in 0..done { @has_defense_paper(in_order[at]) }
    invariant every pooled: SampleKey {
      identical(@published.entries.row(pooled), (old @published).entries.row(pooled))
        or (@published.entries.row(pooled) is some(entry) and @is_pooled_by_paper(pooled, entry))
    }

    study = @studies.get(key) else panic("a study is never removed")
    target = study.defends else panic("it's a defense")
    var paper = write_up(key, study, study.design.outcomes[0], day)
    paper.kind = :defense(target)
    if key.0 != game_id
        or study.fate != :published
        or @published.has(key_of_sample_in(game_id, paper)) {
      panic("the defense has only just been run")
    }

    _ = @add_paper(game_id, paper, study.sample(paper.outcome))
  }
}

fn State.draft(self, seat: Seat, number: Int, outcome: Variable) -> Paper {
  claim if succeeds {
    result.author == seat.lab.1 and result.study == number and result.outcome == outcome
  }

  write_up(seat.study_key(number), @study(seat, number), outcome, seat.game.day)
}

fn write_up(key: StudyKey, study: Study, outcome: Variable, day: Size) -> Paper {
  (_, author, number) = key
  Paper {
    author,
    study: number,
    day,
    cause: study.design.cause,
    outcome,
    result: study.sample(outcome).analysis(),
    is_planned: study.planned(outcome) is not none,
  }
}

// Adds the paper, marks its study as published, and returns the paper's number.
inline fn State.publish(edit self, seat: Seat, paper: Paper) -> Int {
  proved require paper.author == seat.lab.1
  claim if succeeds {
    @papers.row((seat.lab.0, result)) is some(saved) and identical(saved, paper)
  }

  claim if succeeds and paper.kind is :challenge(target) {
    if (old @papers).rows_with(it => it.challenger, (seat.lab.0, target, seat.lab.1)).size() == 0 {
      @papers.count_by(it => it.challenger, (seat.lab.0, target, seat.lab.1)) == 1
    }
  }

  claim if succeeds { shuffles_add_up(@published, old @published, @studies) }

  var study = @study(seat, paper.study)
  number = @add_paper(seat.lab.0, paper, study.sample(paper.outcome))
  study.fate = :published
  @studies.put(seat.study_key(paper.study), study)
  number
}

// Saves the paper, pools its sample unless that's been done, and returns the paper's number.
inline fn State.add_paper(edit self, game_id: Str, paper: Paper, sample: Sample) -> Int {
  number = @papers.count_under(game_id) + 1
  @papers.insert((game_id, number), paper)
  @published.add_once(key_of_sample_in(game_id, paper), sample, number)
  number
}

fn key_of_sample_in(game_id: Str, paper: Paper) -> SampleKey {
  sample_key((game_id, paper.author, paper.study), paper.cause, paper.outcome)
}

// ## For the proof that a lab challenges a claim only once

spec fn State.is_challenge_by(self, lab: LabKey, number: Int, target: Int) -> Bool {
  @papers.row((lab.0, number)) is some(paper)
    and paper.author == lab.1
    and paper.kind is :challenge(challenged)
    and challenged == target
}

// The route looks for an earlier challenge among the papers, and the rule counts them in an index.
proof fn State.counts_no_challenge(self, lab: LabKey, target: Int) {
  require every number: Int { not @is_challenge_by(lab, number, target) }

  spec found = @papers.rows_with(it => it.challenger, (lab.0, target, lab.1))
  claim found.size() == 0

  prove every key: PaperKey {
    if found.has(key) { @is_challenge_by(lab, key.1, target) }
  }
}
