// Each lab's private work: its studies and its spending. Everything here takes the lab's own Seat.
part of state

// This bounds the work of one night.
const max_running_per_lab = 20

pub fn State.spent(self, seat: Seat) -> Size { @spending.get(seat.lab) else 0 }

pub fn State.study(self, seat: Seat, number: Int) -> Study {
  claim if succeeds {
    @studies.row(seat.study_key(number)) is some(stored) and identical(stored, result)
  }

  error.found(@studies.get(seat.study_key(number)))
}

pub fn State.studies_of(self, seat: Seat) -> store.Iter<StudyKey, Study, store.InMemory> {
  from self
  claim not result.has_started

  @studies.all().under(seat.lab)
}

// Returns all of a lab's studies, from number 1 on. It fetches them by number, since a proof can't
// tell that a walk finds the same rows after a rival's have changed.
pub fn State.notebook(self, seat: Seat) -> List<Study> {
  claim result.size == @studies.count_under(seat.lab)
  claim every at, study in result {
    @studies.row((seat.lab.0, seat.lab.1, at + 1)) is some(stored) and identical(stored, study)
  }

  List.filled_by(@studies.count_under(seat.lab), at => {
    @studies.get(seat.study_key(at + 1)) else panic("a lab's studies are numbered without a gap")
  })
}

// Returns the new study's number.
pub fn State.order_study(edit self, seat: Seat, take design: Design, defends: Int? = none) -> Int {
  claim identical(self, State { ..old self, studies: @studies, spending: @spending })

  game = seat.game
  if game.day == 0 {
    fail error.conflict("the game hasn't started", code: "not_started")
  }

  if not game.has_tomorrow() {
    fail error.conflict("the results would come after the last day", code: "last_day")
  }

  spent = @spent(seat) + design.cost()
  if spent > game.granted() {
    fail error.conflict("the lab can't afford that", code: "over_budget")
  }

  if @studies.count_by(it => it.running, seat.lab) >= max_running_per_lab {
    fail error.conflict("the lab has too many studies running", code: "too_many_running")
  }

  number = @studies.count_under(seat.lab) + 1
  study = Study { lab: seat.lab, design, ordered_on_day: game.day, defends }
  @studies.insert(seat.study_key(number), study)
  @spending.put(seat.lab, spent)
  number
}

// Orders a study of a claim's question, which predicts its direction. Returns the study's number.
pub fn State.order_defense(edit self, seat: Seat, target: Int, group_size: GroupSize) -> Int {
  claim identical(self, State { ..old self, studies: @studies, spending: @spending })

  original = @claim_to_defend(seat, target)
  if @studies.count_by(it => it.defense, (seat.lab.0, target)) > 0 {
    fail error.conflict("a claim can be defended only once", code: "already_defended")
  }

  if group_size < original.result.group_size {
    fail error.conflict("a defense must be as large as the original", code: "too_small")
  }

  // allow(slow-guard): the list has one outcome
  design = Design { cause: original.cause, outcomes: [original.outcome], group_size }
  number = @order_study(seat, design, defends: target)
  @predict(seat, number, original.outcome, original.result.finding)
  number
}

pub fn State.predict(edit self, seat: Seat, number: Int, outcome: Variable, expects: Direction) {
  claim identical(self, State { ..old self, studies: @studies })

  var study = @study(seat, number)
  study.predict(outcome, expects)
  @studies.put(seat.study_key(number), study)
}

pub fn State.shelve(edit self, seat: Seat, number: Int) {
  claim identical(self, State { ..old self, studies: @studies })

  var study = @study(seat, number)
  _ = study.finished_samples()
  if study.fate == :published {
    fail error.conflict("a paper can't be withdrawn", code: "already_published")
  }

  study.fate = :shelved
  @studies.put(seat.study_key(number), study)
}

// Draws the data for every study that's running in this game. Each has a generator of its own, so
// one lab's readings say nothing of another's, or of whether it ran anything.
//
// Returns the defenses among them, which have to get their papers in the same change.
fn State.run_studies(edit self, game_id: Str, night_seed: [u8]) -> List<StudyKey> {
  claim identical(self, State { ..old self, studies: @studies })

  truth = @worlds.get(game_id) else panic("a game is saved with its world")
  var defenses = List<StudyKey>()
  for key in @studies.all_by(it => it.running).under(game_id).keys() {
    invariant every other: StudyKey {
      (@studies.row(other) is none) == ((old @studies).row(other) is none)
    }

    invariant every other: StudyKey {
      if @studies.row(other)?.defends is not none {
        defenses.has(other) or identical(@studies.row(other), (old @studies).row(other))
      }
    }

    var study = @studies.get(key) else panic("an index lists only rows that exist")
    if key.0 != game_id or study.samples is not none { panic("the index lists running studies") }
    var rng = random.new(sha256.sha256(concat([night_seed, "{key.1}/{key.2}"])).load_le64(0))
    study.samples = study.design.run(truth, edit rng)
    if study.defends is not none {
      study.fate = :published
      defenses.push(key)
    }

    @studies.put(key, study)
  }

  defenses
}
