// The stored data, and the rules that every change to it has to follow.
part access
part lifecycle
part notebooks
part publishing
part read_literature
part secrecy
part unsealing
part rules/game_rules
part rules/study_rules
part rules/paper_rules
part rules/defense_rules
part rules/pool_rules

import error
import random
import sha256
import server/saved_state { Tx }
import server/store
import ./evidence { Direction, Evidence, Sample }
import ./game { Game, Lab, LabKey }
import ./literature { Claim, Literature, Replication }
import ./paper { Footing, Paper }
import ./pools { Entry, Pools, QuestionKey, SampleKey, sample_key }
import ./study { Design, GroupSize, Study }
import ./world { Variable, World }

pub data GameIndexes { instructor: store.Index<Text>, day_ends: store.Due }

pub GameIndexes is store.Indexes<Text, Game> {
  fn add_keys(edit self, _id: Text, game: Game) {
    @instructor.add(game.instructor)
    @day_ends.add(game.day_ends_at)
  }
}

pub data LabIndexes { member: store.Index<Text> }

pub LabIndexes is store.Indexes<LabKey, Lab> {
  fn add_keys(edit self, key: LabKey, _lab: Lab) { @member.add(key.1) }
}

// A LabKey, and the study's number within that lab.
pub type StudyKey = (Text, Text, Int)

pub data StudyIndexes {
  running: store.Index<LabKey>,
  defense: store.Index<PaperKey>,  // by the claim that it defends
}

pub StudyIndexes is store.Indexes<StudyKey, Study> {
  fn add_keys(edit self, key: StudyKey, study: Study) {
    if study.samples is none { @running.add(study.lab) }
    if study.defends is some(target) { @defense.add((key.0, target)) }
  }
}

// A game's id, and the paper's number within that game.
pub type PaperKey = (Text, Int)

pub data PaperIndexes {
  debate: store.Index<Text>,                   // each game's papers that bear on standing
  challenger: store.Index<(Text, Int, Text)>,  // by game, claim and author
}

pub PaperIndexes is store.Indexes<PaperKey, Paper> {
  fn add_keys(edit self, key: PaperKey, paper: Paper) {
    if paper.kind is not :note { @debate.add(key.0) }
    if paper.kind is :challenge(target) { @challenger.add((key.0, target, paper.author)) }
  }
}

pub data DrawerIndexes { due: store.Due }

pub DrawerIndexes is store.Indexes<LabKey, Moment> {
  fn add_keys(edit self, _lab: LabKey, since: Moment) { @due.add(since) }
}

// Everyone in a game may see its `pub` rows. The rest are secret, and are only handed out in
// return for one of the checks in access.stet.
pub type State {
  pub readonly games: store.Table<Text, Game, store.InMemory, GameIndexes> = store.Table(),
  pub labs: store.Table<LabKey, Lab, store.InMemory, LabIndexes> = store.Table(),
  pub papers: store.Table<PaperKey, Paper, store.InMemory, PaperIndexes> = store.Table(),
  pub published: Pools = Pools {},
  // These two are empty for a game until its reveal. Each lab then waits in the second for its
  // shelved samples to be added to the first.
  pub shelved: Pools = Pools {},
  pub drawers_to_open: store.Table<LabKey, Moment, store.InMemory, DrawerIndexes> = store.Table(),
  worlds: store.Table<Text, World> = store.Table(),  // by game
  studies: store.Table<StudyKey, Study, store.InMemory, StudyIndexes> = store.Table(),
  spending: store.Table<LabKey, Size> = store.Table(),
}

pub State is store.Tables

pub const database = saved_state.Database<State>.new()

pub State is saved_state.Stored {
  keeps_members = true

  // This runs after every change, whichever route or job made it. The rules are in rules/, by
  // subject. They don't call the code by which a route decides what's allowed, so that one slip
  // can't change both.
  fn rules(before: State, after: State, edit tx: Tx) {
    // A new table won't compile until it's listed here, as a reminder to give it rules.
    State {
      games: _,
      labs: _,
      papers: _,
      published,
      shelved,
      drawers_to_open: _,
      worlds: _,
      studies,
      spending: _,
    } = after

    keep_game_rules(before, after, edit tx)
    keep_study_rules(before, after, edit tx)
    keep_paper_rules(before, after, edit tx)
    keep_defense_rules(before, after, edit tx)
    keep_pool_rules(before, after, edit tx)

    // This last rule is only proved, since checking it would shuffle every sample a second time. It
    // has to stay in this function: without a `proved require` of its own, this couldn't pass the
    // ones above on to be proved of each route and job (`stet doc 18.2`).
    if not tx.skips_proof {
      proved require shuffles_add_up(published, before.published, studies)
      proved require shuffles_add_up(shelved, before.shelved, studies)
    }
  }
}

fn State.is_over(self, game_id: Str) -> Bool { @games.get(game_id)?.is_revealed == true }
