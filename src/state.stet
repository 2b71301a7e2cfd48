// The stored data, and the rules that every change to it has to follow.
part access
part bookkeeping
part fair_play
part lifecycle
part notebooks
part publishing
part read_literature
part secrecy
part unsealing
part rules/game_rules
part rules/study_rules

import error
import random
import sha256
import server/saved_state { Tx }
import server/store
import ./evidence { Direction, Sample }
import ./game { Game, Lab, LabKey }
import ./literature { Claim, Literature, Replication }
import ./paper { Footing, Paper }
import ./pools { Entry, Pools, QuestionKey, SampleKey }
import ./study { Design, GroupSize, Study }
import ./world { Variable, World }

pub data GameIndexes { instructor: store.Index<Text>, day_ends: store.Due }

pub GameIndexes is store.Indexes<Text, Game> {
  fn add_keys(edit self, _id: Text, game: Game) {
    @instructor.add(game.instructor)
    @day_ends.add(game.day_ends_at)
  }
}

pub data LabIndexes { member: store.Index<Text> }

pub LabIndexes is store.Indexes<LabKey, Lab> {
  fn add_keys(edit self, key: LabKey, _lab: Lab) { @member.add(key.1) }
}

// A LabKey, and the study's number within that lab.
pub type StudyKey = (Text, Text, Int)

pub data StudyIndexes {
  running: store.Index<LabKey>,
  defense: store.Index<PaperKey>,  // by the claim that it defends
}

pub StudyIndexes is store.Indexes<StudyKey, Study> {
  fn add_keys(edit self, key: StudyKey, study: Study) {
    if study.samples is none { @running.add(study.lab) }
    if study.defends is some(target) { @defense.add((key.0, target)) }
  }
}

// A game's id, and the paper's number within that game.
pub type PaperKey = (Text, Int)

pub data PaperIndexes {
  debate: store.Index<Text>,                   // each game's papers that bear on standing
  challenger: store.Index<(Text, Int, Text)>,  // by game, claim and author
}

pub PaperIndexes is store.Indexes<PaperKey, Paper> {
  fn add_keys(edit self, key: PaperKey, paper: Paper) {
    if paper.kind is not :note { @debate.add(key.0) }
    if paper.kind is :challenge(target) { @challenger.add((key.0, target, paper.author)) }
  }
}

pub data DrawerIndexes { due: store.Due }

pub DrawerIndexes is store.Indexes<LabKey, Moment> {
  fn add_keys(edit self, _lab: LabKey, since: Moment) { @due.add(since) }
}

// Everyone in a game may see its `pub` rows. The rest are secret, and are only handed out in
// return for one of the checks in access.stet.
pub type State {
  pub readonly games: store.Table<Text, Game, store.InMemory, GameIndexes> = store.Table(),
  pub labs: store.Table<LabKey, Lab, store.InMemory, LabIndexes> = store.Table(),
  pub papers: store.Table<PaperKey, Paper, store.InMemory, PaperIndexes> = store.Table(),
  pub published: Pools = Pools {},
  // These two are empty for a game until its reveal. Each lab then waits in the second for its
  // shelved samples to be added to the first.
  pub shelved: Pools = Pools {},
  pub drawers_to_open: store.Table<LabKey, Moment, store.InMemory, DrawerIndexes> = store.Table(),
  worlds: store.Table<Text, World> = store.Table(),  // by game
  studies: store.Table<StudyKey, Study, store.InMemory, StudyIndexes> = store.Table(),
  spending: store.Table<LabKey, Size> = store.Table(),
}

pub State is store.Tables

pub const database = saved_state.Database<State>.new()

pub State is saved_state.Stored {
  keeps_members = true

  // This runs after every change, whichever route or job made it.
  fn rules(before: State, after: State, edit tx: Tx) {
    // A new table won't compile until it's listed here.
    State {
      games: _,
      labs: _,
      papers,
      published,
      shelved,
      drawers_to_open: _,
      worlds: _,
      studies,
      spending: _,
    } = after

    keep_game_rules(before, after, edit tx)

    keep_study_rules(before, after, edit tx)

    true_papers = papers.all_changes(before.papers, ((game_id, _), was, now) => {
      was is none
        and now is some(paper)
        and (paper.author == tx.user_id or paper.kind is :defense(_))
        and studies.get((game_id, paper.author, paper.study)) is some(study)
        and reports(paper, study)
    })

    kept_papers = tx.keeps_rule("a paper is final, and is true to its study", true_papers)
    proved require kept_papers

    sound_claims = papers.all_changes(before.papers, ((game_id, _), _, now) => match now?.kind {
      some(:discovery(footing)) =>
        now?.result.finding != :no_effect and before.gives_footing(game_id, footing)
      _ => true
    })

    kept_claims =
      tx.keeps_rule("a claim is significant, and leans on its foundations", sound_claims)
    proved require kept_claims

    fair_challenges = papers.all_changes(before.papers, ((game_id, _), _, now) => {
      paper = now else return true
      :challenge(target) = paper.kind else return true
      before.papers.get((game_id, target)) is some(original)
        and may_challenge(paper, original)
        and papers.count_by(it => it.challenger, (game_id, target, paper.author)) == 1
    })

    kept_challenges = tx.keeps_rule("a challenge is fair, and is its lab's first", fair_challenges)
    proved require kept_challenges

    fair_defenses = studies.all_changes(before.studies, ((game_id, _, _), was, now) => {
      if was is not none { return now?.defends == was?.defends }
      study = now else return true
      target = study.defends else return true
      before.papers.get((game_id, target)) is some(original)
        and may_defend(study, original)
        and studies.count_by(it => it.defense, (game_id, target)) == 1
    })

    kept_defenses =
      tx.keeps_rule("a defense is ordered as one, is fair, and is its claim's first", fair_defenses)
    proved require kept_defenses

    never_held_back = studies.all_changes(before.studies, (key, was, now) => {
      gets_data = was?.samples is none and now?.samples is not none
      now?.defends is none or not gets_data or after.has_defense_paper(key)
    })

    kept_promises = tx.keeps_rule("a defense is published as its data is drawn", never_held_back)
    proved require kept_promises

    only_promised = papers.all_changes(before.papers, ((game_id, number), _, now) => {
      paper = now else return true
      :defense(target) = paper.kind else return true
      key: StudyKey = (game_id, paper.author, paper.study)
      studies.get(key) is some(study)
        and study.defends == target
        and after.first_paper_on(key, study) == number
    })

    kept_only_promised = tx.keeps_rule(
      "a defense paper is the first on a study that was ordered as one",
      only_promised,
    )
    proved require kept_only_promised

    // That its study is published isn't enough, since the outcomes that it left out are shelved.
    only_published = published.entries.all_changes(before.published.entries, (key, _, now) => {
      now is some(entry) and after.is_pooled_by_paper(key, entry)
    })

    kept_only_published = tx.keeps_rule("a sample is pooled only by its paper", only_published)
    proved require kept_only_published

    all_pooled = papers.all_changes(before.papers, ((game_id, _), _, now) => {
      now is some(paper)
        and published.entries.has((game_id, paper.cause, paper.outcome, paper.author, paper.study))
    })

    kept_all_pooled = tx.keeps_rule("every paper's sample is pooled", all_pooled)
    proved require kept_all_pooled

    only_shelved = shelved.entries.all_changes(before.shelved.entries, (key, _, now) => {
      before.is_over(key.0)
        and not published.entries.has(key)
        and studies.get((key.0, key.3, key.4)) is some(study)
        and now is some(entry)
        and is_from(study, key, entry)
    })

    kept_only_shelved =
      tx.keeps_rule("an unpublished sample is pooled only after the reveal", only_shelved)
    proved require kept_only_shelved

    counted_once =
      published.counts_each_once(before.published) and shelved.counts_each_once(before.shelved)
    kept_counted_once = tx.keeps_rule("a pool counts each of its samples once", counted_once)
    proved require kept_counted_once

    // To check this on each change, the server would have to shuffle every sample a second time.
    if not tx.skips_proof {
      proved require shuffles_add_up(published, before.published, studies)
      proved require shuffles_add_up(shelved, before.shelved, studies)
    }
  }
}

fn State.is_over(self, game_id: Str) -> Bool { @games.get(game_id)?.is_revealed == true }

fn reports(paper: Paper, study: Study) -> Bool {
  was_predicted = study.prediction is some(prediction)
    and prediction.is_in_advance
    and prediction.outcome == paper.outcome
    and (paper.kind is not :discovery(_) or prediction.expects == paper.result.finding)
  study.fate == :published
    and study.design.cause == paper.cause
    and paper.is_planned == was_predicted
    and study.samples?.get(paper.outcome) is some(sample)
    and paper.result == sample.analysis()
}

fn State.is_pooled_by_paper(self, key: SampleKey, entry: Entry) -> Bool {
  entry.paper is some(number)
    and @papers.get((key.0, number)) is some(paper)
    and (paper.cause, paper.outcome, paper.author, paper.study) == (key.1, key.2, key.3, key.4)
    and @studies.get((key.0, key.3, key.4)) is some(study)
    and study.fate == :published
    and is_from(study, key, entry)
}

fn is_from(study: Study, key: SampleKey, entry: Entry) -> Bool {
  study.design.cause == key.1
    and study.samples is some(samples)
    and samples.get(key.2) is some(sample)
    and entry.group_size == sample.treated.size
    and entry.gap == sample.gap()
}
