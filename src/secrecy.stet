// Proofs that private work and the true effects don't show before the reveal. Nothing calls this.
//
// Each makes some replies, changes a secret, and makes them again. So a GET's handler should only
// pass its inputs to a function that's listed here, and a new one has to be added.
part of state

import ./claims
import ./games
import ./journal
import ./labs
import ./paging { Cursor }
import ./report
import ./studies

fn State.replace_secrets(edit self, other: State) {
  @studies = copy other.studies
  @spending = copy other.spending
  @worlds = copy other.worlds
  @shelved = copy other.shelved
  @drawers_to_open = copy other.drawers_to_open
}

// Every standing and reputation is worked out from the Literature, which stays the same if
// all of the studies, the spending and the worlds are replaced.
pub fn standing_ignores_secrets(edit state: State, other: State, game_id: Str) -> ProofOnly<Bool>
    fails nothing {
  claim result

  before = state.literature(game_id)
  state.replace_secrets(other)
  after = state.literature(game_id)
  proof_only(identical(before, after))
}

// Who sends a GET, and every input that one can have.
pub data Asked { member_id: Text, game: Text, number: Int, cursor: Cursor }

// A refusal can give a secret away too.
type Outcome<T> = replied(T) | refused(error.Error)

fn outcome<T>(reply: fn() -> T fails error.Error) -> Outcome<T> {
  :replied(reply() catch refusal { return :refused(refusal) })
}

// ## The public record

data PublicReplies {
  games: Outcome<games.GameList>,
  game: Outcome<games.GameReply>,
  labs: Outcome<labs.LabList>,
  papers: Outcome<journal.PaperList>,
  evidence: Outcome<journal.PoolList>,
  claims: Outcome<claims.ClaimList>,
  one_claim: Outcome<claims.ClaimReply>,
  standings: Outcome<claims.Standings>,
}

fn public_replies(state: State, asked: Asked) -> PublicReplies {
  Asked { member_id, game, number, cursor } = asked
  PublicReplies {
    games: outcome(() => games.games_for(state, member_id, cursor)),
    game: outcome(() => games.game_for(state, member_id, game)),
    labs: outcome(() => labs.labs_for(state, member_id, game)),
    papers: outcome(() => journal.papers_for(state, member_id, game, cursor)),
    evidence: outcome(() => journal.evidence_for(state, member_id, game)),
    claims: outcome(() => claims.claims_for(state, member_id, game)),
    one_claim: outcome(() => claims.claim_for(state, member_id, game, number)),
    standings: outcome(() => claims.standings_for(state, member_id, game)),
  }
}

pub fn public_record_ignores_secrets(
  edit state: State,
  other: State,
  asked: Asked,
) -> ProofOnly<Bool> fails nothing {
  claim result

  before = public_replies(state, asked)
  state.replace_secrets(other)
  after = public_replies(state, asked)
  proof_only(identical(before, after))
}

// ## The report

// Both of the report's routes refuse, in the same words whatever the secrets are.
pub fn report_is_sealed(edit state: State, other: State, asked: Asked) -> ProofOnly<Bool>
    fails nothing {
  claim result

  if state.games.get(asked.game)?.is_revealed == true { return proof_only(true) }
  before = report_replies(state, asked)
  state.replace_secrets(other)
  after = report_replies(state, asked)
  proof_only(before is (:refused(_), :refused(_)) and identical(before, after))
}

fn report_replies(
  state: State,
  asked: Asked,
) -> (Outcome<report.Report?>, Outcome<report.ShelvedList>) {
  Asked { member_id, game, cursor, .. } = asked
  (
    outcome(() => report.report_for(state, member_id, game)),
    outcome(() => report.shelved_for(state, member_id, game, cursor)),
  )
}

// ## A lab's own work

data NotebookReplies {
  budget: Outcome<studies.Budget>,
  study: Outcome<studies.StudyReply>,
  readings: Outcome<Map<Text, studies.Readings>>,
}

fn notebook_replies(state: State, asked: Asked) -> NotebookReplies {
  Asked { member_id, game, number, .. } = asked
  NotebookReplies {
    budget: outcome(() => studies.budget_for(state, member_id, game)),
    study: outcome(() => studies.study_for(state, member_id, game, number)),
    readings: outcome(() => studies.readings_for(state, member_id, game, number)),
  }
}

// Once its data is drawn, a lab learns of the truth only from that.
pub fn notebook_ignores_truth(edit state: State, other: State, asked: Asked) -> ProofOnly<Bool>
    fails nothing {
  claim result

  before = (notebook_replies(state, asked), study_list(state, asked))
  state.worlds = copy other.worlds
  after = (notebook_replies(state, asked), study_list(state, asked))
  proof_only(identical(before, after))
}

fn study_list(state: State, asked: Asked) -> Outcome<studies.StudyList> {
  outcome(() => studies.studies_for(state, asked.member_id, asked.game, asked.cursor))
}

// Another lab may add or change any study, and spend anything, and the reveal may have put anything
// in the shelved pool. This leaves out the list of a lab's studies, since a proof can't tell that a
// walk of a changed table finds the same rows.
pub fn notebook_ignores_rivals(
  edit state: State,
  other: State,
  asked: Asked,
  key: StudyKey,
  changed: Study,
  spent: Size,
) -> ProofOnly<Bool> fails nothing {
  claim result

  if key.0 == asked.game and key.1 == asked.member_id { return proof_only(true) }
  before = notebook_replies(state, asked)
  state.studies.put(key, changed)
  state.spending.put((key.0, key.1), spent)
  state.shelved = copy other.shelved
  state.drawers_to_open = copy other.drawers_to_open
  after = notebook_replies(state, asked)
  proof_only(identical(before, after))
}

// A lab's evidence depends on no secret but its own studies, before the reveal or after. This is
// apart from the other replies, since one proof of them all takes too long.
pub fn own_evidence_ignores_secrets(
  edit state: State,
  other: State,
  asked: Asked,
  key: StudyKey,
  changed: Study,
) -> ProofOnly<Bool> fails nothing {
  claim result

  if key.0 == asked.game and key.1 == asked.member_id { return proof_only(true) }
  before = outcome(() => studies.own_evidence_for(state, asked.member_id, asked.game))
  state.studies.put(key, changed)
  state.spending = copy other.spending
  state.worlds = copy other.worlds
  state.shelved = copy other.shelved
  state.drawers_to_open = copy other.drawers_to_open
  after = outcome(() => studies.own_evidence_for(state, asked.member_id, asked.game))
  proof_only(identical(before, after))
}
