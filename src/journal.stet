// The routes that show the public record: papers and pooled evidence.
import json { Json }
import server/http { Request, SignedIn }
import server/verbs { Verbs }
import ./evidence { Analysis }
import ./paging { Cursor }
import ./paper { Paper }
import ./state { database, State }

pub fn add_routes(edit router: http.Router<Text>) {
  router.read("GET /games/:game/papers", list_papers)
  router.read("GET /games/:game/evidence", list_evidence)
}

pub fn lab_name(state: State, game_id: Str, member_id: Str) -> Text {
  state.labs.get((game_id, member_id))?.name else panic("a lab is never removed")
}

pub data PaperReply is Json {
  number: Int,
  kind: Text,
  lab: Text,
  day: Int,
  cause: Text,
  outcome: Text,
  result: Analysis,
  planned: Bool,
  challenges: Int?,  // the claim's number
  defends: Int?,     // the same
}

pub fn paper_reply(state: State, game_id: Str, number: Int) -> PaperReply {
  paper: Paper = state.papers.get((game_id, number)) else panic("a paper is never removed")
  PaperReply {
    number,
    kind: match paper.kind {
      :note => "note"
      :discovery(_) => "claim"
      :challenge(_) => "challenge"
      :defense(_) => "defense"
    },
    lab: lab_name(state, game_id, paper.author),
    day: paper.day,
    cause: paper.cause,
    outcome: paper.outcome,
    result: paper.result,
    planned: paper.is_planned,
    challenges: if paper.kind is :challenge(target) { target } else { none },
    defends: if paper.kind is :defense(target) { target } else { none },
  }
}

pub data PaperList { papers: List<PaperReply>, next: Text? }
PaperList is Json { writes_null = true }

fn list_papers(caller: SignedIn<Text>, request: Request, game: Str, cursor: Cursor) -> PaperList {
  database.read(request, state => papers_for(state, caller.id, game, cursor))
}

pub fn papers_for(state: State, member_id: Str, game: Str, cursor: Cursor) -> PaperList {
  papers = state.papers.all().under(state.viewer(game, member_id).game_id)
  page =
    papers.page<PaperReply>(cursor.from, 100, ((_, number), _) => paper_reply(state, game, number))
  PaperList { papers: page.items, next: page.next }
}

// `papers` has one paper for each sample.
data PoolReply is Json { cause: Text, outcome: Text, pooled: Analysis, papers: List<Int> }
pub data PoolList is Json { evidence: List<PoolReply> }

fn list_evidence(caller: SignedIn<Text>, request: Request, game: Str) -> PoolList {
  database.read(request, state => evidence_for(state, caller.id, game))
}

pub fn evidence_for(state: State, member_id: Str, game: Str) -> PoolList {
  pools = state.published.totals.all().under(state.viewer(game, member_id).game_id).to_list()
  evidence = pools.map(((question, pool)) => {
    pooled = pool.analysis() else panic("a pool is saved with its first sample")
    PoolReply {
      cause: question.1,
      outcome: question.2,
      pooled,
      papers: state.published.papers(question),
    }
  })

  PoolList { evidence }
}
