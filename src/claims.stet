// The routes that show the field's claims, and how each lab stands.
import error
import json { Json }
import server/http { Request, SignedIn }
import server/verbs { Verbs }
import ./evidence { Analysis, Direction }
import ./journal { lab_name }
import ./literature { Claim, Literature, Replication }
import ./scoring { Ruling, Scoreboard, is_answered_by_defense, public_rulings, standing }
import ./state { database, State }

pub fn add_routes(edit router: http.Router<Text>) {
  router.read("GET /games/:game/claims", list)
  router.read("GET /games/:game/claims/:number", show)
  router.read("GET /games/:game/standings", standings)
}

data ReplicationReply is Json {
  lab: Text,
  group_size: Int,
  held: Bool,
  planned: Bool,
  defense: Bool,
  answered: Bool,
}

pub data ClaimReply is Json {
  number: Int,
  lab: Text,
  cause: Text,
  outcome: Text,
  direction: Direction,
  result: Analysis,
  planned: Bool,
  builds_on: List<Int>,
  leans_on: List<Int>,
  replications: List<ReplicationReply>,
  shaken_by: List<Int>,  // those in `leans_on` that have failed a replication
  standing: Int,
}

pub fn claim_reply(state: State, game_id: Str, literature: Literature, made: Claim) -> ClaimReply {
  reply_under(public_rulings(literature.replications), state, game_id, literature, made)
}

// A list of claims works the rulings out once.
fn reply_under(
  rulings: [Ruling],
  state: State,
  game_id: Str,
  literature: Literature,
  made: Claim,
) -> ClaimReply {
  var own = List<Replication>(), shaken_by = Set<Int>()
  for tried in literature.replications {
    if tried.target == made.number {
      own.push(tried)
    } else if not tried.has_held and made.footing.leans_on.has(tried.target) {
      shaken_by.add(tried.target)
    }
  }

  replications = own.map(tried => ReplicationReply {
    lab: lab_name(state, game_id, tried.lab),
    group_size: tried.group_size,
    held: tried.has_held,
    planned: tried.is_planned,
    defense: tried.is_defense,
    answered: is_answered_by_defense(tried, own),
  })

  ClaimReply {
    number: made.number,
    lab: lab_name(state, game_id, made.paper.author),
    cause: made.paper.cause,
    outcome: made.paper.outcome,
    direction: made.direction(),
    result: made.paper.result,
    planned: made.paper.is_planned,
    builds_on: made.footing.builds_on,
    leans_on: made.footing.leans_on.keys().sorted(),
    replications,
    shaken_by: shaken_by.keys().sorted(),
    standing: standing(made, rulings),
  }
}

pub data ClaimList is Json { claims: List<ClaimReply> }

// This needs no pages, since each question has at most two claims.
fn list(caller: SignedIn<Text>, request: Request, game: Str) -> ClaimList {
  database.read(request, state => claims_for(state, caller.id, game))
}

pub fn claims_for(state: State, member_id: Str, game: Str) -> ClaimList {
  literature = state.literature(state.viewer(game, member_id).game_id)
  rulings = public_rulings(literature.replications)
  ClaimList {
    claims: literature.claims.map(made => reply_under(rulings, state, game, literature, made)),
  }
}

fn show(caller: SignedIn<Text>, request: Request, game: Str, number: Int) -> ClaimReply {
  database.read(request, state => claim_for(state, caller.id, game, number))
}

pub fn claim_for(state: State, member_id: Str, game: Str, number: Int) -> ClaimReply {
  literature = state.literature(state.viewer(game, member_id).game_id)
  claim_reply(state, game, literature, error.found(literature.find(number)))
}

data LabStanding is Json { lab: Text, reputation: Int }
pub data Standings is Json { standings: List<LabStanding> }

fn standings(caller: SignedIn<Text>, request: Request, game: Str) -> Standings {
  database.read(request, state => standings_for(state, caller.id, game))
}

pub fn standings_for(state: State, member_id: Str, game: Str) -> Standings {
  literature = state.literature(state.viewer(game, member_id).game_id)
  scores = Scoreboard(literature, public_rulings(literature.replications))
  labs = state.labs.all().under(game).to_list().map((((_, player), lab)) => {
    LabStanding { lab: lab.name, reputation: scores.reputation(player) }
  })

  Standings { standings: labs.sorted_by(it => (-it.reputation, it.lab[..])) }
}
