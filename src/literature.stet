// A game's claims and their replications, as its papers state them. src/scoring.stet says what
// they're worth.
part peer_review

import error
import ./evidence { Analysis, Direction, Points }
import ./paper { Footing, Paper }

// A claim has the number of the paper that made it.
pub data Claim { number: Int, paper: Paper, footing: Footing }

pub fn Claim.direction(self) -> Direction { @paper.result.finding }

// A smaller study would fail too often by chance, which would make sabotage cheap.
pub fn Claim.is_fairly_tested_by(self, result: Analysis) -> Bool {
  result.group_size >= @paper.result.group_size
}

pub fn Claim.holds_in(self, result: Analysis) -> Bool { result.finding == @direction() }

// A published challenge to the claim numbered `target`, or its defense. `paper` is its own number.
pub data Replication {
  paper: Int,
  lab: Text,
  target: Int,
  day: Size,
  group_size: Size,
  effect: Points,
  has_held: Bool,
  is_planned: Bool,
  is_defense: Bool,
}

pub data Literature { claims: List<Claim> = [], replications: List<Replication> = [] }

pub fn Literature.find(self, number: Int) -> Claim? {
  @claims.first_where(it => it.number == number)
}

// How many claims and replications come from the paper with this number.
pub spec fn Literature.uses_of(self, number: Int) -> Int {
  opaque
  @claims.count(it => it.number == number) + @replications.count(it => it.paper == number)
}

// A claim has to be added before its replications.
pub fn Literature.add(edit self, number: Int, paper: Paper) {
  claim every other: Int {
    @uses_of(other) - (old self).uses_of(other)
      == if other == number and paper.kind is not :note { 1 } else { 0 }
  }

  match paper.kind {
    :note => {}
    :discovery(footing) => @claims.push(Claim { number, paper, footing })
    :challenge(target) | :defense(target) => {
      original = @find(target) else panic("a replication comes after its claim")
      @replications.push(Replication {
        paper: number,
        lab: paper.author,
        target,
        day: paper.day,
        group_size: paper.result.group_size,
        effect: paper.result.effect,
        has_held: original.holds_in(paper.result),
        is_planned: paper.is_planned,
        is_defense: paper.kind is :defense(_),
      })
    }
  }
}
