// The field's claims, which of them lean on which, and the standing that each has.
import error
import ./evidence { Direction }
import ./paper { Footing, Paper }

// A claim has the number of the paper that made it.
pub data Claim { number: Int, paper: Paper, footing: Footing }

pub fn Claim.direction(self) -> Direction { @paper.result.finding }

// ## Building on earlier claims

// Returns the footing of a new claim that builds on these.
pub fn footing_on(foundations: [Claim]) -> Footing {
  claim every number: Int {
    result.leans_on.has(number)
      == foundations.any(it => it.number == number or it.footing.leans_on.has(number))
  }

  var leans_on = Set<Int>()
  for foundation in foundations {
    leans_on.add(foundation.number)
    leans_on.add_all(foundation.footing.leans_on)
  }

  Footing { builds_on: foundations.map(it => it.number), leans_on }
}

// A claim can only support one about another question that shares a variable with it.
fn Claim.can_support(self, cause: Str, outcome: Str) -> Bool {
  is_same_question = @paper.cause == cause and @paper.outcome == outcome
  shares_variable = [cause, outcome].any(name => name == @paper.cause or name == @paper.outcome)
  shares_variable and not is_same_question
}

// ## Standing

const claim_points = 10
const points_per_foundation = 4

fn weight(is_planned: Bool) -> Int {
  if is_planned { 2 } else { 1 }
}

pub fn Claim.standing(self) -> Int {
  claim_points * weight(@paper.is_planned) + points_per_foundation * @footing.builds_on.size
}

// ## A whole game's claims

pub data Literature { claims: List<Claim> }

pub fn Literature.find(self, number: Int) -> Claim? {
  @claims.first_where(it => it.number == number)
}

pub fn Literature.reputation(self, lab: Str) -> Int {
  @claims.filter(it => it.paper.author == lab).sum(it => it.standing())
}

// Returns the footing of the claim that this paper would make, or fails with why it can't.
pub fn Literature.review_claim(self, draft: Paper, builds_on: [Int]) -> Footing {
  if draft.result.finding == :no_effect {
    fail error.conflict("a claim needs p of 0.05 or less", code: "not_significant")
  }

  is_scooped = @claims.any(it => {
    it.paper.cause == draft.cause
      and it.paper.outcome == draft.outcome
      and it.direction() == draft.result.finding
  })

  if is_scooped {
    fail error.conflict("that claim has already been made", code: "scooped")
  }

  footing_on(builds_on.map(number => {
    foundation = error.check_field("builds_on", @find(number), "names a claim that doesn't exist")
    if not foundation.can_support(draft.cause, draft.outcome) {
      fail error.bad_request("a foundation must be about a related question", code: "unrelated")
    }

    foundation
  }))
}
