// Decides whether a new paper may make a claim, or challenge one.
part of literature

// Returns the footing of the claim that this paper would make, or fails with why it can't.
pub fn Literature.review_claim(self, draft: Paper, builds_on: [Int]) -> Footing {
  claim if succeeds { result.builds_on == builds_on }
  claim if succeeds {
    every number in builds_on { @find(number) is not none }
  }

  claim if succeeds {
    every other: Int {
      result.leans_on.has(other) == builds_on.any(number => {
        number == other or (@find(number) is some(lower) and lower.footing.leans_on.has(other))
      })
    }
  }

  if draft.result.finding == :no_effect {
    fail error.conflict("a claim needs p of 0.05 or less", code: "not_significant")
  }

  is_scooped = @claims.any(it => {
    it.paper.cause == draft.cause
      and it.paper.outcome == draft.outcome
      and it.direction() == draft.result.finding
  })

  if is_scooped {
    fail error.conflict("that claim has already been made", code: "scooped")
  }

  footing_on(builds_on.map(number => {
    foundation = error.check_field("builds_on", @find(number), "names a claim that doesn't exist")
    if not foundation.can_support(draft.cause, draft.outcome) {
      fail error.bad_request("a foundation must be about a related question", code: "unrelated")
    }

    foundation
  }))
}

// Returns the footing of a new claim that builds on these.
pub fn footing_on(foundations: [Claim]) -> Footing {
  claim result.builds_on == foundations.map(it => it.number)
  claim every number: Int {
    result.leans_on.has(number)
      == foundations.any(it => it.number == number or it.footing.leans_on.has(number))
  }

  var leans_on = Set<Int>()
  for foundation in foundations {
    leans_on.add(foundation.number)
    leans_on.add_all(foundation.footing.leans_on)
  }

  Footing { builds_on: foundations.map(it => it.number), leans_on }
}

// A claim can only support one about another question that shares a variable with it.
fn Claim.can_support(self, cause: Str, outcome: Str) -> Bool {
  is_same_question = @paper.cause == cause and @paper.outcome == outcome
  shares_variable = [cause, outcome].any(name => name == @paper.cause or name == @paper.outcome)
  shares_variable and not is_same_question
}

// Fails with the reason, unless this paper may challenge the claim.
pub fn Literature.review_challenge(self, draft: Paper, original: Claim) {
  claim succeeds
    == (draft.author != original.paper.author
      and draft.cause == original.paper.cause
      and draft.result.group_size >= original.paper.result.group_size
      and every tried in @replications {
        tried.lab != draft.author or tried.target != original.number
      })

  if draft.author == original.paper.author {
    fail error.conflict("a lab can't challenge its own claim", code: "own_claim")
  }

  if draft.cause != original.paper.cause {
    fail error.bad_request("the study is about another cause", code: "other_cause")
  }

  if not original.is_fairly_tested_by(draft.result) {
    fail error.conflict("a replication must be as large as the original", code: "too_small")
  }

  if @replications.any(it => it.lab == draft.author and it.target == original.number) {
    fail error.conflict("a lab can challenge a claim only once", code: "already_challenged")
  }
}
