import ./world

pub fn result(finding: Direction) -> Analysis {
  Analysis { samples: 1, group_size: 50, effect: 40.0, p: 0.01, finding }
}

pub fn draft(
  author: Str,
  cause: world.Variable,
  outcome: world.Variable,
  finding: Direction = :raises,
) -> Paper {
  Paper { author, study: 1, day: 2, cause, outcome, result: result(finding), is_planned: false }
}

fn Literature.discover(
  edit self,
  cause: world.Variable,
  outcome: world.Variable,
  builds_on: [Int],
) {
  paper = draft("ann", cause, outcome)
  @add(@claims.size + 1, Paper { ..paper, kind: :discovery(@review_claim(paper, builds_on)) })
}

// 2 and 3 build on 1, 4 builds on both of those, and 5 stands alone.
pub fn diamond() -> Literature {
  var literature = Literature {}
  literature.discover("a", "b", [])
  literature.discover("b", "c", [1])
  literature.discover("b", "d", [1])
  literature.discover("c", "d", [2, 3])
  literature.discover("d", "e", [])
  literature
}

test "the opposite claim isn't scooped, but can't build on the one that it contradicts" {
  opposite = draft("bo", "a", "b", :lowers)
  expect diamond().review_claim(opposite, []) succeeds
  expect diamond().review_claim(opposite, [1]) fails error.Error { status: 400, .. }
}
