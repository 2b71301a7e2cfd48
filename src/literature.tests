import ./world

fn result(finding: Direction) -> Analysis {
  Analysis { samples: 1, group_size: 50, effect: 40.0, p: 0.01, finding }
}

fn draft(
  author: Str,
  cause: world.Variable,
  outcome: world.Variable,
  finding: Direction = :raises,
) -> Paper {
  Paper { author, study: 1, day: 2, cause, outcome, result: result(finding), is_planned: false }
}

fn Literature.discover(
  edit self,
  cause: world.Variable,
  outcome: world.Variable,
  builds_on: [Int],
) {
  paper = draft("ann", cause, outcome)
  @add(@claims.size + 1, Paper { ..paper, kind: :discovery(@review_claim(paper, builds_on)) })
}

fn Literature.retest(edit self, target: Int, finding: Direction, is_planned: Bool = false) {
  @add(99, Paper { ..draft("bo", "a", "b", finding), is_planned, kind: :challenge(target) })
}

fn Literature.standings(self) -> List<Int> { @claims.map(it => it.standing(@replications)) }

// 2 and 3 build on 1, 4 builds on both of those, and 5 stands alone.
fn diamond() -> Literature {
  var field = Literature {}
  field.discover("a", "b", [])
  field.discover("b", "c", [1])
  field.discover("b", "d", [1])
  field.discover("c", "d", [2, 3])
  field.discover("d", "e", [])
  field
}

test "a failed replication weakens each claim above the original, once" {
  var field = diamond()
  expect field.standings() == [10, 14, 14, 18, 10]
  field.retest(1, :no_effect)
  expect field.standings() == [5, 12, 12, 16, 10]
  field.retest(1, :lowers, is_planned: true)
  expect field.standings() == [-5, 8, 8, 12, 10]
  field.retest(2, :no_effect)
  expect field.standings() == [-5, 3, 8, 10, 10]
  expect field.reputation("ann") == 26 and field.reputation("bo") == 4
}

test "a replication that holds strengthens only the original" {
  var field = diamond()
  field.retest(1, :raises, is_planned: true)
  expect field.standings() == [20, 14, 14, 18, 10] and field.reputation("bo") == 2
}

test "the opposite claim isn't scooped, but can't build on the one that it contradicts" {
  opposite = draft("bo", "a", "b", :lowers)
  expect diamond().review_claim(opposite, []) succeeds
  expect diamond().review_claim(opposite, [1]) fails error.Error { status: 400, .. }
}
