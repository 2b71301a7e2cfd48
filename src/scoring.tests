import ./evidence { Analysis, Direction }
import ./literature { diamond, draft, result }
import ./paper { Paper }

fn Literature.retest(edit self, target: Int, finding: Direction, is_planned: Bool = false) {
  @add(99, Paper { ..draft("bo", "a", "b", finding), is_planned, kind: :challenge(target) })
}

fn Literature.defend(edit self, target: Int, finding: Direction, group_size: Int) {
  found = Analysis { ..result(finding), group_size }
  @add(99, Paper {
    ..draft("ann", "a", "b"),
    result: found,
    is_planned: true,
    kind: :defense(target),
  })
}

fn Literature.standings(self) -> List<Int> {
  @claims.map(it => standing(it, public_rulings(@replications)))
}

fn Literature.reputation(self, lab: Str) -> Int {
  Scoreboard(self, public_rulings(@replications)).reputation(lab)
}

test "a failed replication weakens each claim above the original, once" {
  var literature = diamond()
  expect literature.standings() == [10, 14, 14, 18, 10]
  literature.retest(1, :no_effect)
  expect literature.standings() == [5, 12, 12, 16, 10]
  literature.retest(1, :lowers, is_planned: true)
  expect literature.standings() == [-5, 8, 8, 12, 10]
  literature.retest(2, :no_effect)
  expect literature.standings() == [-5, 3, 8, 10, 10]
  expect literature.reputation("ann") == 26 and literature.reputation("bo") == 4
}

test "a replication that holds strengthens only the original" {
  var literature = diamond()
  literature.retest(1, :raises, is_planned: true)
  expect literature.standings() == [20, 14, 14, 18, 10] and literature.reputation("bo") == 2
}

test "a defense answers earlier and later failures of its own claim, and of no other" {
  var literature = diamond()
  literature.retest(1, :no_effect)
  literature.retest(2, :no_effect)
  expect literature.standings() == [5, 7, 12, 14, 10]
  literature.defend(1, :raises, 100)
  expect literature.standings() == [19, 8, 13, 15, 10]
  literature.retest(1, :lowers, is_planned: true)
  expect literature.standings() == [17, 6, 11, 13, 10]
  literature.retest(1, :raises)
  expect literature.standings() == [22, 6, 11, 13, 10]
  expect literature.replications.map(it => is_answered_by_defense(it, literature.replications))
    == [true, false, false, true, false]

  // A defense earns no challenger's points.
  expect literature.reputation("ann") == literature.standings().sum()
  expect literature.reputation("bo") == 5
}

test "a defense answers nothing unless it holds, and is twice as large" {
  (finding, group_size, expected) = each(
    (Direction.raises, 99, [15, 12, 12, 16, 10]),
    (Direction.no_effect, 500, [-5, 8, 8, 12, 10]),
    (Direction.lowers, 500, [-5, 8, 8, 12, 10]),
  )
  var literature = diamond()
  literature.retest(1, :no_effect)
  literature.defend(1, finding, group_size)
  expect literature.standings() == expected
}
