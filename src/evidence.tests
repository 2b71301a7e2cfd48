import ./world

fn sample(treated: [i32], control: [i32]) -> Sample {
  Sample { treated: copy treated, control: copy control, shuffle_seed: 7 }
}

fn drawn(effect: Int, group_size: Size, edit rng: random.Rng) -> Sample {
  Sample {
    treated: List.filled_by(group_size, _ => world.measure(effect, edit rng)),
    control: List.filled_by(group_size, _ => world.measure(0, edit rng)),
    shuffle_seed: rng.next(),
  }
}

fn pooled(samples: [Sample]) -> Analysis {
  var pool = Evidence.empty()
  for each_sample in samples { pool.add(each_sample.evidence()) }
  pool.analysis() else panic("the test gave no sample")
}

test "groups that are far apart get the smallest p-value, in either direction" {
  (high, low) = (List.filled_by(20, i => i32(100 + i)), List.filled_by(20, i => i32(i)))
  expect sample(high, low).analysis()
    == Analysis { samples: 1, group_size: 20, effect: 100.0, p: 0.001, finding: :raises }
  expect sample(low, high).analysis().finding == :lowers
}

test "ties are no evidence, and nor is an empty pool" {
  expect sample([5, 5, 5], [5, 5, 5]).analysis().p == 1.0
  expect sample([900], [0]).analysis().p == 1.0
  expect Evidence.empty().analysis() is none
}

test "p = 0.05 is significant, and 0.051 isn't" {
  (as_wide, finding) = each((49, Direction.lowers), (50, Direction.no_effect))
  shuffled_gaps = List.filled_by(shuffles, at => if at < as_wide { 10 } else { 9 })
  evidence = Evidence { samples: 1, group_size: 10, gap: -10, shuffled_gaps }
  expect evidence.analysis()?.finding == finding
}

// The gap of every way to choose half of these subjects as the treated ones.
fn every_gap(readings: [i32]) -> List<Int> {
  var gaps = List<Int>()
  for choice in 0..(1 << readings.size) {
    var gap = 0, treated = 0
    for at, reading in readings {
      is_treated = (choice >> at) % 2 == 1
      gap += if is_treated { Int(reading) } else { -Int(reading) }
      if is_treated { treated += 1 }
    }

    if 2 * treated == readings.size { gaps.push(gap) }
  }

  gaps
}

// 999 shuffles have a standard error of at most 16 thousandths, so this allows three of those.
test "a pooled p-value is close to the one from trying every split" {
  var rng = random.new(each(0..20))
  (first, second) = (drawn(60, 4, edit rng), drawn(60, 3, edit rng))
  real = [first, second].sum(it => it.treated.sum(x => Int(x)) - it.control.sum(x => Int(x)))
  others = every_gap(second.treated + second.control)
  sums = every_gap(first.treated + first.control).flat_map(gap => others.map(other => gap + other))
  exact = 1_000 * sums.count(gap => gap.abs() >= real.abs()) / sums.size
  expect (pooled([first, second]).p.units - exact).abs() <= 48
}

test "about one study in twenty finds an effect that isn't there" {
  var rng = random.new(1)
  flukes = List.filled_by(600, _ => drawn(0, 10, edit rng).analysis().finding != :no_effect)
  expect 18 <= flukes.count(is_fluke => is_fluke) <= 42
}

// The textbook size for 80% power, when Cohen's d is 0.5.
test "64 subjects a group find a medium effect four times in five" {
  var rng = random.new(1)
  findings = List.filled_by(150, _ => drawn(50, 64, edit rng).analysis().finding)
  expect 108 <= findings.count(finding => finding == :raises) <= 132
}

test "pooling weighs samples by size, and can find what each one misses" {
  expect pooled([sample([40], [0]), sample([0, 0, 0], [0, 0, 0])]).effect == 10.0

  samples = List.filled_by(8, i => Sample { ..sample([11, 12], [1, 2]), shuffle_seed: u64(i) })
  expect samples.all(it => it.analysis().finding == :no_effect)
  expect pooled(samples).finding == :raises and pooled(samples).group_size == 16
}

test "taking a sample out of a pool leaves just the others" (seed: u64) {
  var rng = random.new(seed)
  (first, second) = (drawn(30, 10, edit rng).evidence(), drawn(0, 15, edit rng).evidence())
  var pool = copy first
  pool.add(second)
  expect pool.without(first) == second
}
