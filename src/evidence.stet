// Significance tests by shuffling, for one sample or for several that are pooled.
//
// A sample's *gap* is the sum of its treated readings less the sum of its controls. If the
// treatment does nothing, any other split of the same subjects was as likely, so the test counts
// how many random splits have a gap at least as wide. To pool samples, it adds up their gaps, and
// also their first shuffles, their second ones and so on. A subject is never shuffled into another
// lab's sample.
import json { Json }
import random

// With the real split, that makes 1,000, so a p-value is a whole number of thousandths.
const shuffles = 999

pub type PValue = Decimal(3)
pub type Points = Decimal(1)

const significance_level: PValue = 0.05

pub type Direction = raises | lowers | no_effect
pub Direction is Json

pub fn direction_of(effect: Int) -> Direction {
  if effect > 0 { :raises } else if effect < 0 { :lowers } else { :no_effect }
}

// One outcome's readings in one study. The seed is drawn with them, so that asking for the test
// again can't give a luckier p-value.
pub data Sample { treated: List<i32>, control: List<i32>, shuffle_seed: u64 }
  where treated.size == control.size and treated.size >= 1

// `group_size` is the number of subjects on each side, over all of the samples.
pub data Evidence { samples: Size, group_size: Size, gap: Int, shuffled_gaps: List<Int> }
  where shuffled_gaps.size == shuffles

// `effect` is the difference between the groups' means. `finding` is no_effect unless the test is
// significant.
pub data Analysis is Json {
  samples: Int,
  group_size: Int,
  effect: Points,
  p: PValue,
  finding: Direction,
}

pub fn Evidence.empty() -> Evidence {
  Evidence { samples: 0, group_size: 0, gap: 0, shuffled_gaps: List.filled(shuffles, 0) }
}

pub fn Sample.gap(self) -> Int {
  @treated.sum(reading => Int(reading)) - @control.sum(reading => Int(reading))
}

pub fn Sample.evidence(self) -> Evidence {
  claim result.samples == 1 and result.group_size == @treated.size and result.gap == @gap()

  group_size = @treated.size
  var subjects = @treated + @control, rng = random.new(@shuffle_seed), shuffled_gaps = List<Int>()
  total = subjects.sum(reading => Int(reading))
  for _ in 0..shuffles {
    // Half of a Fisher-Yates shuffle is enough, since whoever is left over is a control.
    var treated_total = 0
    for at in 0..group_size {
      subjects.swap(at, at + rng.below(subjects.size - at))
      treated_total += subjects[at]
    }

    shuffled_gaps.push(2 * treated_total - total)
  }

  Evidence { samples: 1, group_size, gap: @gap(), shuffled_gaps }
}

pub fn Evidence.add(edit self, other: Evidence) {
  claim is_sum(self, old self, other)

  @samples += other.samples
  @group_size += other.group_size
  @gap += other.gap
  @shuffled_gaps = List.filled_by(shuffles, at => @shuffled_gaps[at] + other.shuffled_gaps[at])
}

// Returns the pool as it would be without one of its parts.
pub fn Evidence.without(self, part: Evidence) -> Evidence {
  claim is_sum(self, result, part)

  Evidence {
    samples: @samples - part.samples,
    group_size: @group_size - part.group_size,
    gap: @gap - part.gap,
    shuffled_gaps: List.filled_by(shuffles, at => @shuffled_gaps[at] - part.shuffled_gaps[at]),
  }
}

// The test is two-sided, and a tie counts against significance. Returns none if there's no sample.
pub fn Evidence.analysis(self) -> Analysis? {
  claim if result is some(found) { describes(found, self) }
  claim if @group_size > 0 and @gap.abs() <= 1 << 50 { result is not none }

  effect = try Points.from_ratio(@gap, @group_size, :half_even)
  p = PValue.units(1 + @shuffled_gaps.count(gap => gap.abs() >= @gap.abs()))
  finding = if p <= significance_level { direction_of(@gap) } else { :no_effect }
  Analysis { samples: @samples, group_size: @group_size, effect, p, finding }
}

pub fn Sample.analysis(self) -> Analysis {
  claim describes(result, @evidence())

  @evidence().analysis() else panic("a sample has subjects")
}

// What README.md says of a result. It has its own numbers, so that it checks the constants too.
pub spec fn describes(found: Analysis, evidence: Evidence) -> Bool {
  as_wide = evidence.shuffled_gaps.count(gap => max(gap, -gap) >= max(evidence.gap, -evidence.gap))
  is_significant = 1 + as_wide <= 50
  rounding = found.effect.units * evidence.group_size - 10 * evidence.gap
  found.samples == evidence.samples
    and found.group_size == evidence.group_size
    and -evidence.group_size <= 2 * rounding <= evidence.group_size
    and found.p.units == 1 + as_wide
    and (found.finding == :raises) == (is_significant and evidence.gap > 0)
    and (found.finding == :lowers) == (is_significant and evidence.gap < 0)
}

pub spec fn is_sum(whole: Evidence, first: Evidence, second: Evidence) -> Bool {
  whole.samples == first.samples + second.samples
    and whole.group_size == first.group_size + second.group_size
    and whole.gap == first.gap + second.gap
    and every at in 0..shuffles {
      whole.shuffled_gaps[at] == first.shuffled_gaps[at] + second.shuffled_gaps[at]
    }
}
