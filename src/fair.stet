// What balancing may and may not change, and the check that every result has to pass.
import ./dot { Dot }
import ./lock { is_kept, lock_on }
import ./measure { Measure }
import ./pair { Pair, Side, is_within_one_percent }
import ./verdict { is_balanced, unbalanced_measures }

// Balancing shrinks no dot below this, though m and edits by hand may go down to `dot.min_radius`.
pub const min_balancing_radius = 100

// How far a radius may be from the old one times its panel's factor.
const radius_slack = 2

// Each dot allows a range of factors, and one factor suits them all if every two ranges overlap.
spec fn is_resized_alike(before: [Dot], after: [Dot]) -> Bool {
  after.size == before.size and every i in 0..before.size {
    (after[i].radius >= 100 or after[i].radius >= before[i].radius) and every j in 0..before.size {
      (after[i].radius - 2) * before[j].radius <= (after[j].radius + 2) * before[i].radius
    }
  }
}

pub spec fn is_fair_reshaping(before: Pair, after: Pair, locked: Measure?) -> Bool {
  (if before.left.dots.size == before.right.dots.size { after == before })
    and is_resized_alike(before.left.dots, after.left.dots)
    and is_resized_alike(before.right.dots, after.right.dots)
    and after.asked == before.asked
    and (every measure: Measure {
      if (before.asked.has(measure) or locked == measure)
          and is_within_one_percent(before, measure) {
        is_within_one_percent(after, measure)
      }
    })
    and if locked is some(kept) {
      is_kept(before.left, after.left, kept) and is_kept(before.right, after.right, kept)
    }
}

// No measure has lost its balance, and one at least has gained it.
pub spec fn is_better_balanced(before: [Pair], after: [Pair]) -> Bool {
  (every measure: Measure {
    if is_balanced(before, measure) { is_balanced(after, measure) }
  })
    and any measure: Measure {
      is_balanced(after, measure) and not is_balanced(before, measure)
    }
}

// All that's promised of a change that balancing makes.
pub spec fn is_fair_gain(before: [Pair], after: [Pair], locked: Measure?) -> Bool {
  after.size == before.size
    and (every i in 0..before.size { is_fair_reshaping(before[i], after[i], locked) })
    and is_better_balanced(before, after)
}

pub fn allows_set(before: [Pair], after: [Pair], locked: Measure?) -> Bool {
  claim if result { is_fair_gain(before, after, locked) }

  if after.size != before.size { return false }
  for i, pair in before {
    if not allows(pair, after[i], locked) { return false }
  }

  (was_uneven, is_uneven) = (unbalanced_measures(before), unbalanced_measures(after))
  is_uneven.all(measure => was_uneven.has(measure))
    and was_uneven.any(measure => not is_uneven.has(measure))
}

pub fn allows(before: Pair, after: Pair, locked: Measure?) -> Bool {
  claim if result { is_fair_reshaping(before, after, locked) }

  if after == before { return true }
  before.larger_side() is not none
    and after.asked == before.asked
    and Measure.all.all(measure => {
      not must_stay_matched(before, measure, locked) or after.status(measure) == :matched
    })
    and allows_panel(before, after, :left, locked)
    and allows_panel(before, after, :right, locked)
}

pub fn must_stay_matched(pair: Pair, measure: Measure, locked: Measure?) -> Bool {
  (pair.asked.has(measure) or locked == measure) and pair.status(measure) == :matched
}

fn allows_panel(before: Pair, after: Pair, side: Side, locked: Measure?) -> Bool {
  if locked is some(kept) and lock_on(before, side, kept) is some(lock) {
    if not lock.holds_in(after.panel(side)) { return false }
  }

  allows_radii(before.panel(side).dots, after.panel(side).dots)
}

fn allows_radii(before: [Dot], after: [Dot]) -> Bool {
  claim result == is_resized_alike(before, after)

  if after.size != before.size { return false }
  for i in 0..before.size {
    (was, now) = (before[i].radius, after[i].radius)
    if now < min(was, min_balancing_radius) { return false }
    for j in 0..before.size {
      if (now - radius_slack) * before[j].radius > (after[j].radius + radius_slack) * was {
        return false
      }
    }
  }

  true
}
