// Adjusts one panel of a pair toward the other, and says what that may and may not change.
import ./lock { Lock }
import ./measure { Measure }
import ./pair { Pair, Side, is_within_one_percent }
import ./panel { Panel }
import ./search { Goal, closest }

spec fn is_no_further_apart(before: Pair, after: Pair, measure: Measure) -> Bool {
  if before.left.value(measure) is some(a) and before.right.value(measure) is some(b) {
    after.left.value(measure) is some(c)
      and after.right.value(measure) is some(d)
      and (c - d).abs() <= (a - b).abs()
  }
}

// The measure has moved by no more than 0.1%.
spec fn is_kept(before: Panel, after: Panel, measure: Measure) -> Bool {
  if before.value(measure) is some(was) {
    after.value(measure) is some(now) and 999 * was <= 1000 * now <= 1001 * was
  }
}

// The result's `status` says whether the match was reached. If the measure to match is the locked
// one, it's the other panel that keeps its value.
pub fn adjusted(pair: Pair, side: Side, measure: Measure, locked: Measure? = none) -> Pair {
  claim result.left.dots.size == pair.left.dots.size
  claim result.right.dots.size == pair.right.dots.size
  claim if side is :left { result.right == pair.right } else { result.left == pair.left }
  claim is_no_further_apart(pair, result, measure)
  claim if locked is some(kept) and kept != measure {
    is_kept(pair.left, result.left, kept) and is_kept(pair.right, result.right, kept)
  }

  // Matching a second measure never costs the first, if that's locked.
  claim if locked is some(kept) and is_within_one_percent(pair, kept) {
    is_within_one_percent(result, kept)
  }

  // So a miss is reported as not reached, and earlier requests aren't forgotten.
  claim result.asked.has(measure) and every earlier in pair.asked { result.asked.has(earlier) }

  var asking = pair
  asking.asked.push_unique(measure)
  value = pair.panel(side.other()).value(measure) else return asking
  lock = if locked is some(kept) and kept != measure { lock_on(pair, side, kept) } else { none }
  asking.with_panel(side, closest(pair.panel(side), Goal { measure, value }, lock))
}

// Returns none if the panel lacks the measure, so that there's nothing to keep.
fn lock_on(pair: Pair, side: Side, measure: Measure) -> Lock? {
  value = try pair.panel(side).value(measure)
  Lock { measure, value, partner: pair.panel(side.other()).value(measure) }
}
