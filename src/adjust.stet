// Adjusts one panel of a pair toward the other, and says what that may and may not change.
import ./lock { is_kept, lock_keeps_measure, lock_on }
import ./measure { Measure }
import ./pair { Pair, Side, is_within_one_percent }
import ./panel { Panel }
import ./search { MatchGoal, closest }
import ./value { are_within_one_percent }

spec fn is_no_further_apart(before: Pair, after: Pair, measure: Measure) -> Bool {
  if before.left.value(measure)?.rounded is some(a)
      and before.right.value(measure)?.rounded is some(b) {
    after.left.value(measure)?.rounded is some(c)
      and after.right.value(measure)?.rounded is some(d)
      and (c - d).abs() <= (a - b).abs()
  }
}

spec fn has_some(panel: Panel, measure: Measure) -> Bool {
  panel.dots.size > 0 and panel.value(measure) is not none
}

// The lock binds one adjustment, so its 0.1% can add up over many. A match can't be lost that way.
// If the measure to match is the locked one, it's only the other panel that keeps its value.
spec fn keeps_lock(before: Pair, after: Pair, measure: Measure, locked: Measure) -> Bool {
  (if is_within_one_percent(before, locked) { is_within_one_percent(after, locked) })
    and if locked != measure {
      is_kept(before.left, after.left, locked) and is_kept(before.right, after.right, locked)
    }
}

// All that's promised of one adjustment, which is claimed again of the key that asks for it.
pub spec fn is_fair_adjustment(
  before: Pair,
  after: Pair,
  side: Side,
  measure: Measure,
  locked: Measure?,
) -> Bool {
  after.left.dots.size == before.left.dots.size
    and after.right.dots.size == before.right.dots.size
    and (if side is :left { after.right == before.right } else { after.left == before.left })
    // Dots only change if there's something to match.
    and ((has_some(before.left, measure) and has_some(before.right, measure))
      or (after.left == before.left and after.right == before.right))
    and is_no_further_apart(before, after, measure)
    and (if locked is some(kept) { keeps_lock(before, after, measure, kept) })
    // So a miss is reported as not reached, and earlier requests aren't forgotten.
    and after.asked.has(measure)
    and every earlier in before.asked { after.asked.has(earlier) }
}

// The result's `status` says whether the match was reached.
pub fn adjusted(pair: Pair, side: Side, measure: Measure, locked: Measure? = none) -> Pair {
  claim is_fair_adjustment(pair, result, side, measure, locked)

  var asking = pair
  asking.asked.push_unique(measure)
  other = pair.panel(side.other())

  // An empty panel's totals are zero, which no dots could ever reach.
  if other.count() == 0 { return asking }
  value = other.value(measure) else return asking
  lock = if locked is some(kept) and kept != measure { lock_on(pair, side, kept) } else { none }
  after = asking.with_panel(side, closest(pair.panel(side), MatchGoal { measure, value }, lock))
  prove every kept: Measure {
    if locked == kept and is_within_one_percent(pair, kept) { is_within_one_percent(after, kept) }
  } by {
    matches_from_either_side(pair, side, kept)
    matches_from_either_side(after, side, kept)
  }

  prove every kept: Measure {
    if locked == kept and kept != measure { is_kept(pair.panel(side), after.panel(side), kept) }
  } by {
    lock_keeps_measure(pair, side, kept, after.panel(side))
  }

  after
}

proof fn matches_from_either_side(pair: Pair, side: Side, measure: Measure) {
  claim is_within_one_percent(pair, measure)
    == (pair.panel(side).value(measure) is some(own)
      and pair.panel(side.other()).value(measure) is some(other)
      and are_within_one_percent(own, other))
}

// However many adjustments follow, of either panel, a locked measure that was matched stays
// matched. `stages` has the pair before the first request, and after each.
pub proof fn locked_match_lasts(stages: [Pair], requests: [(Side, Measure)], locked: Measure) {
  require stages.size == requests.size + 1, is_within_one_percent(stages[0], locked)
  require every i, (side, measure) in requests {
    is_fair_adjustment(stages[i], stages[i + 1], side, measure, locked)
  }

  claim is_within_one_percent(stages[requests.size], locked)

  if requests.size > 0 {
    locked_match_lasts(stages[..requests.size], requests[..requests.size - 1], locked)
  }
}
