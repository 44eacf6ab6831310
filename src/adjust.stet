// Adjusts one panel of a pair toward the other, and says what that may and may not change.
import ./measure { Measure }
import ./pair { Pair, Side }
import ./search { Goal, closest }

spec fn is_no_further_apart(before: Pair, after: Pair, measure: Measure) -> Bool {
  if before.left.value(measure) is some(a) and before.right.value(measure) is some(b) {
    after.left.value(measure) is some(c)
      and after.right.value(measure) is some(d)
      and (c - d).abs() <= (a - b).abs()
  }
}

// The result's `status` says whether the match was reached.
pub fn adjusted(pair: Pair, side: Side, measure: Measure) -> Pair {
  claim result.left.dots.size == pair.left.dots.size
  claim result.right.dots.size == pair.right.dots.size
  claim if side is :left { result.right == pair.right } else { result.left == pair.left }
  claim is_no_further_apart(pair, result, measure)

  // So a miss is reported as not reached, and earlier requests aren't forgotten.
  claim result.asked.has(measure) and every earlier in pair.asked { result.asked.has(earlier) }

  var asking = pair
  asking.asked.push_unique(measure)
  value = pair.panel(side.other()).value(measure) else return asking
  asking.with_panel(side, closest(pair.panel(side), Goal { measure, value }))
}
