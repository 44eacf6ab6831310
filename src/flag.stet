// Finds the measures that give the larger number away across a whole set.
import ./measure { Measure }
import ./pair { Pair }

// How a measure in the panel with more dots compares with the panel with fewer. Any difference
// counts, so a matched pair can be higher or lower, though it has no `verdict.Lean`.
pub type Direction = higher | lower | equal

// Returns none if the pair can't say: it has no larger number, or a panel lacks the measure.
pub fn direction(pair: Pair, measure: Measure) -> Direction? {
  (left, right) = try pair.values(measure)
  (more, fewer) = if try pair.larger_side() is :left { (left, right) } else { (right, left) }
  if more.rounded == fewer.rounded { return :equal }
  if more.rounded > fewer.rounded { :higher } else { :lower }
}

pub spec fn can_compare(pair: Pair, measure: Measure) -> Bool {
  pair.left.dots.size != pair.right.dots.size
    and pair.left.value(measure) is not none
    and pair.right.value(measure) is not none
}

// Whether a baby who looks only for the higher value, or only for the lower, finds the most dots.
pub spec fn finds_larger(pair: Pair, measure: Measure, looks_for: Direction) -> Bool {
  pair.left.value(measure)?.rounded is some(left)
    and pair.right.value(measure)?.rounded is some(right)
    and {
      picks_left = if looks_for is :higher { left > right } else { left < right }
      picks_right = if looks_for is :higher { right > left } else { right < left }
      (picks_left and pair.left.dots.size > pair.right.dots.size)
        or (picks_right and pair.right.dots.size > pair.left.dots.size)
    }
}

pub spec fn always_finds_larger(pairs: [Pair], measure: Measure, looks_for: Direction) -> Bool {
  (any pair in pairs { can_compare(pair, measure) }) and every pair in pairs {
    if can_compare(pair, measure) { finds_larger(pair, measure, looks_for) }
  }
}

// Returns which way the measure picks out the larger number, if it does so in every pair that can
// say. The other pairs can't clear it, since they're no evidence either way.
pub fn flag(pairs: [Pair], measure: Measure) -> Direction? {
  claim (result == :higher) == always_finds_larger(pairs, measure, :higher)
  claim (result == :lower) == always_finds_larger(pairs, measure, :lower)
  claim result != :equal

  is_ever_higher = pairs.any(pair => direction(pair, measure) == :higher)
  is_ever_lower = pairs.any(pair => direction(pair, measure) == :lower)
  is_ever_equal = pairs.any(pair => direction(pair, measure) == :equal)
  if is_ever_equal or is_ever_higher == is_ever_lower { return none }
  if is_ever_higher { :higher } else { :lower }
}
