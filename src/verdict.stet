// Says whether a measure leans each way about as often, and as strongly, across a whole set.
import ./flag { Direction, finds_larger }
import ./measure { Measure }
import ./pair { Pair, is_within, is_within_one_percent }
import ./value { are_far_apart, is_match }

pub spec fn leans(pair: Pair, measure: Measure, way: Direction) -> Bool {
  finds_larger(pair, measure, way) and not is_within_one_percent(pair, measure)
}

pub spec fn leans_strongly(pair: Pair, measure: Measure, way: Direction) -> Bool {
  finds_larger(pair, measure, way) and not is_within(pair, measure, 10)
}

spec fn are_even(a: Int, b: Int) -> Bool {
  a == b or ((a == b + 1 or b == a + 1) and a != 0 and b != 0)
}

pub spec fn is_balanced(pairs: [Pair], measure: Measure) -> Bool {
  are_even(
    pairs.count(pair => leans(pair, measure, :higher)),
    pairs.count(pair => leans(pair, measure, :lower)),
  )
    and are_even(
      pairs.count(pair => leans_strongly(pair, measure, :higher)),
      pairs.count(pair => leans_strongly(pair, measure, :lower)),
    )
}

// How one pair counts toward the verdict. Unlike for a flag, a match counts for neither way.
pub type Lean = strongly_lower | lower | level | higher | strongly_higher

pub fn lean(pair: Pair, measure: Measure) -> Lean {
  claim (result is :higher | :strongly_higher) == leans(pair, measure, :higher)
  claim (result is :lower | :strongly_lower) == leans(pair, measure, :lower)
  claim (result is :strongly_higher) == leans_strongly(pair, measure, :higher)
  claim (result is :strongly_lower) == leans_strongly(pair, measure, :lower)

  (left, right) = pair.values(measure) else return :level
  if is_match(left, right) { return :level }
  is_strong = are_far_apart(left, right)
  match flag.direction(pair, measure) {
    some(:higher) => if is_strong { :strongly_higher } else { :higher }
    some(:lower) => if is_strong { :strongly_lower } else { :lower }
    some(:equal) | none => :level
  }
}

// The strong leans are among the higher and the lower ones.
pub data Tally {
  higher: Size = 0,
  lower: Size = 0,
  strongly_higher: Size = 0,
  strongly_lower: Size = 0,
}

pub fn tally(pairs: [Pair], measure: Measure) -> Tally {
  claim result.higher == pairs.count(pair => leans(pair, measure, :higher))
  claim result.lower == pairs.count(pair => leans(pair, measure, :lower))
  claim result.strongly_higher == pairs.count(pair => leans_strongly(pair, measure, :higher))
  claim result.strongly_lower == pairs.count(pair => leans_strongly(pair, measure, :lower))
  claim result.is_even() == is_balanced(pairs, measure)

  var counts = Tally {}
  for pair in pairs { counts.add(lean(pair, measure), 1) }
  counts
}

// Counts a pair for 1, and takes it back for -1.
pub fn Tally.add(edit self, way: Lean, count: Int) {
  if way is :higher | :strongly_higher { @higher += count }
  if way is :lower | :strongly_lower { @lower += count }
  if way is :strongly_higher { @strongly_higher += count }
  if way is :strongly_lower { @strongly_lower += count }
}

pub fn Tally.is_even(self) -> Bool { @excess() == 0 }

// How many leans would have to go for the counts to be even.
pub fn Tally.excess(self) -> Int {
  surplus(@higher, @lower) + surplus(@strongly_higher, @strongly_lower)
}

fn surplus(a: Size, b: Size) -> Int {
  if min(a, b) == 0 { max(a, b) } else { max((a - b).abs() - 1, 0) }
}

// The measures that aren't balanced, in their numbered order.
pub fn unbalanced_measures(pairs: [Pair]) -> List<Measure> {
  claim every measure: Measure { result.has(measure) == not is_balanced(pairs, measure) }

  Measure.all.filter(measure => not tally(pairs, measure).is_even())
}
