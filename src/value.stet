// The value of a measure in one panel, and which of its two precisions decides what.

pub data Value {
  // To four places. It's what is shown, and it decides which of two values is higher, and so the
  // flags. The lock's 0.1% goes by it too, and the searches steer by it.
  rounded: Amount,
  // It decides how far apart two values are: matches, strong leans and percentages. The measures
  // that go by the radii leave out their constant factor, such as π, and so aren't rounded here.
  // For spacing and band area it's just `rounded`.
  for_ratio: Fraction,
}

pub data Fraction { total: Amount, count: DotCount = 1 }

// Whole ten-thousandths of a unit, or of a square unit. That's finer than what's shown, since a
// hundredth is over 1% of the smallest dot's area. A panel packed with the smallest dots has an
// outline of about 160 million.
pub type Amount = Int where 0 <= it <= 1_000_000_000

// The dots' own lengths are in hundredths, so their squares are in ten-thousandths already.
pub const per_hundredth = 100

// A panel has room for about 5,000 of the smallest dots.
pub type DotCount = Int where 0 <= it <= 10_000

pub fn Value.of_rounded(amount: Amount) -> Value {
  Value { rounded: amount, for_ratio: Fraction { total: amount } }
}

// Two whole numbers that are in the same ratio as the two values.
pub fn ratio(a: Value, b: Value) -> (Int, Int) {
  (a.for_ratio.total * b.for_ratio.count, b.for_ratio.total * a.for_ratio.count)
}

pub spec fn are_within_one_percent(a: Value, b: Value) -> Bool {
  (x, y) = (a.for_ratio.total * b.for_ratio.count, b.for_ratio.total * a.for_ratio.count)
  100 * x <= 101 * y and 100 * y <= 101 * x
}

// Two values match if neither is more than 1% above the other.
pub fn is_match(a: Value, b: Value) -> Bool {
  claim result == are_within_one_percent(a, b)

  (x, y) = ratio(a, b)
  (x - y).abs() * 100 <= min(x, y)
}

// Whether one value is more than 10% above the other, which makes a lean strong.
pub fn are_far_apart(a: Value, b: Value) -> Bool {
  (x, y) = ratio(a, b)
  (x - y).abs() * 10 > min(x, y)
}
