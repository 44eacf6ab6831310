// The value of a measure, and how far apart two values are.

// Whole ten-thousandths of a unit, or of a square unit. That's finer than what's shown, since a
// hundredth is over 1% of the smallest dot's area. A panel packed with the smallest dots has an
// outline of about 160 million.
pub type Amount = Int where 0 <= it <= 1_000_000_000

// The dots' own lengths are in hundredths, so their squares are in ten-thousandths already.
pub const per_hundredth = 100

// A panel has room for about 5,000 of the smallest dots.
pub type DotCount = Int where 0 <= it <= 10_000

// A value as it's used in a ratio, which is `total` / `count`. The measures that go by the radii
// leave out their constant factor, such as π, and so need no rounding. The others use their Amount.
pub data Exact { total: Amount, count: DotCount = 1 }

// Two whole numbers that are in the same ratio as the two values.
pub fn ratio(a: Exact, b: Exact) -> (Int, Int) { (a.total * b.count, b.total * a.count) }

pub spec fn are_within_one_percent(a: Exact, b: Exact) -> Bool {
  (x, y) = (a.total * b.count, b.total * a.count)
  100 * x <= 101 * y and 100 * y <= 101 * x
}

// Two values match if neither is more than 1% above the other.
pub fn is_match(a: Exact, b: Exact) -> Bool {
  claim result == are_within_one_percent(a, b)

  (x, y) = ratio(a, b)
  (x - y).abs() * 100 <= min(x, y)
}

// Whether one value is more than 10% above the other, which makes a lean strong.
pub fn are_far_apart(a: Exact, b: Exact) -> Bool {
  (x, y) = ratio(a, b)
  (x - y).abs() * 10 > min(x, y)
}
