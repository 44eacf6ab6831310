import ./samples { row_of }
import ./value { Amount }

// The panel's total area is 100.5310, and its squared radii add up to 320,000 hundredths squared.
// The lock compares `was` with the first of those, and `partner` with the second.
fn holds(was: Amount, partner: Amount?) -> Bool {
  Lock {
    measure: :area,
    value: Value.of_rounded(was),
    partner: partner.map(total => Value.of_rounded(total)),
  }.holds_in(row_of(2, 400))
}

test "a lock allows 0.1% either way, and no more" {
  expect holds(1_004_306, none) and not holds(1_004_305, none)
  expect holds(1_006_316, none) and not holds(1_006_317, none)
}

test "a lock doesn't allow even that, if it would cost a match" {
  expect holds(1_005_000, 316_832)
  expect not holds(1_005_000, 316_831)

  unmatched = Pair { left: row_of(2, 400), right: row_of(1, 400) }
  expect lock_on(unmatched, :left, :area) is some(lock) and lock.holds_in(unmatched.left)
}
