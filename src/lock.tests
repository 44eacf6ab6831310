import ./samples { row_of }

// The panel's total area is 100.5310.
fn holds(was: Amount, partner: Amount?) -> Bool {
  Lock { measure: :area, value: was, partner }.holds_in(row_of(2, 400))
}

test "a lock allows 0.1% either way, and no more" {
  expect holds(1_004_306, none) and not holds(1_004_305, none)
  expect holds(1_006_316, none) and not holds(1_006_317, none)
}

test "a lock doesn't allow even that, if it would cost a match" {
  expect holds(1_005_000, 995_357) and not holds(1_005_000, 995_356)
  expect holds(1_005_000, 500_000)
}
