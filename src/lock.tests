import ./samples { row_of }

// The panel's total area is 100.53.
fn holds(was: Amount, partner: Amount?) -> Bool {
  Lock { measure: :area, value: was, partner }.holds_in(row_of(2, 400))
}

test "a lock allows 0.1% either way, and no more" {
  expect holds(10_043, none) and not holds(10_042, none)
  expect holds(10_063, none) and not holds(10_064, none)
}

test "a lock doesn't allow even that, if it would cost a match" {
  expect holds(10_050, 9954) and not holds(10_050, 9953)
  expect holds(10_050, 5000)
}
