fn matches(a: Amount, b: Amount) -> Bool { is_match(Value.of_rounded(a), Value.of_rounded(b)) }

test "a match is within 1% of the lower value" {
  expect matches(10_000, 10_100) and matches(10_100, 10_000) and matches(0, 0)
  expect not matches(10_000, 10_101) and not matches(10_101, 10_000) and not matches(0, 1)
}
