import ./value { Amount }

fn apart(a: Amount, b: Amount) -> Text? { percent_apart(Value.of_rounded(a), Value.of_rounded(b)) }

test "a value is shown to the nearest hundredth" {
  expect value_text(Value.of_rounded(7949)) == "0.79"
  expect value_text(Value.of_rounded(7950)) == "0.80" and value_text(none) == "-"
}

test "a near miss isn't shown as 1.0%" {
  expect apart(10_000, 10_100) == "1.0%" and apart(10_101, 10_000) == "1.1%"
  expect apart(50, 100) == "100.0%" and apart(0, 0) == "0.0%"
  expect apart(0, 5) is none
}

test "a percentage is to the nearest tenth, unless that would hide a strong lean" {
  expect apart(10_000, 10_504) == "5.0%" and apart(10_000, 10_506) == "5.1%"
  expect apart(10_000, 11_000) == "10.0%" and apart(10_000, 11_001) == "10.1%"
}
