import ./samples { row_of }

fn rows(left: (Int, Int), right: (Int, Int)) -> Pair {
  Pair { left: row_of(left.0, left.1), right: row_of(right.0, right.1) }
}

test "a measure is flagged whichever side the larger number is on" {
  pairs = [rows((2, 300), (4, 300)), rows((6, 200), (3, 200))]
  expect flag(pairs, :area) == :higher and flag(pairs, :size) is none
}

test "a measure that's always lower with more dots is flagged too" {
  expect flag([rows((2, 400), (4, 100)), rows((6, 100), (3, 400))], :area) == :lower
}

test "one pair that goes the other way, or ties, clears a measure" {
  other = each(rows((2, 400), (4, 100)), rows((2, 400), (8, 200)))
  expect flag([rows((2, 300), (4, 300)), other], :area) is none
}

test "a pair that's matched but still goes the same way doesn't clear it" {
  nearly = rows((2, 400), (4, 201))
  expect nearly.status(:outline) == :matched
  expect flag([rows((2, 300), (4, 300)), nearly], :outline) == :higher
}

test "pairs that can't say neither raise a flag nor clear one" {
  silent = each(Pair.empty(), rows((3, 400), (3, 100)), rows((1, 300), (2, 300)))
  expect flag([silent], :spacing) is none
  expect flag([silent, rows((2, 100), (4, 300))], :spacing) == :lower
}

test "an empty set has no flags" { expect flag([], each(Measure.all)) is none }
