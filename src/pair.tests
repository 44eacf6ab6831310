import ./samples { row_of }

test "a measure is matched, unmatched, or asked for and not reached" {
  pair = Pair { left: row_of(2, 400), right: row_of(4, 200), asked: [:outline, :band] }
  expect pair.status(:outline) == :matched and pair.percent_apart(:outline) == "0.0%"
  expect pair.status(:area) == :unmatched and pair.percent_apart(:area) == "100.0%"
  expect pair.status(:band) == :not_reached
}

test "an edit that spoils a match makes it not reached" {
  pair = Pair { left: row_of(2, 400), right: row_of(4, 200), asked: [:outline] }
  expect pair.with_panel(:right, row_of(4, 203)).status(:outline) == :not_reached
}

test "a measure that neither panel has isn't matched" {
  expect Pair { left: row_of(1, 300), right: row_of(1, 300) }.status(:spacing) == :unmatched
}
