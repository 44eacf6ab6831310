import tasks
import ./fair { allows }
import ./samples { row_of, scattered }

fn after(pair: Pair, aim: Aim, locked: Measure? = none) -> Pair {
  var effort = Effort { ..Effort.for_balancing(), limit: 100_000_000 }
  result = reshaped(pair, aim, locked, edit effort) else panic("the aim suits the pair")
  expect allows(pair, result, locked)
  result
}

fn has_ratio(pair: Pair, measure: Measure, ratio: F64) -> Bool {
  log_ratio(pair, measure) is some(reached) and (reached - ratio).abs() < 0.005
}

test "a shift is shared between the panels, and the dots stay where they are" {
  pair = Pair { left: row_of(4, 200), right: row_of(2, 200) }
  expect after(pair, Aim { shift: F64(0.25).ln() })
    == Pair { left: row_of(4, 100), right: row_of(2, 400) }
}

test "where a dot would be too small, the other panel grows instead" {
  radius = each(100, 60)
  pair = Pair { left: row_of(2, 200), right: row_of(4, radius) }
  expect after(pair, Aim { shift: F64(0.5).ln() }) == pair.with_panel(:left, row_of(2, 400))
}

test "spacing or band area can be given any lean, whichever side has more dots" {
  (left, right) = each((8, 16), (32, 8), (3, 2))
  pair = scattered(left, right, 1)
  ratio = each(-0.14, 0.0, 0.05)
  expect has_ratio(after(pair, Aim { spacing: ratio }), :spacing, ratio)
  expect has_ratio(after(pair, Aim { band: ratio }), :band, ratio)
}

test "spacing and band area can be matched at once" {
  pair = after(scattered(8, 16, each(0..8)), Aim { spacing: 0.0, band: 0.0 })
  expect pair.status(:spacing) == :matched and pair.status(:band) == :matched
}

test "a locked spacing or band area is brought back after the dots are resized" {
  pair = after(scattered(8, 16, each(0..4)), Aim { shift: -0.8 }, each(:spacing, :band))
  expect has_ratio(pair, :size, -1.6)
}

test "a match that was asked for is brought back too" {
  matched = Pair { ..after(scattered(8, 16, 1), Aim { band: 0.0 }), asked: [:band] }
  expect after(matched, Aim { shift: -0.8, spacing: -0.14 }).status(:band) == :matched
}

test "nothing is turned once the work or the time is used up" {
  (limit, wait) = each((0, 0s), (100_000_000, 10s))
  var effort = Effort { ..Effort.for_balancing(), limit }
  _ = tasks.sleep(wait)
  pair = scattered(8, 16, 1)
  expect reshaped(pair, Aim { band: 0.0 }, none, edit effort) == pair and effort.spent == 0
}
