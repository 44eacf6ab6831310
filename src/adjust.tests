import ./panel { Panel }
import ./samples { generated_panel, panel_of, row_of, scattered }

type FewDots = List<(u8, u8, u8)> where it.size <= 8

fn right_band(pair: Pair) -> Int {
  pair.right.value(:band)?.rounded else panic("every panel has one")
}

test "each measure can be matched for the usual numbers" {
  (left, right) = each((2, 3), (4, 8), (8, 12), (8, 16), (16, 32))
  (measure, side) = (each(Measure.all), each(Side.all))
  for seed in 0..3 {
    expect adjusted(scattered(left, right, seed), side, measure).status(measure) == :matched
  }
}

test "area is matched by resizing the dots where they are" {
  pair = adjusted(Pair { left: row_of(2, 400), right: row_of(8, 300) }, :right, :area)
  expect pair.right.dots == row_of(8, 200).dots
}

test "a pair that already matches is left as it is" {
  pair = Pair { left: row_of(2, 400), right: row_of(4, 201) }
  expect adjusted(pair, :right, :outline) == Pair { ..pair, asked: [:outline] }
}

test "a match that's out of reach gets closer, and is reported as not reached" {
  pair = adjusted(Pair { left: row_of(1, 100), right: row_of(9, 300) }, :right, :area)
  expect pair.status(:area) == :not_reached and pair.right.dots == row_of(9, 50).dots
}

test "dots that would have to overlap stop short" {
  pair = Pair { left: panel_of([(5000, 5000, 4900)]), right: row_of(2, 300) }
  result = adjusted(pair, :right, :area)
  expect result.status(:area) == :not_reached
  expect result.right.dots.sum(dot => Int(dot.radius)) > 5000
}

test "a measure that a panel lacks is not reached" {
  pair = Pair { left: each(Panel.empty(), row_of(1, 300)), right: row_of(4, 300) }
  result = adjusted(pair, each(Side.all), :spacing)
  expect result == Pair { ..pair, asked: [:spacing] } and result.status(:spacing) == :not_reached
}

test "8 and 16 dots can be matched on one measure, locked, and matched on a second" {
  (first, second) = each(
    (Measure.area, Measure.outline),
    (Measure.area, Measure.spacing),
    (Measure.area, Measure.band),
    (Measure.outline, Measure.area),
    (Measure.spacing, Measure.area),
    (Measure.spacing, Measure.band),
    (Measure.band, Measure.area),
    (Measure.band, Measure.spacing),
    (Measure.size, Measure.outline),
    (Measure.size, Measure.band),
  )

  once = adjusted(scattered(8, 16, 1), :right, first)
  twice = adjusted(once, :right, second, first)
  expect twice.status(first) == :matched and twice.status(second) == :matched
}

test "a match that needs very uneven dots is reached in one press" {
  expect adjusted(scattered(8, 4, 1), :left, :outline, :size).status(:outline) == :matched
}

test "for the usual numbers, under any lock, asking again doesn't turn a miss into a match" {
  (left, right) = each((2, 3), (4, 8), (8, 12), (8, 16), (16, 32))
  (measure, locked, side) = (each(Measure.all), each(Measure.all), each(Side.all))
  once = adjusted(scattered(left, right, 1), side, measure, locked)
  expect adjusted(once, side, measure, locked).status(measure) == once.status(measure)
}

test "without the lock, a second match undoes the first, and says so" {
  twice = adjusted(adjusted(scattered(8, 16, 1), :right, :area), :right, :outline)
  expect twice.status(:outline) == :matched and twice.status(:area) == :not_reached
}

test "a match that the lock rules out leaves the dots alone" {
  pair = scattered(8, 16, 1)
  result = adjusted(pair, each(Side.all), :area, :size)
  expect result == Pair { ..pair, asked: [:area] } and result.status(:area) == :not_reached
}

test "matching the locked measure brings this panel to the other" {
  pair = scattered(8, 16, 1)
  result = adjusted(pair, :right, :area, :area)
  expect result.status(:area) == :matched and result.left == pair.left
}

test "a lock on a measure that the panel lacks holds nothing back" {
  pair = Pair { left: row_of(1, 300), right: row_of(4, 300) }
  expect adjusted(pair, :left, :area, :spacing).status(:area) == :matched
}

test "a locked measure doesn't creep when a hopeless match is asked for again and again" {
  start = scattered(8, 16, 1)
  var pair = start
  for _ in 0..20 { pair = adjusted(pair, :left, :outline, :area) }
  expect pair.left == start.left
}

test "over 100 adjustments, a locked measure moves by 0.1% each at most, and little in all" {
  set_time_limit(120s)
  var pair = scattered(8, 16, 2), bands: List<Int> = [right_band(pair)]
  for _ in 0..25 {
    for measure in [Measure.area, :outline, :spacing, :size] {
      pair = adjusted(pair, :right, measure, :band)
      bands.push(right_band(pair))
    }
  }

  for i in 1..bands.size {
    expect (bands[i] - bands[i - 1]).abs() * 1000 <= bands[i - 1]
  }

  // This layout drifts by 0.04%, where the rule alone would allow about 10%.
  expect (bands[100] - bands[0]).abs() * 500 <= bands[0]
}

test "odd panels keep their dots, and their lock" (
  left: FewDots,
  right: FewDots,
  measure: Measure,
  locked: Measure,
) {
  pair = Pair { left: generated_panel(left), right: generated_panel(right) }
  result = adjusted(pair, :left, measure, locked)
  expect result.left.count() == pair.left.count() and result.right == pair.right
  if locked != measure and pair.left.value(locked)?.rounded is some(was) {
    expect result.left.value(locked)?.rounded is some(now) and (now - was).abs() * 1000 <= was
  }
}
