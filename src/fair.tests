import ./samples { one_against_two, panel_of, row_of }

fn with_radii(radii: [Int]) -> Pair {
  dots = List.filled_by(radii.size, i => (2000 + i * 3000, 5000, radii[i]))
  Pair { left: panel_of(dots), right: row_of(1, 300) }
}

fn may_resize(before: [Int], after: [Int]) -> Bool {
  allows(with_radii(before), with_radii(after), none)
}

test may_resize {
  [200, 400], [300, 600]      => true
  [200, 400], [302, 598]      => true
  [200, 400], [302, 597]      => false
  [200, 400], [100, 200]      => true
  [200, 400], [99, 198]       => false
  [80, 400], [88, 440]        => true
  [80, 400], [79, 395]        => false
  [200, 400], [200, 400, 400] => false
}

test "a pair whose numbers are equal has to stay as it is" {
  pair = Pair { left: row_of(2, 300), right: row_of(2, 200) }
  expect allows(pair, pair, none) and not allows(pair, pair.with_panel(:left, row_of(2, 301)), none)
}

test "a match may only be lost if it's neither asked for nor locked" {
  // Both outlines move by under 0.1%, from 1.0% apart to just over.
  (before, after) = (one_against_two([1010])[0], one_against_two([1011])[0])
  expect allows(before, after, none) and not allows(before, after, :outline)
  expect not allows(Pair { ..before, asked: [:outline] }, Pair { ..after, asked: [:outline] }, none)
  expect allows(Pair { ..before, asked: [:area] }, Pair { ..after, asked: [:area] }, none)
  expect not allows(before, Pair { ..before, asked: [:outline] }, none)
}

test "the lock binds both panels" {
  pair = Pair { left: row_of(2, 300), right: row_of(4, 300) }
  side = each(Side.all)
  grown = pair.with_panel(side, row_of(pair.panel(side).count(), 301))
  expect allows(pair, grown, none) and not allows(pair, grown, each(Measure.all))
}

// For each radius, makes a pair with one dot of radius 3.00 against two of that radius.
fn against_two_of_radius(radii: [Int]) -> List<Pair> {
  radii.map(radius => Pair { left: row_of(1, 300), right: row_of(2, radius) })
}

test "a set has to gain a measure, and lose none" {
  before = against_two_of_radius([300, 300])
  expect allows_set(before, against_two_of_radius([400, 120]), none)
  expect not allows_set(before, against_two_of_radius([400, 120]), :area)
  expect not allows_set(before, against_two_of_radius([400, 120, 300]), none)
  expect not allows_set(before, before, none)

  // Total area and total outline are gained, but dot size is lost.
  expect not allows_set(before, against_two_of_radius([300, 120]), none)
}
