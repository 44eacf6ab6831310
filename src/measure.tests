import ./samples { generated_panel, irregular_panel, panel_of }

fn values(dots: [(Int, Int, Int)]) -> List<Size?> {
  panel = panel_of(dots)
  Measure.all.map(measure => panel.value(measure)?.rounded)
}

test "an empty panel has no spacing and no dot size" { expect values([]) == [0, 0, none, 0, none] }

test "one dot has no spacing" {
  expect values([(5000, 5000, 1000)]) == [3_141_593, 628_319, none, 3_141_593, 3_141_593]
}

test "three dots, worked out by hand" {
  // The sides of the triangle are 30, 40 and 50, so the nearest gaps are 26, 26 and 36. The band is
  // the triangle (600), a strip along its sides (120 × 2) and one whole dot in the corners.
  dots = [(2000, 2000, 200), (5000, 2000, 200), (2000, 6000, 200)]
  expect values(dots) == [376_991, 376_991, 293_333, 8_525_664, 125_664]
}

test "the nearest neighbour is the nearest edge, and not the nearest centre" {
  dots = panel_of([(2000, 5000, 100), (1000, 5000, 100), (4500, 5000, 2000)]).dots
  expect nearest_gaps(dots) == [400.0, 800.0, 400.0]
}

// A slow, plain model of spacing.
fn plain_spacing(dots: [Dot]) -> F64? {
  gaps = dots.filter_map(a => {
    others = dots.filter(b => b != a)
    others.map(b => F64(a.x - b.x).hypot(F64(a.y - b.y)) - F64(a.radius + b.radius)).min()
  })

  if gaps.is_empty() { none } else { gaps.sum() / F64(gaps.size) }
}

test "a panel's spacing agrees with a plain model" (tries: u8, seed: u16) {
  panel = irregular_panel(tries, seed)
  if plain_spacing(panel.dots) is some(plain) {
    expect panel.value(:spacing)?.rounded is some(spacing)
      and F64(spacing).is_near(100.0 * plain, 0.501)
  } else {
    expect panel.value(:spacing) is none
  }
}

test "the order of the dots makes no difference" (seeds: [(u8, u8, u8)]) {
  dots = generated_panel(seeds).dots
  expect Readings.of(dots) == Readings.of(dots.reversed())
}

test "where a picture sits makes no difference, even to a band area that's near a half" {
  // Measured from the panel's corner, each of these rounds up in one place and down in the other.
  (dots, slide) = each(
    ([(4567, 4928, 315), (5433, 5072, 300)], -2000),
    ([(2990, 3614, 326), (7010, 6386, 300)], 2000),
  )

  expect values(dots) == values(dots.map(((x, y, radius)) => (x + slide, y + slide, radius)))
}
