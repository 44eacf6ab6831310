import math { pi }
import ./samples { generated_panel, irregular_panel, panel_of }

fn area_around(dots: [(Int, Int, Int)]) -> F64 { area(around(panel_of(dots).dots)) }

test "no dots have no band, and one dot is its own" {
  expect area_around([]) == 0.0
  expect area_around([(3000, 4000, 500)]).is_near(pi * 250_000.0, 0.01)
}

test "dots in a line make a stadium, whichever way it runs" {
  (dx, dy) = each((1000, 0), (0, 1000), (-1000, 0), (0, -1000), (600, 800), (-800, 600))
  line = [1, -2, 0, 2, -1].map(i => (5000 + i * dx, 5000 + i * dy, 200))
  expect area_around(line).is_near(4000.0 * 400.0 + pi * 40_000.0, 0.01)
}

test "a grid makes a square with round corners" {
  var grid = List<(Int, Int, Int)>()
  for i in 0..25 { grid.push((1000 + i % 5 * 2000, 1000 + i / 5 * 2000, 300)) }
  expect area_around(grid).is_near(8000.0 * 8000.0 + 4.0 * 8000.0 * 300.0 + pi * 90_000.0, 0.01)
}

test "a large dot between two small ones is touched twice" {
  dots = panel_of([(1000, 5000, 100), (5000, 5000, 2000), (9000, 5000, 100)]).dots
  expect around(dots).count(arc => arc.dot.radius == 2000) == 2
}

// A slow, plain model: the area of the hull of 360 points on the edge of each dot.
fn polygon_area(dots: [Dot]) -> F64 {
  var points = List<(F64, F64)>()
  for dot in dots {
    for degree in 0..360 {
      (angle, radius) = (F64(degree).to_radians(), F64(dot.radius))
      points.push((F64(dot.x) + radius * angle.cos(), F64(dot.y) + radius * angle.sin()))
    }
  }

  points.sort_by(point => point)
  half_hull_area(points) + half_hull_area(points.reversed())
}

fn half_hull_area(points: [(F64, F64)]) -> F64 {
  var chain = List<(F64, F64)>(), total = 0.0
  for c in points {
    while chain.size >= 2 {
      (a, b) = (chain[chain.size - 2], chain[chain.size - 1])
      if (b.0 - a.0) * (c.1 - a.1) > (b.1 - a.1) * (c.0 - a.0) { break }
      _ = chain.pop()
    }

    chain.push(c)
  }

  for i in 1..chain.size {
    total += chain[i - 1].0 * chain[i].1 - chain[i].0 * chain[i - 1].1
  }

  total / 2.0
}

test "the area agrees with a polygon of many sides" (seeds: [(u8, u8, u8)]) {
  dots = generated_panel(seeds).dots
  (exact, polygon) = (area(around(dots)), polygon_area(dots))

  // A polygon of 360 sides has 0.005% less area than its circle.
  expect polygon - 0.01 <= exact <= polygon * 1.0001
}

type Tries = Size where it <= 60

test "a panel's reading agrees with the polygon, for dots of any size" (tries: Tries, seed: u16) {
  panel = irregular_panel(tries, seed)
  polygon = polygon_area(panel.dots)
  expect panel.value(:band)?.rounded is some(band)
    and polygon - 0.5 <= F64(band) <= polygon * 1.0001 + 0.5
}
