import random
import ./panel { Panel }
import ./samples { panel_of, row_of }
import ./scatter { scattered_pair }

fn scattered(left: Size, right: Size, seed: Int) -> Pair {
  var rng = random.new(seed)
  scattered_pair(left, right, edit rng) else panic("they fit")
}

test "each measure can be matched for the usual numbers" {
  (left, right) = each((2, 3), (4, 8), (8, 12), (8, 16), (16, 32))
  (measure, side) = (each(Measure.all), each(Side.all))
  for seed in 0..3 {
    expect adjusted(scattered(left, right, seed), side, measure).status(measure) == :matched
  }
}

test "area is matched by resizing the dots where they are" {
  pair = adjusted(Pair { left: row_of(2, 400), right: row_of(8, 300) }, :right, :area)
  expect pair.right.dots == row_of(8, 200).dots
}

test "a pair that already matches is left as it is" {
  pair = Pair { left: row_of(2, 400), right: row_of(4, 201) }
  expect adjusted(pair, :right, :outline) == Pair { ..pair, asked: [:outline] }
}

test "a match that's out of reach gets closer, and is reported as not reached" {
  pair = adjusted(Pair { left: row_of(1, 100), right: row_of(9, 300) }, :right, :area)
  expect pair.status(:area) == :not_reached and pair.right.dots == row_of(9, 50).dots
}

test "dots that would have to overlap stop short" {
  pair = Pair { left: panel_of([(5000, 5000, 4900)]), right: row_of(2, 300) }
  result = adjusted(pair, :right, :area)
  expect result.status(:area) == :not_reached
  expect result.right.dots.sum(dot => Int(dot.radius)) > 5000
}

test "a measure that a panel lacks is not reached" {
  pair = Pair { left: each(Panel.empty(), row_of(1, 300)), right: row_of(4, 300) }
  result = adjusted(pair, each(Side.all), :spacing)
  expect result == Pair { ..pair, asked: [:spacing] } and result.status(:spacing) == :not_reached
}
