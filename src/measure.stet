// The measures that could give the larger number away, and how each is read from the dots.
import math { pi, tau }
import ./band
import ./dot { Dot, is_same_shape }
import ./value { Amount, DotCount, Fraction, Value, per_hundredth }

pub table Measure | label: Str      | meaning: Str {
  area            | "total area"    | "the areas of all the dots, added up"
  outline         | "total outline" | "the circumferences of all the dots, added up"
  spacing         | "spacing"       | "the average gap to the nearest dot, edge to edge"
  band            | "band area"     | "the area inside a band stretched around the dots' edges"
  size            | "dot size"      | "the average area of one dot"
}

// Spacing needs two dots, and size needs one.
pub type Readings {
  area: Amount,
  outline: Amount,
  spacing: Amount?,
  band: Amount,
  size: Amount?,
  count: DotCount,
  radii: Amount,
  squared_radii: Amount,
}

// Whether `amount` is π × `top` / `bottom`, to within 0.51: a half for rounding, and a little for
// the floats. It's in whole numbers, with its own digits of π, to share nothing with the code.
spec fn is_pi_times(amount: Int, top: Int, bottom: Int) -> Bool {
  (1_000_000_000_000 * amount * bottom - 3_141_592_653_590 * top).abs() <= 510_000_000_000 * bottom
}

// Whether this is what the measure should read for these dots. Of spacing and band area, it only
// says when there is a reading.
pub spec fn is_reading(reading: Amount?, measure: Measure, dots: [Dot]) -> Bool {
  radii = dots.sum(dot => Int(dot.radius))
  squares = dots.sum(dot => dot.radius * dot.radius)
  match measure {
    :area => reading is some(area) and is_pi_times(area, squares, 1)
    :outline => reading is some(outline) and is_pi_times(outline, 200 * radii, 1)
    :spacing => (reading is none) == (dots.size < 2)
    :band => reading is not none
    :size if dots.size == 0 => reading is none
    :size => reading is some(size) and is_pi_times(size, squares, dots.size)
  }
}

pub spec fn has_sums_of(readings: Readings, dots: [Dot]) -> Bool {
  readings.count == dots.size
    and readings.radii == dots.sum(dot => Int(dot.radius))
    and readings.squared_radii == dots.sum(dot => dot.radius * dot.radius)
}

// The dots mustn't overlap.
pub fn Readings.of(dots: [Dot]) -> Readings {
  claim every measure: Measure { is_reading(result.value(measure)?.rounded, measure, dots) }
  claim has_sums_of(result, dots)
  claim if result.value(:spacing)?.rounded is some(spacing) {
    (F64(spacing) - nearest_gaps(dots).sum() / F64(dots.size) * 100.0).abs() <= 0.51
  }

  radii = dots.sum(dot => Int(dot.radius))
  squared_radii = dots.sum(dot => dot.radius * dot.radius)
  Readings {
    area: area_per(1, squared_radii),
    outline: circumference(radii),
    spacing: if dots.size < 2 {
      none
    } else {
      rounded(nearest_gaps(dots).sum() / F64(dots.size) * F64(per_hundredth))
    },
    band: rounded(band.area(band.around(in_corner(dots)))),
    size: if dots.is_empty() { none } else { area_per(dots.size, squared_radii) },
    count: dots.size,
    radii,
    squared_radii,
  }
}

// Where a picture sits makes no difference to any reading.
pub proof fn same_shape_reads_alike(before: [Dot], after: [Dot]) {
  require is_same_shape(before, after)
  require every i in 0..before.size {
    every j in 0..i { before[i].is_clear_of(before[j]) }
  }

  claim if Readings.of(before) returns first {
    if Readings.of(after) returns second { second == first }
  }

  prove in_corner(after) == in_corner(before)

  spec (was, now) = (nearest_gaps(before), nearest_gaps(after))
  prove every i in 0..before.size { identical(now[i], was[i]) } by {
    same_least_gap(before, after, i, was[i], now[i])
  }

  prove identical(now, was)
  prove after.sum(dot => Int(dot.radius)) == before.sum(dot => Int(dot.radius))
  prove after.sum(dot => dot.radius * dot.radius) == before.sum(dot => dot.radius * dot.radius)
}

proof fn same_least_gap(before: [Dot], after: [Dot], from: Int, was: F64, now: F64) {
  require is_same_shape(before, after)
  require every i in 0..before.size {
    every j in 0..i { before[i].is_clear_of(before[j]) }
  }

  require is_least_gap(was, before, from, before.size), is_least_gap(now, after, from, after.size)
  claim identical(now, was)

  prove every to in 0..before.size {
    identical(after[from].gap_to(after[to]), before[from].gap_to(before[to]))
  }

  // Equal floats are identical unless they're zeros of different signs, and no gap is zero.
  prove now == was and was > 0.0
}

// Slides the dots until the least x and the least y are zero. The band's floats round differently
// in different places, so it's measured here, and reads the same wherever the picture sits.
fn in_corner(dots: [Dot]) -> List<Dot> {
  leftmost = dots.min_by(dot => dot.x) else return []
  topmost = dots.min_by(dot => dot.y) else return []
  dots.map(dot => Dot { ..dot, x: dot.x - leftmost.x, y: dot.y - topmost.y })
}

// The area of circles whose squared radii have this sum, shared among `count`.
fn area_per(count: Size, squared_radii: Int) -> Amount {
  require count > 0
  claim is_pi_times(result, squared_radii, count)

  rounded(pi * F64(squared_radii) / F64(count))
}

fn circumference(radius: Int) -> Amount {
  claim is_pi_times(result, 200 * radius, 1)

  rounded(tau * F64(radius * per_hundredth))
}

pub fn Readings.value(self, measure: Measure) -> Value? {
  match measure {
    :area => Value { rounded: @area, for_ratio: Fraction { total: @squared_radii } }
    :outline => Value { rounded: @outline, for_ratio: Fraction { total: @radii } }
    :spacing => Value.of_rounded(try @spacing)
    :band => Value.of_rounded(@band)
    :size => Value {
      rounded: try @size,
      for_ratio: Fraction { total: @squared_radii, count: @count },
    }
  }
}

// Whether `gap` is the least from one dot to any other among the first `count`. It's infinite if
// there's no other.
spec fn is_least_gap(gap: F64, dots: [Dot], from: Int, count: Int) -> Bool {
  0 <= from < dots.size
    and count <= dots.size
    and (every to in 0..count { to == from or gap <= dots[from].gap_to(dots[to]) })
    and (gap == F64.infinity()
      or any to in 0..count { to != from and gap == dots[from].gap_to(dots[to]) })
}

// Returns the gap from each dot to its nearest neighbour.
pub fn nearest_gaps(dots: [Dot]) -> List<F64> {
  claim result.size == dots.size
  claim every i in 0..dots.size { is_least_gap(result[i], dots, i, dots.size) }

  var gaps = List.filled(dots.size, F64.infinity())
  for i, dot in dots {
    // Each dot so far has its least gap to the others so far.
    invariant every k in 0..i { is_least_gap(gaps[k], dots, k, i) }
    invariant every k in i..dots.size { gaps[k] == F64.infinity() }

    for j in 0..i {
      invariant every k in 0..j { is_least_gap(gaps[k], dots, k, i + 1) }
      invariant every k in j..i { is_least_gap(gaps[k], dots, k, i) }
      invariant is_least_gap(gaps[i], dots, i, j)

      gap = dot.gap_to(dots[j])
      prove identical(gap, dots[j].gap_to(dot))
      gaps[i] = min(gaps[i], gap)
      gaps[j] = min(gaps[j], gap)
    }
  }

  gaps
}

fn rounded(value: F64) -> Amount {
  claim -1.0 <= value <= 1_000_000_001.0 and (F64(result) - value).abs() <= 0.500001

  Amount.of(value.round().to_int() else panic("a measure is finite"))
    else panic("no panel has room for more")
}
