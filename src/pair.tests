import ./band
import ./flag
import ./measure { nearest_gaps }
import ./samples { irregular_panel, panel_of, row_of }
import ./verdict { lean }

test "a measure is matched, unmatched, or asked for and not reached" {
  pair = Pair { left: row_of(2, 400), right: row_of(4, 200), asked: [:outline, :band] }
  expect pair.status(:outline) == :matched and pair.percent_apart(:outline) == "0.0%"
  expect pair.status(:area) == :unmatched and pair.percent_apart(:area) == "100.0%"
  expect pair.status(:band) == :not_reached
}

test "an edit that spoils a match makes it not reached" {
  pair = Pair { left: row_of(2, 400), right: row_of(4, 200), asked: [:outline] }
  expect pair.with_panel(:right, row_of(4, 203)).status(:outline) == :not_reached
}

test "a measure that neither panel has isn't matched" {
  expect Pair { left: row_of(1, 300), right: row_of(1, 300) }.status(:spacing) == :unmatched
}

// The radius, and the gap to the next dot. Both are near the least allowed, where rounding counts
// most.
type SmallLength = Int where 50 <= it <= 53
type SmallDots = List<(SmallLength, SmallLength)> where 2 <= it.size <= 12

fn tight_row(dots: SmallDots) -> Panel {
  var placed = List<(Int, Int, Int)>(), edge = 100
  for (radius, gap) in dots {
    placed.push((edge + radius, 5000, radius))
    edge += 2 * radius + gap
  }

  panel_of(placed)
}

// What someone who has the coordinates would work out, apart from a constant factor.
fn unrounded(panel: Panel, measure: Measure) -> F64 {
  squares = F64(panel.dots.sum(dot => dot.radius * dot.radius))
  match measure {
    :area => squares
    :outline => F64(panel.dots.sum(dot => Int(dot.radius)))
    :spacing => nearest_gaps(panel.dots).sum() / F64(panel.count())
    :band => band.area(band.around(panel.dots))
    :size => squares / F64(panel.count())
  }
}

test "rounding decides no match and no flag by more than 0.02%" (
  left: SmallDots,
  right: SmallDots,
) {
  pair = Pair { left: tight_row(left), right: tight_row(right) }
  for measure in Measure.all {
    (a, b) = (unrounded(pair.left, measure), unrounded(pair.right, measure))
    ratio = max(a, b) / min(a, b)
    expect if pair.status(measure) == :matched { ratio < 1.01021 } else { ratio > 1.00979 }
    if left.size != right.size and ratio > 1.00021 { expect flag.flag([pair], measure) is not none }
  }
}

// Up to four dots, whose radii are these times `scale`.
fn scaled(radii: [Int], scale: Int) -> Panel {
  panel_of(
    List.filled_by(radii.size, i => (2500 + i % 2 * 5000, 2500 + i / 2 * 5000, radii[i] * scale))
  )
}

// Radii that put a measure exactly so many percent apart.
const edges: List<(Measure, List<Int>, List<Int>, Int)> = [
  (:area, [10], [4, 6, 7], 1),
  (:area, [1, 3], [1, 1, 3], 10),
  (:outline, [50, 50], [33, 34, 34], 1),
  (:outline, [10], [5, 6], 10),
  (:size, [10], [9, 11], 1),
  (:size, [1, 3], [1, 1, 2, 4], 10),
]

test "at every size of dot, exactly 1% is a match, and exactly 10% isn't strong" {
  (measure, fewer, more, percent) = each(edges)
  for scale in 1..=800 {
    if (fewer + more).any(radius => not 50 <= radius * scale <= 2400) { continue }
    (few, many) = (scaled(fewer, scale), scaled(more, scale))
    for pair in [Pair { left: few, right: many }, Pair { left: many, right: few }] {
      expect pair.percent_apart(measure) == "{percent}.0%"
      expect (pair.status(measure) == :matched) == (percent == 1)
      expect lean(pair, measure) == if percent == 1 { :level } else { :higher }
    }
  }
}

fn expect_true_percentages(pair: Pair) {
  for measure in Measure.all {
    text = pair.percent_apart(measure) else continue
    shown = text.trim_suffix("%").to_float() else panic("{text} isn't a percentage")
    expect (shown <= 1.0) == (pair.status(measure) == :matched)
    if pair.larger_side() is not none {
      expect (shown > 10.0) == (lean(pair, measure) is :strongly_higher | :strongly_lower)
    }

    (a, b) = if measure is :spacing | :band and pair.values(measure) is some((left, right)) {
      (F64(left.rounded), F64(right.rounded))
    } else {
      (unrounded(pair.left, measure), unrounded(pair.right, measure))
    }

    apart = if a == b { 0.0 } else { 100.0 * (a - b).abs() / min(a, b) }
    expect (shown - apart).abs() <= 0.050001
      or (shown == 1.1 and 1.0 < apart < 1.1)
      or (shown == 10.1 and 10.0 < apart < 10.1)
  }
}

test "a percentage is the nearest tenth that agrees with the match and the lean" (
  left: SmallDots,
  right: SmallDots,
  tries: u8,
  seed: u16,
) {
  expect_true_percentages(Pair { left: tight_row(left), right: tight_row(right) })
  expect_true_percentages(Pair { left: tight_row(left), right: irregular_panel(tries, seed) })
}
