import ./band
import ./cue
import ./measure { nearest_gaps }
import ./samples { panel_of, row_of }

test "a measure is matched, unmatched, or asked for and not reached" {
  pair = Pair { left: row_of(2, 400), right: row_of(4, 200), asked: [:outline, :band] }
  expect pair.status(:outline) == :matched and pair.percent_apart(:outline) == "0.0%"
  expect pair.status(:area) == :unmatched and pair.percent_apart(:area) == "100.0%"
  expect pair.status(:band) == :not_reached
}

test "an edit that spoils a match makes it not reached" {
  pair = Pair { left: row_of(2, 400), right: row_of(4, 200), asked: [:outline] }
  expect pair.with_panel(:right, row_of(4, 203)).status(:outline) == :not_reached
}

test "a measure that neither panel has isn't matched" {
  expect Pair { left: row_of(1, 300), right: row_of(1, 300) }.status(:spacing) == :unmatched
}

// The radius, and the gap to the next dot. Both are near the least allowed, where rounding counts
// most.
type SmallLength = Int where 50 <= it <= 53
type SmallDots = List<(SmallLength, SmallLength)> where 2 <= it.size <= 12

fn tight_row(dots: SmallDots) -> Panel {
  var placed = List<(Int, Int, Int)>(), edge = 100
  for (radius, gap) in dots {
    placed.push((edge + radius, 5000, radius))
    edge += 2 * radius + gap
  }

  panel_of(placed)
}

// What someone who has the coordinates would work out, apart from a constant factor.
fn unrounded(panel: Panel, measure: Measure) -> F64 {
  squares = F64(panel.dots.sum(dot => dot.radius * dot.radius))
  match measure {
    :area => squares
    :outline => F64(panel.dots.sum(dot => Int(dot.radius)))
    :spacing => nearest_gaps(panel.dots).sum() / F64(panel.count())
    :band => band.area(band.around(panel.dots))
    :size => squares / F64(panel.count())
  }
}

test "rounding decides no match and no flag by more than 0.02%" (
  left: SmallDots,
  right: SmallDots,
) {
  pair = Pair { left: tight_row(left), right: tight_row(right) }
  for measure in Measure.all {
    (a, b) = (unrounded(pair.left, measure), unrounded(pair.right, measure))
    ratio = max(a, b) / min(a, b)
    expect if pair.status(measure) == :matched { ratio < 1.01021 } else { ratio > 1.00979 }
    if left.size != right.size and ratio > 1.00021 { expect cue.flag([pair], measure) is not none }
  }
}
