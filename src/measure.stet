// The measures that could give the larger number away, and when two values count as a match.
import math { pi, tau }
import ./band
import ./dot { Dot, hundredths }

pub table Measure | label: Str      | meaning: Str {
  area            | "total area"    | "the areas of all the dots, added up"
  outline         | "total outline" | "the circumferences of all the dots, added up"
  spacing         | "spacing"       | "the average gap to the nearest dot, edge to edge"
  band            | "band area"     | "the area inside a band stretched around the dots' edges"
  size            | "dot size"      | "the average area of one dot"
}

// Whole hundredths of a unit, or of a square unit, so what's compared is exactly what's shown. A
// panel packed with the smallest dots has an outline of about 1.6 million.
pub type Amount = Int where 0 <= it <= 10_000_000

// Spacing needs two dots, and size needs one.
pub type Readings { area: Amount, outline: Amount, spacing: Amount?, band: Amount, size: Amount? }

// A hundredth of a square unit is 100 of the dots' own squares.
const squares_per_hundredth = 100.0

// The dots mustn't overlap.
pub fn Readings.of(dots: [Dot]) -> Readings {
  area = pi * F64(dots.sum(dot => dot.radius * dot.radius)) / squares_per_hundredth
  count = F64(dots.size)
  Readings {
    area: rounded(area),
    outline: rounded(tau * F64(dots.sum(dot => Int(dot.radius)))),
    spacing: if dots.size < 2 { none } else { rounded(nearest_gaps(dots).sum() / count) },
    band: rounded(band.area(band.around(dots)) / squares_per_hundredth),
    size: if dots.is_empty() { none } else { rounded(area / count) },
  }
}

pub fn Readings.get(self, measure: Measure) -> Amount? {
  match measure {
    :area => @area
    :outline => @outline
    :spacing => @spacing
    :band => @band
    :size => @size
  }
}

// Returns the gap from each dot to its nearest neighbour.
pub fn nearest_gaps(dots: [Dot]) -> List<F64> {
  var gaps = List.filled(dots.size, F64.infinity())
  for i, dot in dots {
    for j in 0..i {
      gap = dot.gap_to(dots[j])
      gaps[i] = min(gaps[i], gap)
      gaps[j] = min(gaps[j], gap)
    }
  }

  gaps
}

fn rounded(value: F64) -> Amount {
  Amount.of(value.round().to_int() else panic("a measure is finite"))
    else panic("no panel has room for more")
}

pub fn amount_text(amount: Amount?) -> Text {
  if amount is some(known) { hundredths(known) } else { "-" }
}

// Two values match if neither is more than 1% above the other.
pub fn is_match(a: Amount, b: Amount) -> Bool {
  claim result == (100 * a <= 101 * b and 100 * b <= 101 * a)

  (a - b).abs() * 100 <= min(a, b)
}

// Says how far the higher value is above the lower, as in "2.5%". It rounds up, so that values that
// don't match are never shown as 1.0% apart. It's none if only the lower value is zero.
pub fn percent_apart(a: Amount, b: Amount) -> Text? {
  if a == b { return "0.0%" }
  if min(a, b) == 0 { return none }
  tenths = ((a - b).abs() * 1000).ceil_div(min(a, b))
  "{tenths / 10}.{tenths % 10}%"
}
