// How values and percentages are written, on the screen and in the report.
import ./dot { hundredths }
import ./value { Value, per_hundredth, ratio }

// To the nearest hundredth.
pub fn value_text(value: Value?) -> Text {
  known = value else return "-"
  hundredths((known.rounded + per_hundredth / 2) / per_hundredth)
}

// Says how far the higher value is above the lower, as in "2.5%". That's to the nearest tenth, but
// never rounded down to 1.0% or 10.0%. It's none if only the lower value is zero.
pub fn percent_apart(a: Value, b: Value) -> Text? {
  (x, y) = ratio(a, b)
  if x == y { return "0.0%" }
  if min(x, y) == 0 { return none }
  tenths = tenths_above(min(x, y), max(x, y))
  "{tenths / 10}.{tenths % 10}%"
}

fn tenths_above(low: Int, high: Int) -> Size {
  require 0 < low <= high
  claim (result <= 10) == (100 * high <= 101 * low)
  claim (result <= 100) == (100 * high <= 110 * low)

  excess = (high - low) * 1000
  nearest = (excess + low / 2) / low
  if nearest is 10 | 100 and excess > nearest * low { nearest + 1 } else { nearest }
}
