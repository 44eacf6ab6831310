// The text of coordinates.csv.
import ./dot { Dot, hundredths, in_units }
import ./pair { Pair, Side }

// A row for each dot, in units from the panel's top left corner.
pub fn coordinates(pairs: [Pair]) -> Text {
  claim result == "pair,side,dot,x,y,radius\n" + set_rows(pairs)

  // No cell needs quotes, since each is a number or the name of a side.
  var text = "pair,side,dot,x,y,radius\n"
  for index, pair in pairs {
    text += panel_coordinates(index, :left, pair.left.dots)
    text += panel_coordinates(index, :right, pair.right.dots)
  }

  text
}

fn panel_coordinates(pair_index: Size, side: Side, dots: [Dot]) -> Text {
  claim result == panel_rows(pair_index, side, dots)

  var text = ""
  for index, dot in dots {
    (x, y, radius) = (hundredths(dot.x), hundredths(dot.y), hundredths(dot.radius))
    text += "{pair_index + 1},{side.name},{index + 1},{x},{y},{radius}\n"
  }

  text
}

spec fn set_rows(pairs: [Pair]) -> [u8] {
  last = pairs.last() else return []
  index = pairs.size - 1
  set_rows(pairs[..index])
    + panel_rows(index, :left, last.left.dots)
    + panel_rows(index, :right, last.right.dots)
}

spec fn panel_rows(pair_index: Int, side: Side, dots: [Dot]) -> [u8] {
  last = dots.last() else return []
  index = dots.size - 1
  panel_rows(pair_index, side, dots[..index]) + dot_row(pair_index, side, index, last)
}

spec fn dot_row(pair_index: Int, side: Side, index: Int, dot: Dot) -> [u8] {
  "{pair_index + 1},{side.name},{index + 1},"
    + in_units(dot.x)
    + ","
    + in_units(dot.y)
    + ","
    + in_units(dot.radius)
    + "\n"
}
