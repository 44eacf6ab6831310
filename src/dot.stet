// A dot, and the rule for where dots may be.
//
// Lengths are whole hundredths of a unit, and a panel is 100 units square. So the rule is decided
// exactly, and nothing is rounded between the screen and the export.

pub const panel_size = 10_000

// The least room between two dots, and between a dot and the edge. Any less would look like
// touching.
pub const clearance = 50

pub const min_radius = 50

pub type Coordinate = Int where 0 <= it <= panel_size
pub type Radius = Int where min_radius <= it <= panel_size

// The centre is measured from the panel's top left corner.
pub data Dot { x: Coordinate, y: Coordinate, radius: Radius }

// Returns none if a number is out of range. The dot may still overhang the panel.
pub fn dot_at(x: Int, y: Int, radius: Int) -> Dot? {
  Dot { x: try Coordinate.of(x), y: try Coordinate.of(y), radius: try Radius.of(radius) }
}

pub fn Dot.is_on_panel(self) -> Bool {
  reach = @radius + clearance
  reach <= @x <= panel_size - reach and reach <= @y <= panel_size - reach
}

pub fn Dot.is_clear_of(self, other: Dot) -> Bool {
  reach = @radius + other.radius + clearance
  @squared_distance_to(other.x, other.y) >= reach * reach
}

pub fn Dot.covers(self, x: Coordinate, y: Coordinate) -> Bool {
  @squared_distance_to(x, y) <= @radius * @radius
}

// The distance from this dot's edge to the other's.
pub fn Dot.gap_to(self, other: Dot) -> F64 {
  claim result.abs() <= 20_001.0
  claim if @is_clear_of(other) { result > 0.0 }

  // With both radii added back, it meets Pythagoras, apart from the floats' rounding.
  spec between_centres = result + F64(@radius + other.radius)
  spec squared = (@x - other.x) * (@x - other.x) + (@y - other.y) * (@y - other.y)
  claim between_centres >= -1e-6
    and (between_centres * between_centres - F64(squared)).abs() <= 1e-4

  F64(@squared_distance_to(other.x, other.y)).sqrt() - F64(@radius + other.radius)
}

fn Dot.squared_distance_to(self, x: Coordinate, y: Coordinate) -> Int {
  (@x - x) * (@x - x) + (@y - y) * (@y - y)
}

// The same dots in the same order, of the same sizes, and as far across and down from each other.
pub spec fn is_same_shape(before: [Dot], after: [Dot]) -> Bool {
  after.size == before.size and every i in 0..before.size {
    after[i].radius == before[i].radius and every j in 0..before.size {
      after[i].x - after[j].x == before[i].x - before[j].x
        and after[i].y - after[j].y == before[i].y - before[j].y
    }
  }
}

// The whole units, a point, the tenths and the hundredths.
pub spec fn in_units(amount: Int) -> [u8] { "{amount / 100}.{amount / 10 % 10}{amount % 10}" }

// Writes 1234 as 12.34.
pub fn hundredths(amount: Size) -> Text {
  claim result == in_units(amount)

  "{amount / 100}.{(amount % 100).zero_pad(2)}"
}

expect hundredths(1205) == "12.05" and hundredths(7) == "0.07"
