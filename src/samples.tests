// Panels for the tests of other modules.
import ./dot { Dot }
import ./panel { Panel }

// Makes a panel from (x, y, radius) in hundredths.
pub fn panel_of(dots: [(Int, Int, Int)]) -> Panel {
  Panel.of(dots.map(((x, y, radius)) => Dot { x, y, radius })) catch e { panic("{e.message}") }
}

// Makes a panel from generated bytes, leaving out each dot that has no room. The places and sizes
// are coarse, so that dots often line up or tie.
pub fn generated_panel(dots: [(u8, u8, u8)]) -> Panel {
  var built = Panel.empty()
  for (x, y, size) in dots {
    radius = [300, 50, 140, 425, 900, 2500][size % 6]
    dot = Dot { x: 500 + Int(x) * 7 % 19 * 500, y: 500 + Int(y) * 11 % 19 * 500, radius }
    built = built.adding(dot) catch _ { continue }
  }

  built
}

// Makes a row of up to nine equal dots, 10 units apart.
pub fn row_of(count: Int, radius: Int) -> Panel {
  panel_of(List.filled_by(Size(count), i => (1000 + i * 1000, 5000, radius)))
}
