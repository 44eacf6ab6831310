// Draws a panel in braille characters. Each has two by four pixels, which are about square.
import extra/tui { Frame, Style }
import ./band
import ./dot { Coordinate, Dot, panel_size }
import ./panel { Panel }

// A character has one colour, so it shows only the last of these that has a pixel in it.
table Ink | style: Style {
  band    | Style { color: :blue }
  cursor  | Style { color: :yellow }
  dot     | Style {}
  chosen  | Style { color: :yellow, bold: true }
}

type Cell { ink: Ink = :band, pixels: u8 = 0 }

// A square that's `rows` characters tall and twice as many wide.
type Picture { rows: Size, cells: List<Cell> }

// Which bit of a braille character each of its pixels is, by row and then column.
const pixel_bits: [[u8; 2]; 4] = [[0x01, 0x08], [0x02, 0x10], [0x04, 0x20], [0x40, 0x80]]

pub fn draw(edit frame: Frame, panel: Panel, cursor: (Coordinate, Coordinate)?) {
  rows = min(frame.rows, frame.columns / 2)
  if rows == 0 { return }
  var picture = Picture { rows, cells: List.filled(2 * rows * rows, Cell {}) }
  picture.draw_band(band.around(panel.dots))
  for dot in panel.dots { picture.draw_dot(dot, :dot) }
  if cursor is some((x, y)) {
    chosen = panel.dots.first_where(dot => dot.covers(x, y))
    if chosen is some(dot) { picture.draw_dot(dot, :chosen) }

    // The right and bottom edges are just past the last pixel.
    picture.draw_cursor(F64(min(x, panel_size - 1)), F64(min(y, panel_size - 1)))
  }

  for i, cell in picture.cells {
    if cell.pixels == 0 { continue }
    braille = Char.of(0x2800 + u32(cell.pixels)) else panic("braille has 256 characters")
    frame.put(i % (2 * rows), i / (2 * rows), "{braille}", cell.ink.style)
  }
}

// The width of a pixel, in the panel's hundredths.
fn Picture.pixel(self) -> F64 { F64(panel_size) / F64(4 * @rows) }

// Sets the pixel at a point of the panel, unless that's off the picture.
fn Picture.plot(edit self, x: F64, y: F64, ink: Ink) {
  column = (x / @pixel()).floor().to_int(0, 4 * @rows - 1) else return
  row = (y / @pixel()).floor().to_int(0, 4 * @rows - 1) else return
  edit cell = @cells[row / 4 * 2 * @rows + column / 2]
  if Int(ink) > Int(cell.ink) {
    // The band would blur into a dot of one colour with it, but one dot mustn't hide another.
    if cell.ink is not :dot { cell.pixels = 0 }
    cell.ink = ink
  }

  if ink == cell.ink { cell.pixels |= pixel_bits[row % 4][column % 2] }
}

fn Picture.draw_dot(edit self, dot: Dot, ink: Ink) {
  (x, y, radius, pixel) = (F64(dot.x), F64(dot.y), F64(dot.radius), @pixel())

  // Even a dot that's smaller than a pixel has to show.
  @plot(x, y, ink)

  reach = dot.radius * 4 * @rows / panel_size + 1
  for down in -reach..=reach {
    for across in -reach..=reach {
      at_x = ((x / pixel).floor() + F64(across) + 0.5) * pixel
      at_y = ((y / pixel).floor() + F64(down) + 0.5) * pixel
      if (at_x - x).hypot(at_y - y) <= radius { @plot(at_x, at_y, ink) }
    }
  }
}

fn Picture.draw_band(edit self, arcs: [band.Arc]) {
  for i, arc in arcs {
    next = arcs[(i + 1) % arcs.size]
    ((from_x, from_y), (to_x, to_y)) = (arc.point_at(arc.to), next.point_at(next.from))
    steps =
      (max((to_x - from_x).abs(), (to_y - from_y).abs()) / @pixel()).to_int_clamped(1, panel_size)
    for step in 0..=steps {
      share = F64(step) / F64(steps)
      @plot(from_x + (to_x - from_x) * share, from_y + (to_y - from_y) * share, :band)
    }
  }
}

// The arms are long enough to show beyond a small dot, on a terminal with no colours.
fn Picture.draw_cursor(edit self, x: F64, y: F64) {
  for step in -4..=4 {
    @plot(x + F64(step) * @pixel(), y, :cursor)
    @plot(x, y + F64(step) * @pixel(), :cursor)
  }
}
