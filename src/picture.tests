import ./samples { generated_panel, irregular_panel, panel_of }

fn drawn(panel: Panel, rows: Int, cursor: (Coordinate, Coordinate)? = none) -> List<Text> {
  var frame = Frame.new((2 * rows, rows))
  draw(edit frame, panel, cursor)
  frame.text().lines().map(line => "{line.trim_end()}")
}

test "a large dot is round" {
  expect drawn(panel_of([(5000, 5000, 4900)]), 2) == ["⣴⣿⣿⣦", "⠻⣿⣿⠟"]
}

test "dots smaller than a pixel show, with the band between them" {
  expect drawn(panel_of([(600, 600, 50), (9400, 600, 50)]), 2)[0] == "⠁⠉⠉⠈"
}

test "the cursor is a cross" { expect drawn(Panel.empty(), 2, (100, 100)) == ["⡏⠉⠁", "⠁"] }

test "the cursor shows in the bottom right corner" {
  expect drawn(Panel.empty(), 2, (10_000, 10_000)) == ["   ⢀", " ⢀⣀⣸"]
}

test "any panel can be drawn at any size" (
  seeds: [(u8, u8, u8)],
  rows: u8,
  x: Coordinate,
  y: Coordinate,
) {
  expect drawn(generated_panel(seeds), rows % 20, (x, y)).size <= rows % 20
}

// Reads a pixel back. Braille numbers its dots down the left three, down the right three, and then
// across the bottom.
fn is_lit(lines: [Text], column: Size, row: Size) -> Bool {
  character = lines.get(row / 4)?.char_list().get(column / 2) else return false
  bit = if row % 4 == 3 { 6 + column % 2 } else { row % 4 + 3 * (column % 2) }
  character != ' ' and (((Int(character) - 0x2800) >> bit) & 1) == 1
}

test "all of every dot shows where it is, wherever the cursor is" (
  tries: u8,
  seed: u16,
  x: Coordinate,
  y: Coordinate,
) {
  panel = irregular_panel(tries, seed)
  lines = drawn(panel, 10, (x, y))
  for row in 0..40 {
    for column in 0..40 {
      if panel.dots.any(dot => dot.covers(125 + 250 * column, 125 + 250 * row)) {
        expect is_lit(lines, column, row)
      }
    }
  }

  expect panel.dots.all(dot => is_lit(lines, dot.x / 250, dot.y / 250))
}

test "the cursor shows where it is, wherever the arrows take it, at any size" {
  rows = each(1..=30)
  for x in 0..=10_000 by 1250 {
    for y in 0..=10_000 by 1250 {
      lines = drawn(Panel.empty(), rows, (x, y))

      // A point on the line between two pixels may go to either.
      columns = [max(x - 1, 0), min(x + 1, 9999)].map(at => Size(at * 4 * rows / 10_000))
      levels = [max(y - 1, 0), min(y + 1, 9999)].map(at => Size(at * 4 * rows / 10_000))
      expect columns.any(column => levels.any(level => is_lit(lines, column, level)))
    }
  }
}
