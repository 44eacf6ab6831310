import ./samples { generated_panel, panel_of }

fn drawn(panel: Panel, rows: Int, cursor: (Coordinate, Coordinate)? = none) -> List<Text> {
  var frame = Frame.new((2 * rows, rows))
  draw(edit frame, panel, cursor)
  frame.text().lines().map(line => "{line.trim_end()}")
}

test "a large dot is round" {
  expect drawn(panel_of([(5000, 5000, 4900)]), 2) == ["⣴⣿⣿⣦", "⠻⣿⣿⠟"]
}

test "dots smaller than a pixel show, with the band between them" {
  expect drawn(panel_of([(600, 600, 50), (9400, 600, 50)]), 2)[0] == "⠁⠉⠉⠈"
}

test "the cursor is a cross" { expect drawn(Panel.empty(), 2, (100, 100)) == ["⡏⠉⠁", "⠁"] }

test "any panel can be drawn at any size" (
  seeds: [(u8, u8, u8)],
  rows: u8,
  x: Coordinate,
  y: Coordinate,
) {
  expect drawn(generated_panel(seeds), rows % 20, (x, y)).size <= rows % 20
}
