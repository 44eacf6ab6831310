// Slides a picture so that its centre, the average of its dots' centres, is the panel's middle.
import ./dot { Dot, dot_at, panel_size }
import ./panel { Misfit, Panel }

const middle = panel_size / 2

// Fails if that would push a dot off the panel.
pub fn centred(panel: Panel) -> Panel {
  require panel.count() > 0

  across = slide_to_middle(panel.dots.sum(dot => Int(dot.x)), panel.count())
  down = slide_to_middle(panel.dots.sum(dot => Int(dot.y)), panel.count())
  var dots = List<Dot>()
  for dot in panel.dots {
    dots.push(dot_at(dot.x + across, dot.y + down, dot.radius) else fail Misfit.off_panel)
  }

  Panel.of(dots)
}

// The slide along one axis, for `count` places that add up to `total`. An exact half goes to the
// shorter slide, so a centred picture stays put.
fn slide_to_middle(total: Int, count: Size) -> Int {
  require count > 0

  (middle * count - total).mul_div(1, count, :half_down) else panic("a slide fits in an Int")
}
