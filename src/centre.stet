// Slides a picture so that its centre, the average of its dots' centres, is the panel's middle.
import ./dot { Dot, dot_at, is_same_shape, panel_size }
import ./measure { Measure }
import ./panel { Misfit, Panel, same_shape_has_same_values }

const middle = panel_size / 2

// The average of `count` places that add up to `total` is within half a hundredth of 50.00.
spec fn is_at_middle(total: Int, count: Int) -> Bool { 2 * (total - 5000 * count).abs() <= count }

pub spec fn is_centred(dots: [Dot]) -> Bool {
  dots.size > 0
    and is_at_middle(dots.sum(dot => Int(dot.x)), dots.size)
    and is_at_middle(dots.sum(dot => Int(dot.y)), dots.size)
}

// It's the same picture, wherever it now sits, and every measure reads the same.
pub spec fn is_same_picture(before: Panel, after: Panel) -> Bool {
  is_same_shape(before.dots, after.dots)
    and every measure: Measure { after.value(measure) == before.value(measure) }
}

// Fails if that would push a dot off the panel.
pub fn centred(panel: Panel) -> Panel {
  require panel.count() > 0
  claim if succeeds { is_centred(result.dots) and is_same_picture(panel, result) }
  claim if is_centred(panel.dots) { succeeds and result == panel }

  // It's only refused if the slide would leave a dot within half a unit of an edge, or beyond it.
  spec slide = slide_for(panel)
  claim succeeds == every dot in panel.dots {
    max((dot.x + slide.0 - 5000).abs(), (dot.y + slide.1 - 5000).abs()) + dot.radius <= 4950
  }

  (across, down) = slide_for(panel)
  var dots = List<Dot>()
  for i, dot in panel.dots {
    invariant dots.size == i and every k in 0..i {
      dots[k].x == panel.dots[k].x + across
        and dots[k].y == panel.dots[k].y + down
        and dots[k].radius == panel.dots[k].radius
    }

    invariant dots.sum(slid => Int(slid.x)) == panel.dots[..i].sum(was => Int(was.x)) + i * across
    invariant dots.sum(slid => Int(slid.y)) == panel.dots[..i].sum(was => Int(was.y)) + i * down

    dots.push(dot_at(dot.x + across, dot.y + down, dot.radius) else fail Misfit.off_panel)
  }

  prove is_same_shape(panel.dots, dots)
  prove every i in 0..dots.size {
    every j in 0..i { dots[i].is_clear_of(dots[j]) }
  }

  after = Panel.of(dots)
  proof same_shape_has_same_values(panel, after)
  after
}

fn slide_for(panel: Panel) -> (Int, Int) {
  require panel.count() > 0

  (
    slide_to_middle(panel.dots.sum(dot => Int(dot.x)), panel.count()),
    slide_to_middle(panel.dots.sum(dot => Int(dot.y)), panel.count()),
  )
}

// The slide along one axis, for `count` places that add up to `total`. An exact half goes to the
// shorter slide, so a centred picture stays put.
fn slide_to_middle(total: Int, count: Size) -> Int {
  require count > 0
  claim is_at_middle(total + count * result, count)

  // No shorter slide would do.
  claim result == 0 or not is_at_middle(total + count * (result - result.sign()), count)
  claim if is_at_middle(total, count) { result == 0 }

  (middle * count - total).mul_div(1, count, :half_down) else panic("a slide fits in an Int")
}
