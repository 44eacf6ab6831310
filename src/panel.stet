// One picture of dots. Every Panel comes from `Panel.of`, so its rule covers dots that were placed
// by hand, adjusted or read from a file.
import ./dot { Dot, is_same_shape, panel_size }
import ./measure { Measure, Readings, has_sums_of, is_reading, same_shape_reads_alike }
import ./value { Value }

// A Panel never changes, so its readings are taken once.
pub type Panel { pub readonly dots: List<Dot>, readings: Readings }
  // No dot is off the panel, and no two touch. These don't use the code's own tests for that.
  claim every dot in @dots { is_inside(dot) }
  claim every i in 0..@dots.size {
    every j in 0..i { not touches(@dots[i], @dots[j]) }
  }
  // They keep their clearance too, so a panel that's saved is never refused when it's read.
  claim has_room(@dots)
  // The readings are those of these dots, and are never left over from others.
  claim Readings.of(@dots) returns _ and @readings == Readings.of(@dots)
  claim every measure: Measure {
    is_reading(@readings.value(measure)?.rounded, measure, @dots)
  }
  claim has_sums_of(@readings, @dots)

spec fn is_inside(dot: Dot) -> Bool {
  dot.x - dot.radius > 0
    and dot.x + dot.radius < panel_size
    and dot.y - dot.radius > 0
    and dot.y + dot.radius < panel_size
}

spec fn touches(a: Dot, b: Dot) -> Bool {
  (a.x - b.x) * (a.x - b.x) + (a.y - b.y) * (a.y - b.y)
    <= (a.radius + b.radius) * (a.radius + b.radius)
}

pub spec fn has_room(dots: [Dot]) -> Bool {
  every i in 0..dots.size {
    dots[i].is_on_panel() and every j in 0..i { dots[i].is_clear_of(dots[j]) }
  }
}

pub table Misfit | message: Str {
  off_panel      | "a dot would be off the panel"
  touching       | "two dots would touch"
}

pub fn Panel.empty() -> Panel { Panel { dots: [], readings: Readings.of([]) } }

pub fn Panel.of(take dots: List<Dot>) -> Panel {
  claim if succeeds { result.dots == old dots }

  // Dots that have room are never refused.
  claim succeeds == has_room(old dots)

  if not dots.all(dot => dot.is_on_panel()) { fail Misfit.off_panel }
  for i, dot in dots {
    if not dots[..i].all(other => dot.is_clear_of(other)) { fail Misfit.touching }
  }

  readings = Readings.of(dots)
  Panel { dots, readings }
}

pub fn Panel.count(self) -> Size { @dots.size }

pub fn Panel.value(self, measure: Measure) -> Value? {
  claim result == Readings.of(@dots).value(measure)
  claim is_reading(result?.rounded, measure, @dots)

  @readings.value(measure)
}

pub proof fn same_shape_has_same_values(before: Panel, after: Panel) {
  require is_same_shape(before.dots, after.dots)
  claim every measure: Measure { after.value(measure) == before.value(measure) }

  same_shape_reads_alike(before.dots, after.dots)
}

pub fn Panel.adding(self, dot: Dot) -> Panel { Panel.of(@dots + [dot]) }

pub fn Panel.replacing(self, index: Size, dot: Dot) -> Panel {
  require index < @dots.size

  var dots = @dots
  dots[index] = dot
  Panel.of(dots)
}

pub fn Panel.removing(self, index: Size) -> Panel {
  require index < @dots.size

  var dots = @dots
  _ = dots.remove(index)
  Panel.of(dots) catch _ { panic("removing a dot leaves more room for the others") }
}
