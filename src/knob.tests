import ./samples { generated_panel, panel_of, row_of }

fn after(panel: Panel, knob: Knob, amount: F64) -> Panel {
  var effort = Effort.for_matching()
  draft = Draft.of(panel).turned(knob, amount, edit effort) else panic("the dots fit")
  draft.panel
}

fn value(panel: Panel, measure: Measure) -> Size {
  panel.value(measure)?.rounded else panic("it has one")
}

test "growing scales the dots where they are" {
  expect after(row_of(4, 200), :grow, F64(1.5).ln()).dots == row_of(4, 300).dots
}

test "dots that grow into each other are pushed apart" {
  expect after(row_of(4, 400), :grow, F64(1.5).ln()).dots.all(dot => dot.radius == 600)
}

test "dots shrink no further than the smallest size" {
  expect after(row_of(4, 200), :grow, -5.0).dots == row_of(4, 50).dots
}

test "dots that can't fit are refused" {
  var effort = Effort.for_matching()
  expect Draft.of(row_of(9, 400)).turned(:grow, 2.0, edit effort) is none and effort.spent > 0
}

test "varying makes equal dots unequal, and turning it down evens them again" {
  varied = after(row_of(4, 200), :vary, 0.5)
  expect varied.dots.map(dot => dot.radius) == [137, 177, 227, 291]
  expect after(varied, :vary, -5.0).dots.all(dot => dot.radius == 208)
}

test "a group that spreads into an edge slides away from it" {
  spread = after(row_of(4, 200), :spread, F64(2.0).ln())
  expect spread.dots.map(dot => dot.x) == [254, 2254, 4254, 6254]
}

test "evening out widens the narrow gaps" {
  clumped = panel_of([(2000, 5000, 200), (2600, 5000, 200), (7000, 5000, 200), (7600, 5000, 200)])
  expect value(after(clumped, :even, 0.2), :spacing) > value(clumped, :spacing)
  expect value(after(clumped, :even, -0.1), :spacing) < value(clumped, :spacing)
}

test "no knob loses a dot" (seeds: [(u8, u8, u8)], knob: Knob, amount: i8) {
  var effort = Effort.for_matching()
  panel = generated_panel(seeds)
  if Draft.of(panel).turned(knob, F64(amount) / 64.0, edit effort) is some(changed) {
    expect changed.panel.count() == panel.count()
  }
}
