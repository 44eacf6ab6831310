import ./measure { Measure }
import ./samples { generated_panel, irregular_panel, panel_of }

// Makes a panel of dots with a radius of 3.00.
fn dots_at(places: [(Int, Int)]) -> Panel { panel_of(places.map(((x, y)) => (x, y, 300))) }

test "each dot counts once, whatever its size" {
  expect centred(panel_of([(3000, 5000, 1000), (6000, 5000, 100)]))
    == panel_of([(3500, 5000, 1000), (6500, 5000, 100)])
}

test "an exact half goes to the shorter slide, in every direction" {
  expect centred(dots_at([(4000, 3000), (5001, 5003)])) == dots_at([(4499, 3998), (5500, 6001)])
  expect centred(dots_at([(6000, 7000), (4999, 4997)])) == dots_at([(5501, 6002), (4500, 3999)])
}

test "any other slide goes to the nearest hundredth" {
  expect centred(dots_at([(4000, 5000), (5000, 5000), (6002, 5000)]))
    == dots_at([(3999, 5000), (4999, 5000), (6001, 5000)])

  nearly = dots_at([(4000, 5000), (5000, 5000), (6001, 5000)])
  expect centred(nearly) == nearly
}

test "a dot may slide to half a unit from any edge, and no further" {
  (x, y) = each((1, 0), (-1, 0), (0, 1), (0, -1))
  fits = [-2900, -1900, 4575].map(at => (5000 + x * at, 5000 + y * at))
  expect centred(dots_at(fits)).dots[2]
    == Dot { x: 5000 + x * 4650, y: 5000 + y * 4650, radius: 300 }

  too_far = each(4576, 4650)
  places = [-2900, -1900, too_far].map(at => (5000 + x * at, 5000 + y * at))
  expect centred(dots_at(places)) fails :off_panel
}

test "a dot whose centre would leave the panel is refused too" {
  expect centred(dots_at([(500, 5000), (1500, 5000), (9500, 5000)])) fails :off_panel
}

// A slow, plain model, which tries every slide along one axis.
fn plain_slide(places: [Int]) -> Int {
  slides = List.filled_by(10_001, i => i - 5000)
  slides.min_by(slide => (places.sum(place => place + slide - 5000).abs(), slide.abs()))
    else panic("there are slides")
}

fn expect_as_model(panel: Panel) {
  if panel.count() == 0 { return }
  across = plain_slide(panel.dots.map(dot => Int(dot.x)))
  down = plain_slide(panel.dots.map(dot => Int(dot.y)))
  slid = panel.dots.map(dot => (dot.x + across, dot.y + down, Int(dot.radius)))
  if slid.any(((x, y, radius)) => max((x - 5000).abs(), (y - 5000).abs()) + radius > 4950) {
    expect centred(panel) fails :off_panel
    return
  }

  after = centred(panel)
  expect after == panel_of(slid) and centred(after) == after
  expect Measure.all.all(measure => after.value(measure) == panel.value(measure))
}

test "centring agrees with a plain model, and changes no measure" (tries: u8, seed: u16) {
  expect_as_model(irregular_panel(tries % 20, seed))
}

test "it does so too for dots that line up" (seeds: [(u8, u8, u8)]) {
  expect_as_model(generated_panel(seeds))
}
