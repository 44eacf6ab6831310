// The ways in which the program may reshape a panel. Each acts on all the dots at once, so the
// picture keeps its character. The work is in floats, and only `Panel.of` decides what's allowed.
import ./dot { Dot, clearance, dot_at, min_radius, panel_size }
import ./effort { Effort }
import ./measure { Measure }
import ./panel { Panel }

// What each does when it's turned up. Turned down, it does the opposite.
pub type Knob =
  | grow    // makes every dot larger
  | vary    // makes the large dots larger and the small ones smaller
  | spread  // moves the dots away from their middle
  | even    // moves each dot away from its near neighbours

// The knobs that move each measure, with the one that disturbs the picture least first.
pub table knobs_for(measure: Measure) -> List<Knob> {
  :area or :outline or :size => [:grow, :vary]
  :spacing or :band          => [:spread, :even, :grow]
}

type Disc { x: F64, y: F64, radius: F64 }

// A panel, with the unrounded dots that it came from, so that rounding doesn't build up over turns.
pub type Draft { pub readonly panel: Panel, discs: List<Disc> }
  claim @discs.size == @panel.dots.size

pub fn Draft.of(take panel: Panel) -> Draft {
  discs = panel.dots.map(dot => Disc { x: F64(dot.x), y: F64(dot.y), radius: F64(dot.radius) })
  Draft { panel, discs }
}

// Rounding to whole hundredths can narrow a gap by a little under 4.
const safe_gap = F64(clearance) + 4.0

// Pushing further than needed lets a crowd settle in fewer sweeps.
const overshoot = 20.0

// Each push is a little sideways, or dots in an exact line could never slip past each other.
const skew = 0.02

const max_sweeps = 60

// Measuring a panel costs about as much as this many sweeps.
const sweeps_per_measurement = 8

// Turns a knob by `amount`, where 0.1 is a change of about a tenth, and nudges the dots apart.
// Returns none if they don't fit. It adds to `effort` about how many pairs of dots it looked at.
pub fn Draft.turned(self, knob: Knob, amount: F64, edit effort: Effort) -> Draft? {
  claim if result is some(changed) { changed.panel.count() == @panel.count() }

  var discs = @discs
  match knob {
    :grow => for edit disc in discs { disc.radius *= amount.exp() }
    :vary => vary(edit discs, amount)
    :spread => spread(edit discs, amount)
    :even => even_out(edit discs, amount)
  }

  for edit disc in discs { disc.radius = max(disc.radius, F64(min_radius)) }
  effort.spent += (separate(edit discs) + sweeps_per_measurement) * discs.size * discs.size / 2
  panel = Panel.of(try rounded(discs)) catch _ { return none }
  Draft { panel, discs }
}

fn vary(edit discs: [Disc], amount: F64) {
  mean = discs.sum(disc => disc.radius) / F64(discs.size)
  if amount < 0.0 {
    for edit disc in discs {
      disc.radius = mean + (disc.radius - mean) * (4.0 * amount).exp()
    }

    return
  }

  // Going by rank lets dots of one size move apart too.
  by_size = List.filled_by(discs.size, i => i).sorted_by(i => discs[i].radius)
  for rank, i in by_size {
    discs[i].radius *= (amount * (F64(2 * rank + 1) / F64(discs.size) - 1.0)).exp()
  }
}

fn spread(edit discs: [Disc], amount: F64) {
  xs = spread_along(discs.map(disc => (disc.x, disc.radius)), amount)
  ys = spread_along(discs.map(disc => (disc.y, disc.radius)), amount)
  for i in 0..discs.size { discs[i] = Disc { ..discs[i], x: xs[i], y: ys[i] } }
}

// Spreads the (centre, radius) of each dot along one axis. If the group then overhangs one edge, it
// slides back, so that it isn't flattened against it.
fn spread_along(spans: [(F64, F64)], amount: F64) -> List<F64> {
  middle = spans.sum(span => span.0) / F64(spans.size)
  centres = spans.map(span => middle + (span.0 - middle) * amount.exp())
  var room_before = F64.infinity(), room_after = F64.infinity()
  for i, centre in centres {
    reach = spans[i].1 + safe_gap
    room_before = min(room_before, centre - reach)
    room_after = min(room_after, F64(panel_size) - centre - reach)
  }

  slide = if room_before + room_after < 0.0 {
    (room_after - room_before) / 2.0
  } else {
    max(-room_before, 0.0) - max(-room_after, 0.0)
  }

  centres.map(centre => centre + slide)
}

fn even_out(edit discs: [Disc], amount: F64) {
  if discs.size < 2 { return }
  pushes = List.filled_by(discs.size, i => push_on(discs, i))
  for i, (dx, dy) in pushes {
    discs[i].x += amount * dx
    discs[i].y += amount * dy
  }
}

// Averages the offsets from the other dots, with nearly all the weight on the closest few.
fn push_on(discs: [Disc], index: Size) -> (F64, F64) {
  disc = discs[index]
  var x = 0.0, y = 0.0, total = 0.0
  for i, other in discs {
    if i == index { continue }
    (dx, dy) = (disc.x - other.x, disc.y - other.y)
    weight = 1.0 / (dx * dx + dy * dy).powi(4)
    (x, y, total) = (x + weight * dx, y + weight * dy, total + weight)
  }

  (x / total, y / total)
}

// Pushes the dots off each other and onto the panel, until they settle or it gives up. Returns the
// number of sweeps that it made.
fn separate(edit discs: [Disc]) -> Int {
  for sweep in 1..=max_sweeps {
    for edit disc in discs {
      reach = min(disc.radius + safe_gap, F64(panel_size / 2))
      disc.x = disc.x.clamp(reach, F64(panel_size) - reach)
      disc.y = disc.y.clamp(reach, F64(panel_size) - reach)
    }

    var is_settled = true
    for i in 0..discs.size {
      for j in 0..i {
        (dx, dy) = push_apart(discs[i], discs[j]) else continue
        discs[i] = Disc { ..discs[i], x: discs[i].x + dx, y: discs[i].y + dy }
        discs[j] = Disc { ..discs[j], x: discs[j].x - dx, y: discs[j].y - dy }
        is_settled = false
      }
    }

    if is_settled { return sweep }
  }

  max_sweeps
}

// If two dots are too close, returns how far the first has to move, with the second moving as far
// the other way.
fn push_apart(a: Disc, b: Disc) -> (F64, F64)? {
  (dx, dy, needed) = (a.x - b.x, a.y - b.y, a.radius + b.radius + safe_gap)
  if dx * dx + dy * dy >= needed * needed { return none }
  distance = (dx * dx + dy * dy).sqrt()
  push = (needed + overshoot - distance) / 2.0
  if distance == 0.0 { return (push, 0.0) }
  (push * (dx - skew * dy) / distance, push * (dy + skew * dx) / distance)
}

// What's lost in rounding one radius is carried to the next. Otherwise equal dots would all round
// the same way, and their totals could only move in large steps.
fn rounded(discs: [Disc]) -> List<Dot>? {
  claim if result is some(dots) { dots.size == discs.size }

  var dots = List<Dot>(), carried = 0.0
  for disc in discs {
    radius = max((disc.radius + carried).round(), F64(min_radius))
    carried += disc.radius - radius
    (x, y) = (try disc.x.round().to_int(), try disc.y.round().to_int())
    dots.push(try dot_at(x, y, try radius.to_int()))
  }

  dots
}
