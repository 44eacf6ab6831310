// A random starting layout for a new pair.
import random { Rng }
import ./dot { Dot, Radius, clearance, min_radius, panel_size }
import ./pair { Pair }
import ./panel { Panel }

const usual_radius = 300

// The border is left free, so that the dots have room to spread.
const border = 1000

const tries_per_dot = 2000

// Both panels get dots of one size. Returns none if no room was found for so many.
pub fn scattered_pair(left: Size, right: Size, edit rng: Rng) -> Pair? {
  radius = radius_for(max(left, right))
  Pair {
    left: try scattered(left, radius, edit rng),
    right: try scattered(right, radius, edit rng),
  }
}

// Many dots are made smaller, so that they cover no more than an eighth of the panel.
fn radius_for(count: Size) -> Radius {
  Radius((2000 / (count.isqrt() + 1)).clamp(min_radius, usual_radius))
}

fn scattered(count: Size, radius: Radius, edit rng: Rng) -> Panel? {
  var dots = List<Dot>()
  while dots.size < count { dots.push(try free_place(dots, radius, edit rng)) }
  Panel.of(dots) catch _ { panic("each dot was given a free place") }
}

// Looks for a place that's at least a radius away from every other dot.
fn free_place(dots: [Dot], radius: Radius, edit rng: Rng) -> Dot? {
  (low, high) = (border + radius, panel_size - border - radius)
  for _ in 0..tries_per_dot {
    dot = Dot { x: rng.between(low, high), y: rng.between(low, high), radius }
    padded = Dot { ..dot, radius: 2 * radius - clearance }
    if dots.all(other => padded.is_clear_of(other)) { return dot }
  }

  none
}

test "a scattered pair has the numbers that were asked for" (left: u8, right: u8, seed: u8) {
  var rng = random.new(seed)
  pair = scattered_pair(left, right, edit rng) else panic("there's room for 255 dots")
  expect pair.left.count() == left and pair.right.count() == right
}

test "it gives up on more dots than fit" {
  var rng = random.new(1)
  expect scattered_pair(3, 1 << 40, edit rng) is none
}
