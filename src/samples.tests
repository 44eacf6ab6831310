// Panels, pairs and sets for the tests of other modules.
import random
import ./dot { Dot }
import ./pair { Pair }
import ./panel { Panel }
import ./scatter { scattered_pair }

// Makes a panel from (x, y, radius) in hundredths.
pub fn panel_of(dots: [(Int, Int, Int)]) -> Panel {
  Panel.of(dots.map(((x, y, radius)) => Dot { x, y, radius })) catch e { panic("{e.message}") }
}

// Makes a panel from generated bytes, leaving out each dot that has no room. The places and sizes
// are coarse, so that dots often line up or tie.
pub fn generated_panel(dots: [(u8, u8, u8)]) -> Panel {
  var built = Panel.empty()
  for (x, y, size) in dots {
    radius = [300, 50, 140, 425, 900, 2500][size % 6]
    dot = Dot { x: 500 + Int(x) * 7 % 19 * 500, y: 500 + Int(y) * 11 % 19 * 500, radius }
    built = built.adding(dot) catch _ { continue }
  }

  built
}

// Makes a panel from this many tries at a dot of any size in any place, as adjusting can leave one.
pub fn irregular_panel(tries: Size, seed: Int) -> Panel {
  var rng = random.new(seed), dots = List<Dot>()
  for _ in 0..tries {
    (x, y) = (rng.between(0, 10_000), rng.between(0, 10_000))
    largest = rng.between(50, 2000)
    dot = Dot { x, y, radius: rng.between(50, largest) }
    if dot.is_on_panel() and dots.all(other => dot.is_clear_of(other)) { dots.push(dot) }
  }

  Panel.of(dots) catch e { panic("{e.message}") }
}

// Makes a row of up to nine equal dots, 10 units apart.
pub fn row_of(count: Int, radius: Int) -> Panel {
  panel_of(List.filled_by(Size(count), i => (1000 + i * 1000, 5000, radius)))
}

// For each sum, makes a pair with one dot of radius 10.00, against two whose radii add up to it.
pub fn one_against_two(sums: [Int]) -> List<Pair> {
  sums.map(sum => Pair {
    left: panel_of([(5000, 5000, 1000)]),
    right: panel_of([(3000, 5000, 500), (7000, 5000, sum - 500)]),
  })
}

// Makes newly scattered pairs with these numbers of dots.
pub fn scattered_set(numbers: [(Int, Int)], seed: Int) -> List<Pair> {
  var rng = random.new(seed), pairs = List<Pair>()
  for (left, right) in numbers {
    pairs.push(scattered_pair(Size(left), Size(right), edit rng) else panic("they fit"))
  }

  pairs
}

pub fn scattered(left: Int, right: Int, seed: Int) -> Pair {
  scattered_set([(left, right)], seed)[0]
}

// Three dots on the left and one on the right, with neither picture centred.
pub fn small_pair() -> Pair {
  Pair {
    left: panel_of([(2000, 2000, 300), (4000, 2000, 300), (3000, 5000, 300)]),
    right: panel_of([(7000, 7000, 300)]),
  }
}

pub fn three_pairs() -> List<Pair> {
  [1, 2, 3].map(count => Pair { left: row_of(count + 4, 300), right: row_of(count + 1, 300) })
}
