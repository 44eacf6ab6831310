import ./effort { Effort }
import ./panel { Panel }
import ./reshape { reshaped }
import ./samples { row_of }
import ./verdict { Lean, lean }

// How total area, total outline and dot size lean after each shift.
fn leans_after_shifts(pair: Pair) -> List<List<Lean>> {
  shifts(pair, none).map(shift => {
    var effort = Effort { ..Effort.for_balancing(), limit: 1_000_000 }
    version = reshaped(pair, Aim { shift }, none, edit effort) else panic("the dots fit")
    by_size.map(measure => lean(version, measure))
  })
}

test "the shifts reach all 13 ways in which the sizes can lean, and the extremes come early" {
  reached = leans_after_shifts(Pair { left: row_of(3, 300), right: row_of(6, 300) })
  expect reached.size == max_shifts and Set.of(reached).size == 13
  expect reached[1].all(way => way == :strongly_lower)
  expect reached[2].all(way => way == :strongly_higher)
}

test "no shift gives up a match that was asked for" {
  pair = Pair { left: row_of(3, 400), right: row_of(6, 200), asked: [:outline] }
  expect leans_after_shifts(pair).map(ways => ways[1]) == [:level, :level]
}

test "there are no aims for equal numbers, or an empty panel" {
  var aims =
    Aims.of(Pair { left: each(row_of(3, 400), Panel.empty()), right: row_of(3, 200) }, none)
  expect aims.is_empty() and aims.next() is none
}

test "every size is tried early, and the aims come to an end" {
  var aims = Aims.of(Pair { left: row_of(3, 300), right: row_of(6, 300) }, none), count = 0
  while aims.next() is some(aim) {
    count += 1
    if count > 68 { expect (aim.spacing, aim.band) != (none, none) }
    expect aims.has_tried_every_size() == (count >= 68)
  }

  expect count == 14 * 4 * 6 * 6
}
