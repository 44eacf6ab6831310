// An option that leans these ways in total area and total outline, and is level in the rest.
fn option(area: Lean, outline: Lean, cost: F64) -> Option {
  Option { leans: [area, outline, :level, :level, :level], cost }
}

test "a set that's balanced is left as it is" {
  menus: List<List<Option>> = [
    [option(:higher, :level, 0.0), option(:level, :level, 0.1)],
    [option(:lower, :level, 0.0), option(:level, :level, 0.1)],
  ]
  expect balancing(menus, Measure.all) == [0, 0]
}

test "the milder of two changes is made" {
  menus: List<List<Option>> = [
    [option(:higher, :level, 0.0), option(:lower, :level, 5.0)],
    [option(:higher, :level, 0.0), option(:lower, :level, 3.0), option(:lower, :level, 0.5)],
  ]
  expect balancing(menus, Measure.all) == [0, 2]
}

test "two pairs change together, where either alone would make things worse" {
  menus: List<List<Option>> = [
    [option(:level, :higher, 0.0), option(:strongly_higher, :higher, 1.0)],
    [option(:level, :higher, 0.0), option(:strongly_lower, :lower, 1.0)],
  ]
  expect balancing(menus, Measure.all) == [1, 1]
}

test "the earlier measure is preferred, unless the later one is to be kept" {
  menus: List<List<Option>> = [
    [option(:higher, :higher, 0.0), option(:higher, :level, 0.1), option(:level, :higher, 9.0)],
  ]
  expect preferred(menus, [], [:area, :outline]) == ([:area], [2])
  expect preferred([menus[0][1..]], [:outline], [:area]) == ([:outline], [0])
}

fn balances(menus: [List<Option>], picks: [Size]) -> Bool {
  Measure.all.all(measure => {
    var tally = Tally {}
    for i, menu in menus { tally.add(menu[picks[i]].leans[Int(measure)], 1) }
    tally.is_even()
  })
}

test "it finds a way that has been hidden among random options" {
  var rng = random.new(1), found = 0
  for _ in 0..200 {
    var menus = List<List<Option>>()
    for _ in 0..rng.between(1, 6) {
      way = List.filled_by(5, _ => rng.below(5))
      for leans in [way, way.map(lean => 4 - lean)] {
        ways = List.filled_by(12, _ => List.filled_by(5, _ => rng.below(5))) + [leans]
        menus.push(ways.map(each_way => Option {
          leans: each_way.map(lean => Lean.all[lean]),
          cost: rng.float(),
        }))
      }
    }

    picks = balancing(menus, Measure.all) else continue
    expect balances(menus, picks)
    found += 1
  }

  expect found == 200
}
