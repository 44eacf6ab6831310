const middle = Dot { x: 5000, y: 5000, radius: 300 }

test "dots keep half a unit apart" {
  panel = Panel.of([middle])
  expect panel.adding(Dot { ..middle, x: 5650 }).count() == 2
  expect panel.adding(Dot { ..middle, x: 5649 }) fails :touching
  expect panel.adding(Dot { ..middle, x: 5390, y: 5520 }).count() == 2
  expect panel.adding(Dot { ..middle, x: 5390, y: 5519 }) fails :touching
}

test "a dot can't hide inside another" {
  expect Panel.of([middle, Dot { ..middle, radius: each(50, 300, 2000) }]) fails :touching
}

test "dots keep half a unit from each edge" {
  (x, y, outward_x, outward_y) =
    each((350, 5000, -1, 0), (9650, 5000, 1, 0), (5000, 350, 0, -1), (5000, 9650, 0, 1))

  expect Panel.of([Dot { x, y, radius: 300 }]).count() == 1
  expect Panel.of([Dot { x: x + outward_x, y: y + outward_y, radius: 300 }]) fails :off_panel
}

test "a dot that's replaced isn't in its own way" {
  corner = Dot { x: 1000, y: 1000, radius: 300 }
  panel = Panel.of([middle, corner])
  nudged = Dot { ..middle, x: 5010 }
  expect panel.replacing(0, nudged).dots == [nudged, corner]
  expect panel.replacing(1, nudged) fails :touching
  expect panel.removing(0).dots == [corner]
}
