import ./samples { panel_of, row_of }
import ./typing { after, down, from_blank, left, right, up }

test "dots are placed and resized on either panel" {
  (app, screen) = from_blank(" ++{right.repeat(4)} -\t{up} f+")
  expect app.pair().left == panel_of([(5000, 5000, 350), (6000, 5000, 325)])
  expect app.pair().right == panel_of([(6000, 4750, 301)])
  expect screen.contains("Dot 1 at 60.00, 47.50, radius 3.01")
}

test "a dot can't be placed on another, or grown into it" {
  (app, screen) = from_blank(" {right.repeat(3)} {each(" ", "+++++", ">>>")}")
  expect app.pair().left.count() == 2 and screen.contains("two dots would touch")
}

test "a dot is carried as far as the edge, and put down" {
  (app, screen) = from_blank(" \r{left.repeat(30)}")
  expect app.pair().left == panel_of([(500, 5000, 300)]) and screen.contains("off the panel")
  expect from_blank(" \r{up}\r{up}").0.pair().left == panel_of([(5000, 4750, 300)])
}

test "the cursor goes from dot to dot, and removes one" {
  (app, _) = after([Pair { left: row_of(3, 200), right: row_of(1, 200) }], ".,,x")
  expect app.pair().left == panel_of([(1000, 5000, 200), (3000, 5000, 200)])
}

test "all the dots shrink together, or none does" {
  pair = Pair { left: panel_of([(1000, 1000, 100), (3000, 1000, 300)]), right: row_of(1, 200) }
  (app, screen) = after([pair], "<<<")
  expect app.pair().left == panel_of([(1000, 1000, 50), (3000, 1000, 250)])
  expect screen.contains("can't be under 0.50")
}

test "the smallest dot can't be shrunk, or carried over the edge" {
  pair = Pair { ..Pair.empty(), left: panel_of([(5000, 9900, 50)]) }
  (typed, refusal) = each((".f-", "can't be under 0.50"), (".\r{down}", "off the panel"))
  (app, screen) = after([pair], typed)
  expect app.set.pairs == [pair] and screen.contains(refusal)
}

test "a key that needs a dot says so" {
  expect from_blank(each("x", "+", "\r")).1.contains("no dot under the cursor")
}
