// Adding and deleting pairs.
import ./samples { small_pair, three_pairs }
import ./typing { after, delete, down, left, page_down, right, up }

fn counts(app: App) -> List<(Size, Size)> {
  app.set.pairs.map(pair => (pair.left.count(), pair.right.count()))
}

test "a new set starts with 8 dots against 16" {
  (_, screen) = after([], "")
  expect screen.contains("▶ left: 8 dots") and screen.contains("right: 16 dots")
}

test "pairs are added, turned through and deleted" {
  (app, screen) = after([], "n6 3\rn0 0\r")
  expect counts(app) == [(8, 16), (6, 3), (0, 0)] and screen.contains("Pair 3 of 3")
  expect counts(after([], "n6 3\rn0 0\r[Dy").0) == [(8, 16), (0, 0)]
  expect counts(after([], "n6 3\r]Dy").0) == [(6, 3)]
  expect counts(after([], "Dy").0) == [(0, 0)]
}

test "a new pair needs two numbers" {
  (app, screen) = after([], "n{each("", "8", "8 -1", "8 x", "1 2 3", "1.5 2", "q")}\r")
  expect app.set.pairs.size == 1 and screen.contains("Type two whole numbers")
}

test "a new pair that has no room is refused in its box, and leaves no trace" {
  (_, asking) = after([small_pair()], "n5000 1\r")
  expect asking.contains("New pair") and asking.contains("There's no room for so many dots.")

  (app, screen) = after([small_pair()], "n5000 1\r\x1b")
  expect not screen.contains("no room") and app.set.pairs == [small_pair()]
  expect after([small_pair()], "n5000 1\r\x1bu").1.contains("There's nothing to undo.")
}

test "keys in the dialog don't reach the panels, and Escape closes it" {
  (app, screen) = after([Pair.empty()], "n {up}\t\x1b")
  expect app.set.pairs == [Pair.empty()] and (app.cursor.side, app.cursor.y) == (:left, 5000)
  expect not screen.contains("New pair")
}

test "D asks first, only y deletes, and one u takes that back" {
  pairs = three_pairs()
  (asking, screen) = after(pairs, "]D")
  expect asking.set.pairs == pairs and screen.contains("Delete pair 2?")
  expect screen.contains("It has 6 dots on the left and 3 on the right.")

  (canceled, _) = after(pairs, each("]Dn", "]D\x1b", "]DD\r\x1b", "]Dny"))
  expect canceled.set.pairs == pairs and canceled.dialog is none
  expect after(pairs, each("]Dy", "]Dyy")).0.set.pairs == [pairs[0], pairs[2]]
  expect after(pairs, "]Dyu").0.set.pairs == pairs
}

test "while D asks, no other key changes the set, the pair or the question" {
  characters =
    List.filled_by(96, i => "{Char(u8(32 + i))}").filter(key => key != "y" and key != "n")
  key = each(characters + ["\r", "\t", up, down, left, right, delete, page_down, "\x19"])
  (app, _) = after(three_pairs(), "].\rD{key}")
  expect app.set.pairs == three_pairs() and app.set.current == 1 and app.dialog == :delete_pair
}
