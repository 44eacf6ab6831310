import ./samples { panel_of, small_pair, three_pairs }
import ./typing { after, backspace, delete, from_blank, left, page_down, page_up }

test "a digit that names no measure does nothing" { expect after([], "2069").0.target == :outline }

test "a second l unlocks, and locking another measure moves the lock" {
  expect after([], "ll").0.locked is none and after([], "l3l").0.locked == :spacing
}

test "= enlarges a dot as + does, by the step that f says" {
  (typed, message) = each(
    (".=", "Dot 1 at 20.00, 20.00, radius 3.25"),
    (".=f", "Now in fine steps: 0.10 to move, 0.01 to resize."),
    (".=f=", "Dot 1 at 20.00, 20.00, radius 3.26"),
    (".=f=f", "Now in coarse steps: 2.50 to move, 0.25 to resize."),
  )

  expect after([small_pair()], typed).1.contains(message)
}

test "Delete and Backspace each remove a dot, and u brings them back in their order" {
  typed = ".{delete}.{backspace}"
  expect after([small_pair()], typed).0.pair().left == panel_of([(3000, 5000, 300)])
  expect after([small_pair()], typed + "uu").0.set.pairs == [small_pair()]
}

test "Page Up and Page Down go round the pairs" {
  (downs, number) = each((0, 3), (1, 1), (2, 2))
  expect after(three_pairs(), page_up + page_down.repeat(downs)).1.contains("Pair {number} of 3")
}

test "on an empty pair, a key that can do nothing says why, and leaves nothing to undo" {
  var typed = ""
  for (more, message) in [
    (".", "This panel has no dots. Press Space to place one."),
    ("Dy", "The only pair is already empty."),
    (left.repeat(25), "Cursor at 0.00, 50.00"),
    (" ", "No room: a dot would be off the panel."),
    ("u", "There's nothing to undo."),
  ] {
    typed += more
    expect from_blank(typed).1.contains(message)
  }
}
