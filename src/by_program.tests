// What m, b and c do when they're typed, in that order.
import ./coordinates { coordinates }
import ./pair { Side }
import ./report { lines_starting, report }
import ./samples { panel_of, row_of, small_pair }
import ./typing { after, from_blank, left, prose, right, table_words, up }

// Adds eleven pairs to the first, for six of 8 and 16 and six of 16 and 8.
const twelve_pairs = "n8 16\r".repeat(5) + "n16 8\r".repeat(6)

// Makes a set of one pair, whose left panel has these dots and whose right is empty.
fn on_the_left(dots: [(Int, Int, Int)]) -> List<Pair> {
  [Pair { ..Pair.empty(), left: panel_of(dots) }]
}

test "one measure is matched and locked, and then a second is matched" {
  (app, screen) = after([], "\tlm4m")
  expect app.pair().status(:area) == :matched and app.pair().status(:band) == :matched
  expect screen.contains("Matched band area with total area locked.")
  expect table_words(screen, "left").starts_with("left lock 226.19")
}

test "a match changes one panel of one pair, and keeps the lock" {
  pair = Pair { left: row_of(3, 300), right: row_of(6, 300) }
  (app, screen) = after([pair, pair, pair], "]\t4l1m")
  expect app.set.pairs == [pair, Pair { ..pair, right: app.pair().right, asked: [:area] }, pair]
  expect table_words(screen, "apart").starts_with("apart matched")

  // The band was 50 × 6, and a dot of radius 3 at its ends, which is 328.2743.
  expect app.pair().right.value(:band)?.rounded is some(band) and 3_279_461 <= band <= 3_286_025
}

test "a match that isn't reached says so, and stays in the table" {
  expect after([], "5l1m").1.contains("NOT REACHED: total area with dot size locked. 100.0% apart.")
  expect table_words(after([], "5l1m{up}").1, "apart").starts_with("apart NOT REACHED")
  expect from_blank(" 3m").1.contains("NOT REACHED: spacing. A panel has too few dots.")
}

test "a match that costs an earlier one says so" {
  expect after([], "m2m").1.contains("No longer matched: total area.")
}

test "m against an empty panel records each request, and changes no dot" {
  pair = Pair { ..small_pair(), right: Panel.empty() }
  var typed = ""
  for measure in Measure.all {
    typed += "{Int(measure) + 1}m"
    (app, screen) = after([pair], typed)
    expect screen.contains("NOT REACHED: {measure.label}. A panel has too few dots.")
    expect lines_starting(app.set.pairs, "NOT REACHED").size == Int(measure) + 1
    expect app.pair().left.dots == pair.left.dots
  }
}

test "b balances twelve new pairs, a second changes nothing, and one u takes it all back" {
  (before, _) = after([], twelve_pairs)
  expect lines_starting(before.set.pairs, "UNBALANCED total area")
    == ["UNBALANCED total area: higher in 12 (12 strong), lower in 0 (0 strong)"]

  (once, screen) = after([], twelve_pairs + "b")
  expect screen.contains("Balanced on all five measures. Press u to undo.")
  expect table_words(screen, "set") == "set" + " balanced".repeat(5)
  expect lines_starting(once.set.pairs, "balanced").size == 5 and not once.notice.is_warning
  expect once.set.pairs.all(
    pair => (pair.left.dots + pair.right.dots).all(dot => dot.radius >= 100)
  )

  (twice, _) = after([], twelve_pairs + "bb")
  expect twice.set.pairs == once.set.pairs and twice.notice.text.starts_with("Balanced")
  expect after([], twelve_pairs + "bbu").0.set.pairs == before.set.pairs
}

test "neither b nor its undo turns the page" {
  (typed, shown) = each(("b", 2), ("bu", 2), ("b]u", 3))
  expect after([], "n8 16\rn4 8\rn6 3\r[{typed}").1.contains("Pair {shown + 1} of 4")
}

test "with dot size locked, b names just the measures that it couldn't balance" {
  (app, screen) = after([], twelve_pairs + "5lb")
  expect screen.contains(
    "NOT REACHED: total area, total outline still unbalanced. Press u to undo."
  )
  expect app.notice.is_warning and app.locked == :size
  expect app.set.pairs.all(pair => pair.status(:size) == :matched)
}

test "b keeps the matches that were asked for, and asks for none" {
  (app, screen) = after([], twelve_pairs + "]m".repeat(4) + "b")
  expect screen.contains("NOT REACHED: total outline, dot size still unbalanced.")
  expect app.set.pairs[..4].all(pair => pair.status(:area) == :matched and pair.asked == [:area])
  expect app.set.pairs[4..].all(pair => pair.asked == [])
    and lines_starting(app.set.pairs, "NOT REACHED") == []
}

test "the starting pair can't be balanced alone" {
  (_, screen) = after([], "b")
  expect screen.contains("NOT REACHED: total area, total outline")
  expect table_words(screen, "set").starts_with("set FLAG: higher")
  expect table_words(screen, "set").ends_with(" balanced")
}

test "if b gains nothing it isn't a step of undo, and all five names can be read" {
  // The empty panels decide three measures, the match decides dot size, and spacing is locked.
  pairs = [Pair { left: row_of(2, 400), right: row_of(8, 200), asked: [:area] }]
    + List.filled(3, Pair { left: Panel.empty(), right: row_of(3, 300) })
  (app, screen) = after(pairs, "3lb")
  expect screen.contains("NOT REACHED: total area, total outline, spacing, band area, dot size")
  expect prose(screen).contains("still unbalanced. No dot has changed.") and app.set.pairs == pairs
  expect after(pairs, "3lbu").1.contains("There's nothing to undo.")
}

test "a dot that's being carried is put down by b, and its move is undone separately" {
  (moved, _) = after([], "n16 8\r.\rf{up}")
  expect after([], "n16 8\r.\rf{up}b{up}u").0.set.pairs == moved.set.pairs
}

test "c centres one panel of one pair, and one u takes it back" {
  pair = small_pair()
  (app, screen) = after([pair, pair], "]c")
  expect screen.contains("Centred the picture.") and not app.notice.is_warning
  expect app.set.pairs[0] == pair
    and coordinates([app.pair()]).lines()[1..] == [
      "1,left,1,40.00,40.00,3.00",
      "1,left,2,60.00,40.00,3.00",
      "1,left,3,50.00,70.00,3.00",
      "1,right,1,70.00,70.00,3.00",
    ]
  expect after([pair, pair], "]cu").0.set.pairs == [pair, pair]
}

test "a second c says Centred, and isn't a step of undo" {
  start = on_the_left([(4000, 3000, 300), (5001, 5003, 300)])
  (app, _) = after(start, each("c", "cc"))
  expect app.set.pairs == on_the_left([(4499, 3998, 300), (5500, 6001, 300)])
  expect app.notice.text.starts_with("Centred") and not app.notice.is_warning
  expect after(start, "ccu").0.set.pairs == start
}

test "a slide that rounds to nothing is called Centred" {
  start = on_the_left([(4000, 5000, 300), (5000, 5000, 300), (6001, 5000, 300)])
  (app, _) = after(start, "c")
  expect app.set.pairs == start and app.notice.text.starts_with("Centred")
  expect after(start, "cu").1.contains("There's nothing to undo.")
}

test "c puts down a dot that's being carried, and the cursor goes with it" {
  start = on_the_left([each((1000, 9000, 300), (5000, 5000, 300))])
  (app, _) = after(start, ".\rc")
  expect app.set.pairs == on_the_left([(5000, 5000, 300)])
    and (app.cursor.x, app.cursor.y) == (5000, 5000)

  (later, _) = after(start, ".\rc{up}")
  expect later.set.pairs == app.set.pairs and (later.cursor.x, later.cursor.y) == (5000, 4750)
}

test "carrying a dot and then centring are undone separately" {
  start = on_the_left([(1000, 9000, 300)])
  expect after(start, ".\r{up}{up}cu").0.set.pairs == on_the_left([(1000, 8500, 300)])
  expect after(start, ".\r{up}{up}cuu").0.set.pairs == start
}

test "the cursor keeps its place on a dot that slides, and otherwise stays where it is" {
  start = on_the_left([(1000, 2000, 300), (3000, 2000, 300)])
  (typed, cursor) = each(
    ("..{right}", (6250, 5000)),
    ("..{up}{up}", (3000, 1500)),
    ("{left.repeat(4)}", (4000, 5000)),
  )

  (app, _) = after(start, typed + "c")
  expect (app.cursor.x, app.cursor.y) == cursor
}

test "on an empty panel, c only warns" {
  (app, screen) = from_blank("c")
  expect screen.contains("This panel has no dots.") and app.notice.is_warning
  expect from_blank("cu").1.contains("There's nothing to undo.")
}

test "if a dot would slide off the panel, c warns and moves nothing" {
  start = on_the_left([(500, 2000, 300), (1500, 2000, 300), (9500, 2000, 300)])
  (app, screen) = after(start, ".\rc")
  expect screen.contains("No room: a dot would be off the panel.") and app.notice.is_warning
  expect app.set.pairs == start
    and (app.cursor.x, app.cursor.y) == (500, 2000)
    and not app.cursor.is_carrying()
  expect after(start, "cu").1.contains("There's nothing to undo.")
}

test "centring both panels keeps the lock, the match and the report" {
  pair = Pair {
    left: panel_of([(3000, 3000, 400), (5000, 3000, 400)]),
    right: panel_of([3000, 4500, 6000, 7500].map(x => (x, 6000, 300))),
  }

  (before, _) = after([pair], "\tlm")
  (app, _) = after([pair], "\tlmc\tc")
  dots = app.pair().panel(each(Side.all)).dots
  expect dots.sum(dot => dot.x - 5000) == 0 and dots.all(dot => dot.y == 5000)
  expect app.locked == :area and app.pair().status(:area) == :matched
  expect app.pair().asked == [:area] and report(app.set.pairs) == report(before.set.pairs)
}
