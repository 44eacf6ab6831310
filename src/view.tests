import ./panel { Panel }
import ./report { coordinates, lines_starting }
import ./samples { generated_panel, one_against_two, panel_of, row_of, small_pair, three_pairs }
import ./typing { after, down, from_blank, left, prose, right, table_words, up }

test "a new set starts with 8 dots against 16" {
  (_, screen) = after([], "")
  expect screen.contains("▶ left: 8 dots") and screen.contains("right: 16 dots")
}

// Whether this half of the screen has a character that's all dot.
fn has_solid_ink(screen: Str, side: Side) -> Bool {
  screen.lines().any(line => {
    characters = line.char_list()
    first = characters.find('⣿') else return false
    last = characters.find_last_where(character => character == '⣿') else first
    if side is :left { first < 40 } else { last >= 40 }
  })
}

test "each side of the screen draws its own panel, of the current pair" {
  side = each(Side.all)
  pair = Pair.empty().with_panel(side, panel_of([(5000, 5000, 3000)]))
  (_, screen) = after([Pair.empty(), pair], each("]", "]\t"))
  expect has_solid_ink(screen, side) and not has_solid_ink(screen, side.other())
}

test "any size of terminal will do" (columns: u8, rows: u8) {
  expect after([], " ", (columns % 100, rows % 40)).0.pairs.size == 1
}

test "the measures follow each edit" {
  (_, screen) = from_blank(" \t {right.repeat(4)} +")
  expect table_words(screen, "left") == "left 28.27 18.85 - 28.27 28.27"
  expect table_words(screen, "right") == "right 61.46 39.27 3.75 93.25 30.73"
  expect table_words(screen, "apart") == "apart 117.4% 108.3% - 229.8% 8.7%"
}

test "a locked band area doesn't run into the spacing beside it" {
  pair = Pair { left: panel_of([(1000, 5000, 900), (9000, 5000, 900)]), right: Panel.empty() }
  expect table_words(after([pair], "4l").1, "left").contains(" 62.00 ")
}

test "each value in the table is whole and stands apart, under any lock" (
  seeds: [(u8, u8, u8)],
  locked: Measure,
) {
  panel = generated_panel(seeds)
  (_, screen) = after([Pair { left: panel, right: panel }], "{Int(locked) + 1}l")
  row = table_words(screen, "left")
  expect row.words().filter(word => not word.bytes.all(byte => byte.is_letter())).join(" ")
    == Measure.all.map(measure => amount_text(panel.value(measure))).join(" ")
}

test "one measure is matched and locked, and then a second is matched" {
  (app, screen) = after([], "\tlm4m")
  expect app.pair().status(:area) == :matched and app.pair().status(:band) == :matched
  expect screen.contains("Matched band area with total area locked.")
  expect table_words(screen, "left").starts_with("left lock 226.19")
}

test "a match changes one panel of one pair, and keeps the lock" {
  pair = Pair { left: row_of(3, 300), right: row_of(6, 300) }
  (app, screen) = after([pair, pair, pair], "]\t4l1m")
  expect app.pairs == [pair, Pair { ..pair, right: app.pair().right, asked: [:area] }, pair]
  expect table_words(screen, "apart").starts_with("apart matched")

  // The band was 50 × 6, and a dot of radius 3 at its ends, which is 328.2743.
  expect app.pair().right.value(:band) is some(band) and 3_279_461 <= band <= 3_286_025
}

test "a match that isn't reached says so, and stays in the table" {
  expect after([], "5l1m").1.contains("NOT REACHED: total area with dot size locked. 100.0% apart.")
  expect table_words(after([], "5l1m{up}").1, "apart").starts_with("apart NOT REACHED")
  expect from_blank(" 3m").1.contains("NOT REACHED: spacing. A panel has too few dots.")
}

test "a match that costs an earlier one says so" {
  expect after([], "m2m").1.contains("No longer matched: total area.")
}

fn counts(app: App) -> List<(Size, Size)> {
  app.pairs.map(pair => (pair.left.count(), pair.right.count()))
}

test "pairs are added, turned through and deleted" {
  (app, screen) = after([], "n6 3\rn0 0\r")
  expect counts(app) == [(8, 16), (6, 3), (0, 0)] and screen.contains("Pair 3 of 3")
  expect counts(after([], "n6 3\rn0 0\r[Dy").0) == [(8, 16), (0, 0)]
  expect counts(after([], "n6 3\r]Dy").0) == [(6, 3)]
  expect counts(after([], "Dy").0) == [(0, 0)]
}

test "D asks first, only y deletes, and one u takes that back" {
  pairs = three_pairs()
  (asking, screen) = after(pairs, "]D")
  expect asking.pairs == pairs and screen.contains("Delete pair 2?")
  expect screen.contains("It has 6 dots on the left and 3 on the right.")

  (canceled, _) = after(pairs, each("]Dn", "]D\x1b", "]DD\r\x1b", "]Dny"))
  expect canceled.pairs == pairs and canceled.dialog is none
  expect after(pairs, each("]Dy", "]Dyy")).0.pairs == [pairs[0], pairs[2]]
  expect after(pairs, "]Dyu").0.pairs == pairs
}

test "while D asks, no other key changes the set, the pair or the question" {
  characters =
    List.filled_by(96, i => "{Char(u8(32 + i))}").filter(key => key != "y" and key != "n")
  key = each(characters + ["\r", "\t", up, down, left, right, "\x1b[3~", "\x1b[6~", "\x19"])
  (app, _) = after(three_pairs(), "].\rD{key}")
  expect app.pairs == three_pairs() and app.current == 1 and app.dialog == :delete_pair
}

test "a new pair needs two numbers" {
  (app, screen) = after([], "n{each("", "8", "8 -1", "8 x", "1 2 3", "1.5 2", "q")}\r")
  expect app.pairs.size == 1 and screen.contains("Type two whole numbers")
}

test "keys in the dialog don't reach the panels, and Escape closes it" {
  (app, screen) = after([Pair.empty()], "n {up}\t\x1b")
  expect app.pairs == [Pair.empty()] and (app.side, app.y) == (:left, 5000)
  expect not screen.contains("New pair")
}

test "the flags are for the whole set, and follow each edit" {
  pairs = [
    Pair { left: row_of(2, 300), right: row_of(4, 200) },
    Pair { left: row_of(4, 225), right: row_of(2, 350) },
  ]
  expect table_words(after(pairs, "").1, "set")
    == "set FLAG: lower FLAG: higher FLAG: higher FLAG: higher FLAG: lower"
  expect table_words(after(pairs, "]>").1, "set").starts_with("set UNBALANCED FLAG: higher")
}

test "a measure with no flag shows its verdict, which follows each edit" {
  pairs = one_against_two([1101, 1100, 950, 900])
  (typed, outline) = each(
    ("", "balanced"),
    ("[\t.f{"+".repeat(10)}", "UNBALANCED"),
    ("[\t.f{"+".repeat(10)}].{"-".repeat(91)}", "balanced"),
  )

  expect table_words(after(pairs, typed).1, "set")
    == "set FLAG: lower {outline} balanced FLAG: higher FLAG: lower"
}

test "any one of many pairs clears a flag, on the screen and in its report" {
  var pairs = List.filled(5, Pair { left: row_of(2, 400), right: row_of(4, 100) })
  expect table_words(after(pairs, "").1, "set").starts_with("set FLAG: lower")
  expect after(pairs, "r").1.contains("FLAG total area: lower with more dots in 5 of 5")

  pairs[each(0..5)] = Pair { left: row_of(2, 300), right: row_of(4, 300) }
  expect not after(pairs, each("", "r")).1.contains("FLAG")
}

test "the report can be read to its end, and closed" {
  expect after([], "r").1.contains("FLAG total area: higher with more dots in 1 of 1")
  expect after([], "r\x1b[F").1.contains("the average gap to the nearest dot, edge to edge")
  expect not after([], "r{each("q", "\x1b")}").1.contains("Report")
}

test "a verdict that's too long for the screen is wrapped, and not cut off" {
  pairs = one_against_two(List.filled(30, 1200) + List.filled(18, 800))
  (_, screen) = after(pairs, "r")
  expect prose(screen)
    .contains("UNBALANCED total outline: higher in 30 (30 strong), lower in 18 (18 strong)")
  expect screen.contains("│   total area             0         48          0          0")
}

test "all of the help fits on the screen" {
  (_, screen) = after([], "?")
  expect keys.help.lines().all(line => screen.contains(line))
}

test "a flag on a measure that's matched in every pair is called slight" {
  nearly = Pair { left: row_of(2, 400), right: row_of(4, 201) }
  expect table_words(after([nearly], "").1, "set").starts_with("set FLAG: lower FLAG: slight")
  apart = Pair { left: row_of(2, 400), right: row_of(4, 250) }
  expect table_words(after([nearly, apart], "").1, "set")
    .starts_with("set FLAG: lower FLAG: higher")
}

test "the first screen says how to edit" { expect after([], "").1.contains("Space places a dot") }

// Adds eleven pairs to the first, for six of 8 and 16 and six of 16 and 8.
const twelve_pairs = "n8 16\r".repeat(5) + "n16 8\r".repeat(6)

test "b balances twelve new pairs, a second changes nothing, and one u takes it all back" {
  (before, _) = after([], twelve_pairs)
  expect lines_starting(before.pairs, "UNBALANCED total area")
    == ["UNBALANCED total area: higher in 12 (12 strong), lower in 0 (0 strong)"]

  (once, screen) = after([], twelve_pairs + "b")
  expect screen.contains("Balanced on all five measures. Press u to undo.")
  expect table_words(screen, "set") == "set" + " balanced".repeat(5)
  expect lines_starting(once.pairs, "balanced").size == 5 and not once.notice.is_warning
  expect once.pairs.all(pair => (pair.left.dots + pair.right.dots).all(dot => dot.radius >= 100))

  (twice, _) = after([], twelve_pairs + "bb")
  expect twice.pairs == once.pairs and twice.notice.text.starts_with("Balanced")
  expect after([], twelve_pairs + "bbu").0.pairs == before.pairs
}

test "neither b nor its undo turns the page" {
  (typed, shown) = each(("b", 2), ("bu", 2), ("b]u", 3))
  expect after([], "n8 16\rn4 8\rn6 3\r[{typed}").1.contains("Pair {shown + 1} of 4")
}

test "with dot size locked, b names just the measures that it couldn't balance" {
  (app, screen) = after([], twelve_pairs + "5lb")
  expect screen.contains(
    "NOT REACHED: total area, total outline still unbalanced. Press u to undo."
  )
  expect app.notice.is_warning and app.locked == :size
  expect app.pairs.all(pair => pair.status(:size) == :matched)
}

test "b keeps the matches that were asked for, and asks for none" {
  (app, screen) = after([], twelve_pairs + "]m".repeat(4) + "b")
  expect screen.contains("NOT REACHED: total outline, dot size still unbalanced.")
  expect app.pairs[..4].all(pair => pair.status(:area) == :matched and pair.asked == [:area])
  expect app.pairs[4..].all(pair => pair.asked == [])
    and lines_starting(app.pairs, "NOT REACHED") == []
}

test "the starting pair can't be balanced alone" {
  (_, screen) = after([], "b")
  expect screen.contains("NOT REACHED: total area, total outline")
  expect table_words(screen, "set").starts_with("set FLAG: higher")
  expect table_words(screen, "set").ends_with(" balanced")
}

test "if b gains nothing it isn't a step of undo, and all five names can be read" {
  // The empty panels decide three measures, the match decides dot size, and spacing is locked.
  pairs = [Pair { left: row_of(2, 400), right: row_of(8, 200), asked: [:area] }]
    + List.filled(3, Pair { left: Panel.empty(), right: row_of(3, 300) })
  (app, screen) = after(pairs, "3lb")
  expect screen.contains("NOT REACHED: total area, total outline, spacing, band area, dot size")
  expect prose(screen).contains("still unbalanced. No dot has changed.") and app.pairs == pairs
  expect after(pairs, "3lbu").1.contains("There's nothing to undo.")
}

test "a dot that's being carried is put down by b, and its move is undone separately" {
  (moved, _) = after([], "n16 8\r.\rf{up}")
  expect after([], "n16 8\r.\rf{up}b{up}u").0.pairs == moved.pairs
}

// Makes a set of one pair, whose left panel has these dots and whose right is empty.
fn on_the_left(dots: [(Int, Int, Int)]) -> List<Pair> {
  [Pair { ..Pair.empty(), left: panel_of(dots) }]
}

test "c centres one panel of one pair, and one u takes it back" {
  pair = small_pair()
  (app, screen) = after([pair, pair], "]c")
  expect screen.contains("Centred the picture.") and not app.notice.is_warning
  expect app.pairs[0] == pair
    and coordinates([app.pair()]).lines()[1..] == [
      "1,left,1,40.00,40.00,3.00",
      "1,left,2,60.00,40.00,3.00",
      "1,left,3,50.00,70.00,3.00",
      "1,right,1,70.00,70.00,3.00",
    ]
  expect after([pair, pair], "]cu").0.pairs == [pair, pair]
}

test "a second c says Centred, and isn't a step of undo" {
  start = on_the_left([(4000, 3000, 300), (5001, 5003, 300)])
  (app, _) = after(start, each("c", "cc"))
  expect app.pairs == on_the_left([(4499, 3998, 300), (5500, 6001, 300)])
  expect app.notice.text.starts_with("Centred") and not app.notice.is_warning
  expect after(start, "ccu").0.pairs == start
}

test "a slide that rounds to nothing is called Centred" {
  start = on_the_left([(4000, 5000, 300), (5000, 5000, 300), (6001, 5000, 300)])
  (app, _) = after(start, "c")
  expect app.pairs == start and app.notice.text.starts_with("Centred")
  expect after(start, "cu").1.contains("There's nothing to undo.")
}

test "c puts down a dot that's being carried, and the cursor goes with it" {
  start = on_the_left([each((1000, 9000, 300), (5000, 5000, 300))])
  (app, _) = after(start, ".\rc")
  expect app.pairs == on_the_left([(5000, 5000, 300)]) and (app.x, app.y) == (5000, 5000)

  (later, _) = after(start, ".\rc{up}")
  expect later.pairs == app.pairs and (later.x, later.y) == (5000, 4750)
}

test "carrying a dot and then centring are undone separately" {
  start = on_the_left([(1000, 9000, 300)])
  expect after(start, ".\r{up}{up}cu").0.pairs == on_the_left([(1000, 8500, 300)])
  expect after(start, ".\r{up}{up}cuu").0.pairs == start
}

test "the cursor keeps its place on a dot that slides, and otherwise stays where it is" {
  start = on_the_left([(1000, 2000, 300), (3000, 2000, 300)])
  (typed, cursor) = each(
    ("..{right}", (6250, 5000)),
    ("..{up}{up}", (3000, 1500)),
    ("{left.repeat(4)}", (4000, 5000)),
  )

  (app, _) = after(start, typed + "c")
  expect (app.x, app.y) == cursor
}

test "on an empty panel, c only warns" {
  (app, screen) = from_blank("c")
  expect screen.contains("This panel has no dots.") and app.notice.is_warning
  expect from_blank("cu").1.contains("There's nothing to undo.")
}

test "if a dot would slide off the panel, c warns and moves nothing" {
  start = on_the_left([(500, 2000, 300), (1500, 2000, 300), (9500, 2000, 300)])
  (app, screen) = after(start, ".\rc")
  expect screen.contains("No room: a dot would be off the panel.") and app.notice.is_warning
  expect app.pairs == start and (app.x, app.y) == (500, 2000) and not app.is_carrying()
  expect after(start, "cu").1.contains("There's nothing to undo.")
}

test "centring both panels keeps the lock, the match and the report" {
  pair = Pair {
    left: panel_of([(3000, 3000, 400), (5000, 3000, 400)]),
    right: panel_of([3000, 4500, 6000, 7500].map(x => (x, 6000, 300))),
  }

  (before, _) = after([pair], "\tlm")
  (app, _) = after([pair], "\tlmc\tc")
  dots = app.pair().panel(each(Side.all)).dots
  expect dots.sum(dot => dot.x - 5000) == 0 and dots.all(dot => dot.y == 5000)
  expect app.locked == :area and app.pair().status(:area) == :matched
  expect app.pair().asked == [:area] and report(app.pairs) == report(before.pairs)
}

test "no warning hides another, or a message of two lines" {
  var app = App.new([small_pair()], 1), session = ui.Session.new((80, 24))
  app.warn("word ".repeat(28) + "last")
  (app.save_problem, app.outside_copies) = ("the disk is full", ["set.outside-1.json"])
  frame = session.render((edit provider) => with ui.View = edit provider { show(edit app, true) })
  expect frame.text()
    .contains(each("EXPORT OUT OF DATE", "word last", "NOT SAVED", "set.outside-1.json", "q quit"))
}

// The row of the last pair's table in the report.
fn report_row(app: App, measure: Measure) -> Text {
  rows = lines_starting(app.pairs, measure.label)
  rows[rows.size - 2].words().list().join(" ")
}

test "equal dots are as far apart in their totals as in their numbers" {
  (typed, apart) = each(
    ("", "100.0%"),
    ("n4 8\r", "100.0%"),
    ("n16 32\r", "100.0%"),
    ("n8 12\r", "50.0%"),
    ("n3 4\r", "33.3%"),
  )

  (app, screen) = after([], typed)
  expect table_words(screen, "apart").starts_with("apart {apart} {apart} ")
  expect report_row(app, each(Measure.area, :outline)).ends_with(" {apart} not matched")
}

test "10 dots against 11 don't lean strongly, and so don't balance a strong lean" {
  expect table_words(after([], "\t<<<<").1, "apart").starts_with("apart 12.5% ")
  (app, screen) = after([], "\t<<<<n10 11\r")
  expect table_words(screen, "apart").starts_with("apart 10.0% ")
  expect lines_starting(app.pairs, "UNBALANCED total area")
    == ["UNBALANCED total area: higher in 1 (0 strong), lower in 1 (1 strong)"]
}

test "a percentage near an edge agrees with the match and the lean" {
  (radius, others, apart, leans) = each(
    (300, "303", "1.0% matched", "higher in 0 (0 strong)"),
    (2500, "2526", "1.1% not matched", "higher in 0 (0 strong)"),
    (2500, "1375 1376", "10.1% not matched", "higher in 1 (1 strong)"),
  )

  radii = others.words().filter_map(word => word.to_int())
  dots = List.filled_by(radii.size, i => (3000 + 4000 * i, 5000, radii[i]))
  (app, _) = after([Pair { left: panel_of([(5000, 5000, radius)]), right: panel_of(dots) }], "")
  expect report_row(app, :outline).ends_with(" {apart}")
  expect report(app.pairs).contains("total outline: {leans}")
}

test "m against an empty panel records each request, and changes no dot" {
  pair = Pair { ..small_pair(), right: Panel.empty() }
  var typed = ""
  for measure in Measure.all {
    typed += "{Int(measure) + 1}m"
    (app, screen) = after([pair], typed)
    expect screen.contains("NOT REACHED: {measure.label}. A panel has too few dots.")
    expect lines_starting(app.pairs, "NOT REACHED").size == Int(measure) + 1
    expect app.pair().left.dots == pair.left.dots
  }
}

test "a new pair that has no room is refused in its box, and leaves no trace" {
  (_, asking) = after([small_pair()], "n5000 1\r")
  expect asking.contains("New pair") and asking.contains("There's no room for so many dots.")

  (app, screen) = after([small_pair()], "n5000 1\r\x1b")
  expect not screen.contains("no room") and app.pairs == [small_pair()]
  expect after([small_pair()], "n5000 1\r\x1bu").1.contains("There's nothing to undo.")
}
