import ./panel { Panel }
import ./report { last_pair_row, lines_starting }
import ./samples { generated_panel, one_against_two, panel_of, row_of, small_pair }
import ./typing { after, from_blank, prose, right, table_words }

// Whether this half of the screen has a character that's all dot.
fn has_solid_ink(screen: Str, side: Side) -> Bool {
  screen.lines().any(line => {
    characters = line.char_list()
    first = characters.find('⣿') else return false
    last = characters.find_last_where(character => character == '⣿') else first
    if side is :left { first < 40 } else { last >= 40 }
  })
}

test "the first screen says how to edit" { expect after([], "").1.contains("Space places a dot") }

test "each side of the screen draws its own panel, of the current pair" {
  side = each(Side.all)
  pair = Pair.empty().with_panel(side, panel_of([(5000, 5000, 3000)]))
  (_, screen) = after([Pair.empty(), pair], each("]", "]\t"))
  expect has_solid_ink(screen, side) and not has_solid_ink(screen, side.other())
}

test "any size of terminal will do" (columns: u8, rows: u8) {
  expect after([], " ", (columns % 100, rows % 40)).0.set.pairs.size == 1
}

test "the measures follow each edit" {
  (_, screen) = from_blank(" \t {right.repeat(4)} +")
  expect table_words(screen, "left") == "left 28.27 18.85 - 28.27 28.27"
  expect table_words(screen, "right") == "right 61.46 39.27 3.75 93.25 30.73"
  expect table_words(screen, "apart") == "apart 117.4% 108.3% - 229.8% 8.7%"
}

test "a locked band area doesn't run into the spacing beside it" {
  pair = Pair { left: panel_of([(1000, 5000, 900), (9000, 5000, 900)]), right: Panel.empty() }
  expect table_words(after([pair], "4l").1, "left").contains(" 62.00 ")
}

test "each value in the table is whole and stands apart, under any lock" (
  seeds: [(u8, u8, u8)],
  locked: Measure,
) {
  panel = generated_panel(seeds)
  (_, screen) = after([Pair { left: panel, right: panel }], "{Int(locked) + 1}l")
  row = table_words(screen, "left")
  expect row.words().filter(word => not word.bytes.all(byte => byte.is_letter())).join(" ")
    == Measure.all.map(measure => value_text(panel.value(measure))).join(" ")
}

test "equal dots are as far apart in their totals as in their numbers" {
  (typed, apart) = each(
    ("", "100.0%"),
    ("n4 8\r", "100.0%"),
    ("n16 32\r", "100.0%"),
    ("n8 12\r", "50.0%"),
    ("n3 4\r", "33.3%"),
  )

  (app, screen) = after([], typed)
  expect table_words(screen, "apart").starts_with("apart {apart} {apart} ")
  expect last_pair_row(app.set.pairs, each(Measure.area, :outline))
    .ends_with(" {apart} not matched")
}

test "10 dots against 11 don't lean strongly, and so don't balance a strong lean" {
  expect table_words(after([], "\t<<<<").1, "apart").starts_with("apart 12.5% ")
  (app, screen) = after([], "\t<<<<n10 11\r")
  expect table_words(screen, "apart").starts_with("apart 10.0% ")
  expect lines_starting(app.set.pairs, "UNBALANCED total area")
    == ["UNBALANCED total area: higher in 1 (0 strong), lower in 1 (1 strong)"]
}

test "the flags are for the whole set, and follow each edit" {
  pairs = [
    Pair { left: row_of(2, 300), right: row_of(4, 200) },
    Pair { left: row_of(4, 225), right: row_of(2, 350) },
  ]
  expect table_words(after(pairs, "").1, "set")
    == "set FLAG: lower FLAG: higher FLAG: higher FLAG: higher FLAG: lower"
  expect table_words(after(pairs, "]>").1, "set").starts_with("set UNBALANCED FLAG: higher")
}

test "a measure with no flag shows its verdict, which follows each edit" {
  pairs = one_against_two([1101, 1100, 950, 900])
  (typed, outline) = each(
    ("", "balanced"),
    ("[\t.f{"+".repeat(10)}", "UNBALANCED"),
    ("[\t.f{"+".repeat(10)}].{"-".repeat(91)}", "balanced"),
  )

  expect table_words(after(pairs, typed).1, "set")
    == "set FLAG: lower {outline} balanced FLAG: higher FLAG: lower"
}

test "any one of many pairs clears a flag, on the screen and in its report" {
  var pairs = List.filled(5, Pair { left: row_of(2, 400), right: row_of(4, 100) })
  expect table_words(after(pairs, "").1, "set").starts_with("set FLAG: lower")
  expect after(pairs, "r").1.contains("FLAG total area: lower with more dots in 5 of 5")

  pairs[each(0..5)] = Pair { left: row_of(2, 300), right: row_of(4, 300) }
  expect not after(pairs, each("", "r")).1.contains("FLAG")
}

test "a flag on a measure that's matched in every pair is called slight" {
  nearly = Pair { left: row_of(2, 400), right: row_of(4, 201) }
  expect table_words(after([nearly], "").1, "set").starts_with("set FLAG: lower FLAG: slight")
  apart = Pair { left: row_of(2, 400), right: row_of(4, 250) }
  expect table_words(after([nearly, apart], "").1, "set")
    .starts_with("set FLAG: lower FLAG: higher")
}

test "no warning hides another, or a message of two lines" {
  var app = App.new([small_pair()], 1), session = ui.Session.new((80, 24))
  app.warn("word ".repeat(28) + "last")
  files = FileWarnings {
    is_export_out_of_date: true,
    save_problem: "the disk is full",
    latest_outside_copy: "set.outside-1.json",
  }

  frame = session.render((edit provider) => with ui.View = edit provider { show(edit app, files) })
  expect frame.text()
    .contains(each("EXPORT OUT OF DATE", "word last", "NOT SAVED", "set.outside-1.json", "q quit"))
}

test "the report can be read to its end, and closed" {
  expect after([], "r").1.contains("FLAG total area: higher with more dots in 1 of 1")
  expect after([], "r\x1b[F").1.contains("the average gap to the nearest dot, edge to edge")
  expect not after([], "r{each("q", "\x1b")}").1.contains("Report")
}

test "a verdict that's too long for the screen is wrapped, and not cut off" {
  pairs = one_against_two(List.filled(30, 1200) + List.filled(18, 800))
  (_, screen) = after(pairs, "r")
  expect prose(screen)
    .contains("UNBALANCED total outline: higher in 30 (30 strong), lower in 18 (18 strong)")
  expect screen.contains("│   total area             0         48          0          0")
}

test "all of the help fits on the screen" {
  (_, screen) = after([], "?")
  expect keys.help.lines().all(line => screen.contains(line))
}
