// The two things that are exported: the dots' coordinates, and a report on the whole set.
import ./flag { Direction, always_finds_larger }
import ./dot { Dot, hundredths, in_units }
import ./measure { Measure, amount_text }
import ./pair { Pair, Side, is_within_one_percent }
import ./verdict { is_balanced }

spec fn dot_row(pair_index: Int, side: Side, index: Int, dot: Dot) -> [u8] {
  "{pair_index + 1},{side.name},{index + 1},"
    + in_units(dot.x)
    + ","
    + in_units(dot.y)
    + ","
    + in_units(dot.radius)
    + "\n"
}

spec fn panel_rows(pair_index: Int, side: Side, dots: [Dot]) -> [u8] {
  last = dots.last() else return []
  index = dots.size - 1
  panel_rows(pair_index, side, dots[..index]) + dot_row(pair_index, side, index, last)
}

spec fn set_rows(pairs: [Pair]) -> [u8] {
  last = pairs.last() else return []
  index = pairs.size - 1
  set_rows(pairs[..index])
    + panel_rows(index, :left, last.left.dots)
    + panel_rows(index, :right, last.right.dots)
}

// A row for each dot, in units from the panel's top left corner.
pub fn coordinates(pairs: [Pair]) -> Text {
  claim result == "pair,side,dot,x,y,radius\n" + set_rows(pairs)

  // No cell needs quotes, since each is a number or the name of a side.
  var text = "pair,side,dot,x,y,radius\n"
  for index, pair in pairs {
    text += panel_coordinates(index, :left, pair.left.dots)
    text += panel_coordinates(index, :right, pair.right.dots)
  }

  text
}

fn panel_coordinates(pair_index: Size, side: Side, dots: [Dot]) -> Text {
  claim result == panel_rows(pair_index, side, dots)

  var text = ""
  for index, dot in dots {
    (x, y, radius) = (hundredths(dot.x), hundredths(dot.y), hundredths(dot.radius))
    text += "{pair_index + 1},{side.name},{index + 1},{x},{y},{radius}\n"
  }

  text
}

spec fn is_flag_line(line: [u8], measure: Measure, direction: Direction) -> Bool {
  line.starts_with("FLAG {measure.label}: {direction.name} with more dots")
}

spec fn is_miss_line(line: [u8], index: Int, measure: Measure) -> Bool {
  line.starts_with("NOT REACHED in pair {index + 1}: {measure.label}, ")
}

spec fn is_verdict_line(line: [u8], pairs: [Pair], measure: Measure) -> Bool {
  if is_balanced(pairs, measure) {
    line.starts_with("balanced {measure.label}: ")
  } else {
    line.starts_with("UNBALANCED {measure.label}: ")
  }
}

spec fn gives_away(pairs: [Pair], measure: Measure, direction: Direction) -> Bool {
  direction is not :equal and always_finds_larger(pairs, measure, direction)
}

spec fn is_missed(pair: Pair, measure: Measure) -> Bool {
  pair.asked.has(measure) and not is_within_one_percent(pair, measure)
}

spec fn has_every_flag(lines: [[u8]], pairs: [Pair]) -> Bool {
  every measure: Measure {
    every direction: Direction {
      if gives_away(pairs, measure, direction) {
        any line in lines { is_flag_line(line, measure, direction) }
      }
    }
  }
}

spec fn has_every_miss(lines: [[u8]], pairs: [Pair]) -> Bool {
  every index, pair in pairs {
    every measure: Measure {
      if is_missed(pair, measure) {
        any line in lines { is_miss_line(line, index, measure) }
      }
    }
  }
}

spec fn has_every_verdict(lines: [[u8]], pairs: [Pair]) -> Bool {
  every measure: Measure {
    any line in lines { is_verdict_line(line, pairs, measure) }
  }
}

spec fn gives_verdict(line: [u8]) -> Bool {
  line.starts_with("balanced") or line.starts_with("UNBALANCED")
}

// The line raises no false alarm, and gives no false verdict.
spec fn is_truthful(line: [u8], pairs: [Pair]) -> Bool {
  (if line.starts_with("FLAG") {
    any measure: Measure {
      any direction: Direction {
        gives_away(pairs, measure, direction) and is_flag_line(line, measure, direction)
      }
    }
  })
    and (if gives_verdict(line) {
      any measure: Measure { is_verdict_line(line, pairs, measure) }
    })
    and if line.starts_with("NOT REACHED") {
      any index in 0..pairs.size {
        any measure: Measure {
          is_missed(pairs[index], measure) and is_miss_line(line, index, measure)
        }
      }
    }
}

// One line, which raises no alarm and gives no verdict.
spec fn is_neutral(line: [u8]) -> Bool {
  not line.has('\n')
    and not line.starts_with("FLAG")
    and not line.starts_with("NOT REACHED")
    and not gives_verdict(line)
}

// The row of a pair's table for this measure, which only says "matched" of a match.
spec fn is_status_row(line: [u8], pair: Pair, measure: Measure) -> Bool {
  line.starts_with(measure.label)
    and if is_within_one_percent(pair, measure) {
      line.ends_with("  matched")
    } else if pair.asked.has(measure) {
      line.ends_with("  NOT REACHED")
    } else {
      line.ends_with("  not matched")
    }
}

spec fn unindented(line: [u8]) -> [u8] {
  if line.starts_with("  ") { line[2..] } else { line }
}

// The lines of a text, without their indents.
spec fn lines_in(text: [u8]) -> [[u8]] { text.parts('\n').map(line => unindented(line)) }

pub fn report(pairs: [Pair]) -> Text {
  // The text has a line for each flag, miss and verdict in the whole set, and for no others.
  claim has_every_flag(lines_in(result), pairs)
  claim has_every_miss(lines_in(result), pairs)
  claim has_every_verdict(lines_in(result), pairs)
  claim every line in lines_in(result) { is_truthful(line, pairs) }

  lines = report_lines(pairs)
  proof lines_split_again(lines)
  lines.join("\n")
}

proof fn lines_split_again(lines: [Text]) {
  require lines.size > 0, every line in lines { not line.has('\n') }
  claim lines.join("\n").parts('\n') == lines

  if lines.size > 1 { lines_split_again(lines[..lines.size - 1]) }
}

// What's wrong with the set comes first, and then the numbers behind it.
fn report_lines(pairs: [Pair]) -> List<Text> {
  claim result.size > 0
  claim has_every_flag(result.map(line => unindented(line)), pairs)
  claim has_every_miss(result.map(line => unindented(line)), pairs)
  claim has_every_verdict(result.map(line => unindented(line)), pairs)
  claim every line in result { not line.has('\n') and is_truthful(unindented(line), pairs) }

  title = "Dot Display Balancer: report on {pairs.size.with_noun("pair", "pairs")}"
  (flagged, missed, judged) = (flags(pairs), misses(pairs), verdicts(pairs))
  lines = [title, ""]
    + section("Measures that pick out the larger number in every pair", flagged)
    + section("Matches that were asked for and not reached", missed)
    + section("Whether each measure leans both ways evenly", judged)
    + figures(pairs)

  spec shown = lines.map(line => unindented(line))
  prove every entry in flagged {
    any line in lines { unindented(line) == entry }
  }

  prove every entry in judged {
    any line in lines { unindented(line) == entry }
  }

  proof alarms_carry_over(flagged, missed, shown, pairs)
  proof verdicts_carry_over(judged, shown, pairs)
  lines
}

proof fn alarms_carry_over(flagged: [[u8]], missed: [[u8]], lines: [[u8]], pairs: [Pair]) {
  require has_every_flag(flagged, pairs), every line in flagged { lines.has(line) }
  require has_every_miss(missed, pairs), every line in missed { lines.has(line) }
  claim has_every_flag(lines, pairs) and has_every_miss(lines, pairs)
}

proof fn verdicts_carry_over(judged: [[u8]], lines: [[u8]], pairs: [Pair]) {
  require has_every_verdict(judged, pairs), every line in judged { lines.has(line) }
  claim has_every_verdict(lines, pairs)
}

fn figures(pairs: [Pair]) -> List<Text> {
  claim every line in result { not line.has('\n') and is_neutral(unindented(line)) }

  var lines =
    section("The panel with more dots, against the one with fewer", direction_table(pairs))
  for index, pair in pairs {
    // Without this, the proof needs a long search.
    invariant every line in lines { not line.has('\n') and is_neutral(unindented(line)) }

    title = "Pair {index + 1}: {pair.left.count()} left, {pair.right.count()} right"
    lines += section(title, comparison(pair))
  }

  lines + section("Definitions", definitions())
}

// The title, the indented entries and a blank line.
fn section(title: Str, entries: [Text]) -> List<Text> {
  proved require is_neutral(title), not title.starts_with(" ")
  proved require every entry in entries { not entry.has('\n') }
  claim every entry in entries {
    any line in result { unindented(line) == entry }
  }

  claim every line in result {
    not line.has('\n')
      and (is_neutral(unindented(line)) or any entry in entries { unindented(line) == entry })
  }

  if entries.is_empty() { return [title, "  None.", ""] }
  ["{title}"] + entries.map(entry => "  {entry}") + [""]
}

fn flags(pairs: [Pair]) -> List<Text> {
  claim has_every_flag(result, pairs)
  claim every line in result { not line.has('\n') and is_truthful(line, pairs) }

  if pairs.all(pair => pair.larger_side() is none) {
    return ["Nothing could be checked, since no pair has a larger number."]
  }

  Measure.all.filter_map(measure => flag_line(pairs, measure))
}

fn flag_line(pairs: [Pair], measure: Measure) -> Text? {
  claim every direction: Direction {
    if gives_away(pairs, measure, direction) {
      result is some(line) and is_flag_line(line, measure, direction)
    }
  }

  claim if result is some(line) { not line.has('\n') and is_truthful(line, pairs) }

  direction = try flag.flag(pairs, measure)
  compared = pairs.filter(pair => flag.direction(pair, measure) is not none)
  matched = compared.count(pair => pair.status(measure) == :matched)
  caveat = if matched > 0 { " ({matched} within 1%)" } else { "" }
  "FLAG {measure.label}: {direction.name} with more dots in {compared.size} of {compared.size}{caveat}"
}

fn misses(pairs: [Pair]) -> List<Text> {
  claim has_every_miss(result, pairs)
  claim every line in result { not line.has('\n') and is_truthful(line, pairs) }

  var lines = List<Text>()
  for index, pair in pairs {
    for measure in Measure.all {
      if pair.status(measure) == :not_reached { lines.push(miss_line(index, pair, measure)) }
    }
  }

  lines
}

fn miss_line(index: Size, pair: Pair, measure: Measure) -> Text {
  claim is_miss_line(result, index, measure)
    and not result.has('\n')
    and not result.starts_with("FLAG")

  apart = if pair.percent_apart(measure) is some(percent) {
    "{percent} apart"
  } else {
    "too few dots"
  }

  "NOT REACHED in pair {index + 1}: {measure.label}, {apart}"
}

fn verdicts(pairs: [Pair]) -> List<Text> {
  claim has_every_verdict(result, pairs)
  claim every line in result { not line.has('\n') and is_truthful(line, pairs) }

  Measure.all.map(measure => verdict_line(pairs, measure))
}

fn verdict_line(pairs: [Pair], measure: Measure) -> Text {
  claim is_verdict_line(result, pairs, measure)
  claim not result.has('\n') and is_truthful(result, pairs)

  tally = verdict.tally(pairs, measure)
  word = if tally.is_even() { "balanced" } else { "UNBALANCED" }
  higher = "higher in {tally.higher} ({tally.strongly_higher} strong)"
  lower = "lower in {tally.lower} ({tally.strongly_lower} strong)"
  "{word} {measure.label}: {higher}, {lower}"
}

fn direction_table(pairs: [Pair]) -> List<Text> {
  claim every line in result { is_neutral(line) }

  var lines: List<Text> = [row("", ["higher", "lower", "equal", "can't say"])]
  directions: List<Direction?> = [:higher, :lower, :equal, none]
  for measure in Measure.all {
    counts = directions.map(way => "{pairs.count(pair => flag.direction(pair, measure) == way)}")
    lines.push(row(measure.label, counts))
  }

  on_left = pairs.count(pair => pair.larger_side() == :left)
  on_right = pairs.count(pair => pair.larger_side() == :right)
  lines + ["The larger number is on the left in {on_left}, and on the right in {on_right}."]
}

fn comparison(pair: Pair) -> List<Text> {
  claim result.size == 1 + Measure.all.size
    and every measure: Measure { is_status_row(result[1 + Int(measure)], pair, measure) }
  claim every line in result { is_neutral(line) }

  [row("", ["left", "right", "apart"])] + Measure.all.map(measure => comparison_row(pair, measure))
}

fn comparison_row(pair: Pair, measure: Measure) -> Text {
  claim is_neutral(result) and is_status_row(result, pair, measure)

  (left, right) = (amount_text(pair.left.value(measure)), amount_text(pair.right.value(measure)))
  numbers = row(measure.label, [left, right, pair.percent_apart(measure) else "-"])
  "{numbers}  {pair.status(measure).label}"
}

fn row(title: Str, cells: [Text]) -> Text {
  proved require is_neutral(title.pad_end(13)), every cell in cells { not cell.has('\n') }
  claim is_neutral(result) and result.starts_with(title.pad_end(13))

  title.pad_end(13) + cells.map(cell => " {cell.pad_start(10)}").join("")
}

fn definitions() -> List<Text> {
  claim every line in result { is_neutral(line) }

  Measure.all.map(measure => "{measure.label.pad_end(14)} {measure.meaning}") + [
    "A panel is 100 units square. Values match if they're at most 1% apart.",
    "They're compared to four decimal places, and shown to two. How far apart",
    "they are in total area, total outline and dot size is judged exactly.",
    "A pair can't say if its numbers are equal, or a panel has too few dots",
    "for the measure. Such pairs neither raise a flag nor clear one.",
    "A pair leans as its panel with more dots does, unless it's matched or",
    "can't say. A lean is strong if the values are more than 10% apart.",
    "Leans are even if both ways have as many, or are one apart with neither",
    "zero. For balance, all the leans are even, and so are the strong ones.",
  ]
}
