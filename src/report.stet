// The text of the report on the whole set, which is shown by r and exported as report.txt.
import ./flag { Direction }
import ./measure { Measure }
import ./numerals { value_text }
import ./pair { Pair }
import ./report_spec {
  gives_away, has_every_flag, has_every_miss, has_every_verdict, is_flag_line, is_miss_line,
  is_neutral, is_status_row, is_truthful, is_verdict_line, lines_in, unindented,
}
import ./verdict

pub fn report(pairs: [Pair]) -> Text {
  // The text has a line for each flag, miss and verdict in the whole set, and for no others.
  claim has_every_flag(lines_in(result), pairs)
  claim has_every_miss(lines_in(result), pairs)
  claim has_every_verdict(lines_in(result), pairs)
  claim every line in lines_in(result) { is_truthful(line, pairs) }

  lines = report_lines(pairs)
  lines.join("\n")
}

// What's wrong with the set comes first, and then the numbers behind it.
fn report_lines(pairs: [Pair]) -> List<Text> {
  claim result.size > 0
  claim has_every_flag(result.map(line => unindented(line)), pairs)
  claim has_every_miss(result.map(line => unindented(line)), pairs)
  claim has_every_verdict(result.map(line => unindented(line)), pairs)
  claim every line in result { not line.has('\n') and is_truthful(unindented(line), pairs) }

  title = "Dot Display Balancer: report on {pairs.size.with_noun("pair", "pairs")}"
  (flagged, missed, judged) = (flags(pairs), misses(pairs), verdicts(pairs))
  lines = [title, ""]
    + section("Measures that pick out the larger number in every pair", flagged)
    + section("Matches that were asked for and not reached", missed)
    + section("Whether each measure leans both ways evenly", judged)
    + figures(pairs)

  spec shown = lines.map(line => unindented(line))
  prove every entry in flagged {
    any line in lines { unindented(line) == entry }
  }

  prove every entry in judged {
    any line in lines { unindented(line) == entry }
  }

  proof alarms_carry_over(flagged, missed, shown, pairs)
  proof verdicts_carry_over(judged, shown, pairs)
  lines
}

proof fn alarms_carry_over(flagged: [[u8]], missed: [[u8]], lines: [[u8]], pairs: [Pair]) {
  require has_every_flag(flagged, pairs), every line in flagged { lines.has(line) }
  require has_every_miss(missed, pairs), every line in missed { lines.has(line) }
  claim has_every_flag(lines, pairs) and has_every_miss(lines, pairs)
}

proof fn verdicts_carry_over(judged: [[u8]], lines: [[u8]], pairs: [Pair]) {
  require has_every_verdict(judged, pairs), every line in judged { lines.has(line) }
  claim has_every_verdict(lines, pairs)
}

fn figures(pairs: [Pair]) -> List<Text> {
  claim every line in result { not line.has('\n') and is_neutral(unindented(line)) }

  var lines =
    section("The panel with more dots, against the one with fewer", direction_table(pairs))
  for index, pair in pairs {
    // Without this, the proof needs a long search.
    invariant every line in lines { not line.has('\n') and is_neutral(unindented(line)) }

    title = "Pair {index + 1}: {pair.left.count()} left, {pair.right.count()} right"
    lines += section(title, comparison(pair))
  }

  lines + section("Definitions", definitions())
}

// The title, the indented entries and a blank line.
fn section(title: Str, entries: [Text]) -> List<Text> {
  proved require is_neutral(title), not title.starts_with(" ")
  proved require every entry in entries { not entry.has('\n') }
  claim every entry in entries {
    any line in result { unindented(line) == entry }
  }

  claim every line in result {
    not line.has('\n')
      and (is_neutral(unindented(line)) or any entry in entries { unindented(line) == entry })
  }

  if entries.is_empty() { return [title, "  None.", ""] }
  ["{title}"] + entries.map(entry => "  {entry}") + [""]
}

fn flags(pairs: [Pair]) -> List<Text> {
  claim has_every_flag(result, pairs)
  claim every line in result { not line.has('\n') and is_truthful(line, pairs) }

  if pairs.all(pair => pair.larger_side() is none) {
    return ["Nothing could be checked, since no pair has a larger number."]
  }

  Measure.all.filter_map(measure => flag_line(pairs, measure))
}

fn flag_line(pairs: [Pair], measure: Measure) -> Text? {
  claim every direction: Direction {
    if gives_away(pairs, measure, direction) {
      result is some(line) and is_flag_line(line, measure, direction)
    }
  }

  claim if result is some(line) { not line.has('\n') and is_truthful(line, pairs) }

  direction = try flag.flag(pairs, measure)
  compared = pairs.filter(pair => flag.direction(pair, measure) is not none)
  matched = compared.count(pair => pair.status(measure) == :matched)
  caveat = if matched > 0 { " ({matched} within 1%)" } else { "" }
  "FLAG {measure.label}: {direction.name} with more dots in {compared.size} of {compared.size}{caveat}"
}

fn misses(pairs: [Pair]) -> List<Text> {
  claim has_every_miss(result, pairs)
  claim every line in result { not line.has('\n') and is_truthful(line, pairs) }

  var lines = List<Text>()
  for index, pair in pairs {
    for measure in Measure.all {
      if pair.status(measure) == :not_reached { lines.push(miss_line(index, pair, measure)) }
    }
  }

  lines
}

fn miss_line(index: Size, pair: Pair, measure: Measure) -> Text {
  claim is_miss_line(result, index, measure)
    and not result.has('\n')
    and not result.starts_with("FLAG")

  apart = if pair.percent_apart(measure) is some(percent) {
    "{percent} apart"
  } else {
    "too few dots"
  }

  "NOT REACHED in pair {index + 1}: {measure.label}, {apart}"
}

fn verdicts(pairs: [Pair]) -> List<Text> {
  claim has_every_verdict(result, pairs)
  claim every line in result { not line.has('\n') and is_truthful(line, pairs) }

  Measure.all.map(measure => verdict_line(pairs, measure))
}

fn verdict_line(pairs: [Pair], measure: Measure) -> Text {
  claim is_verdict_line(result, pairs, measure)
  claim not result.has('\n') and is_truthful(result, pairs)

  tally = verdict.tally(pairs, measure)
  word = if tally.is_even() { "balanced" } else { "UNBALANCED" }
  higher = "higher in {tally.higher} ({tally.strongly_higher} strong)"
  lower = "lower in {tally.lower} ({tally.strongly_lower} strong)"
  "{word} {measure.label}: {higher}, {lower}"
}

fn direction_table(pairs: [Pair]) -> List<Text> {
  claim every line in result { is_neutral(line) }

  var lines: List<Text> = [row("", ["higher", "lower", "equal", "can't say"])]
  directions: List<Direction?> = [:higher, :lower, :equal, none]
  for measure in Measure.all {
    counts = directions.map(way => "{pairs.count(pair => flag.direction(pair, measure) == way)}")
    lines.push(row(measure.label, counts))
  }

  on_left = pairs.count(pair => pair.larger_side() == :left)
  on_right = pairs.count(pair => pair.larger_side() == :right)
  lines + ["The larger number is on the left in {on_left}, and on the right in {on_right}."]
}

fn comparison(pair: Pair) -> List<Text> {
  claim result.size == 1 + Measure.all.size
    and every measure: Measure { is_status_row(result[1 + Int(measure)], pair, measure) }
  claim every line in result { is_neutral(line) }

  [row("", ["left", "right", "apart"])] + Measure.all.map(measure => comparison_row(pair, measure))
}

fn comparison_row(pair: Pair, measure: Measure) -> Text {
  claim is_neutral(result) and is_status_row(result, pair, measure)

  (left, right) = (value_text(pair.left.value(measure)), value_text(pair.right.value(measure)))
  numbers = row(measure.label, [left, right, pair.percent_apart(measure) else "-"])
  "{numbers}  {pair.status(measure).label}"
}

fn row(title: Str, cells: [Text]) -> Text {
  proved require is_neutral(title.pad_end(13)), every cell in cells { not cell.has('\n') }
  claim is_neutral(result) and result.starts_with(title.pad_end(13))

  title.pad_end(13) + cells.map(cell => " {cell.pad_start(10)}").join("")
}

fn definitions() -> List<Text> {
  claim every line in result { is_neutral(line) }

  Measure.all.map(measure => "{measure.label.pad_end(14)} {measure.meaning}") + [
    "A panel is 100 units square. Values match if they're at most 1% apart.",
    "They're compared to four decimal places, and shown to two. How far apart",
    "they are in total area, total outline and dot size is judged exactly.",
    "A pair can't say if its numbers are equal, or a panel has too few dots",
    "for the measure. Such pairs neither raise a flag nor clear one.",
    "A pair leans as its panel with more dots does, unless it's matched or",
    "can't say. A lean is strong if the values are more than 10% apart.",
    "Leans are even if both ways have as many, or are one apart with neither",
    "zero. For balance, all the leans are even, and so are the strong ones.",
  ]
}
