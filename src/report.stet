// The two things that are exported: the dots' coordinates, and a report on the whole set.
import csv
import ./cue { Lean }
import ./dot { hundredths }
import ./measure { Measure, amount_text }
import ./pair { Pair, Side }

// A row for each dot, in units from the panel's top left corner.
pub fn coordinates(pairs: [Pair]) -> Text {
  var writer = csv.Writer.for_programs(',', :lf)
  writer.write_row(["pair", "side", "dot", "x", "y", "radius"])
  for pair_index, pair in pairs {
    for side in Side.all {
      for index, dot in pair.panel(side).dots {
        (x, y, radius) = (hundredths(dot.x), hundredths(dot.y), hundredths(dot.radius))
        writer.write_row(["{pair_index + 1}", side.name, "{index + 1}", x, y, radius])
      }
    }
  }

  writer.take_text()
}

// What's wrong with the set comes first, and then the numbers behind it.
pub fn report(pairs: [Pair]) -> Text {
  var sections: List<Text> = [
    "Dot Display Balancer: report on {pairs.size.with_noun("pair", "pairs")}\n",
    section("Measures that pick out the larger number in every pair", flags(pairs)),
    section("Matches that were asked for and not reached", misses(pairs)),
    section("The panel with more dots, against the one with fewer", tallies(pairs)),
  ]
  for index, pair in pairs {
    title = "Pair {index + 1}: {pair.left.count()} left, {pair.right.count()} right"
    sections.push(section(title, comparison(pair)))
  }

  sections.push(section("Definitions", definitions()))
  sections.join("\n")
}

fn section(title: Str, lines: [Text]) -> Text {
  if lines.is_empty() { return "{title}\n  None.\n" }
  "{title}\n{lines.map(line => "  {line}\n").join("")}"
}

fn flags(pairs: [Pair]) -> List<Text> {
  if pairs.all(pair => pair.larger_side() is none) {
    return ["Nothing could be checked, since no pair has a larger number."]
  }

  Measure.all.filter_map(measure => {
    lean = try cue.flag(pairs, measure)
    compared = pairs.filter(pair => cue.lean(pair, measure) is not none)
    matched = compared.count(pair => pair.status(measure) == :matched)
    caveat = if matched > 0 { " ({matched} within 1%)" } else { "" }
    "FLAG {measure.label}: {lean.name} with more dots in {compared.size} of {compared.size}{caveat}"
  })
}

fn misses(pairs: [Pair]) -> List<Text> {
  var lines = List<Text>()
  for index, pair in pairs {
    for measure in Measure.all.filter(measure => pair.status(measure) == :not_reached) {
      apart = if pair.percent_apart(measure) is some(percent) {
        "{percent} apart"
      } else {
        "too few dots"
      }

      lines.push("NOT REACHED in pair {index + 1}: {measure.label}, {apart}")
    }
  }

  lines
}

fn tallies(pairs: [Pair]) -> List<Text> {
  var lines: List<Text> = [row("", ["higher", "lower", "equal", "can't say"])]
  leans: List<Lean?> = [:higher, :lower, :equal, none]
  for measure in Measure.all {
    counts = leans.map(lean => "{pairs.count(pair => cue.lean(pair, measure) == lean)}")
    lines.push(row(measure.label, counts))
  }

  on_left = pairs.count(pair => pair.larger_side() == :left)
  on_right = pairs.count(pair => pair.larger_side() == :right)
  lines + ["The larger number is on the left in {on_left}, and on the right in {on_right}."]
}

fn comparison(pair: Pair) -> List<Text> {
  [row("", ["left", "right", "apart"])] + Measure.all.map(measure => {
    (left, right) = (amount_text(pair.left.value(measure)), amount_text(pair.right.value(measure)))
    numbers = row(measure.label, [left, right, pair.percent_apart(measure) else "-"])
    "{numbers}  {pair.status(measure).label}"
  })
}

fn row(title: Str, cells: [Text]) -> Text {
  title.pad_end(13) + cells.map(cell => " {cell.pad_start(10)}").join("")
}

fn definitions() -> List<Text> {
  Measure.all.map(measure => "{measure.label.pad_end(14)} {measure.meaning}") + [
    "A panel is 100 units square. Values match if they're at most 1% apart.",
    "A pair can't say if its numbers are equal, or a panel has too few dots",
    "for the measure. Such pairs neither raise a flag nor clear one.",
  ]
}
