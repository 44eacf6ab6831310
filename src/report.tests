import ./panel { Panel }
import ./samples { one_against_two, panel_of, row_of }

// The report's lines that begin with these words, without their indents.
pub fn lines_starting(pairs: [Pair], start: Str) -> List<Text> {
  report(pairs).lines().map(line => "{line.trim()}").filter(line => line.starts_with(start))
}

// The measure's row in the last pair's table, with single spaces.
pub fn last_pair_row(pairs: [Pair], measure: Measure) -> Text {
  rows = lines_starting(pairs, measure.label)
  rows[rows.size - 2].words().list().join(" ")
}

type Count = Int where 0 <= it <= 4
type RowSize = small | nearly_small | large
type Rows = List<(Count, RowSize, Count, RowSize)> where it.size <= 6

table radius_of(size: RowSize) -> Int {
  :small        => 200
  :nearly_small => 201
  :large        => 400
}

fn set_from_rows(rows: Rows, asked: [Measure]) -> List<Pair> {
  rows.map(((left, left_size, right, right_size)) => Pair {
    left: row_of(left, radius_of(left_size)),
    right: row_of(right, radius_of(right_size)),
    asked,
  })
}

// Whole numbers in the ratio of the panel with more dots to the one with fewer, or none if the pair
// can't say. Three measures go straight by the radii, and the others by their four-place values.
fn plain_ratio(pair: Pair, measure: Measure) -> (Int, Int)? {
  extra_dots = pair.left.dots.size - pair.right.dots.size
  if extra_dots == 0 { return none }
  (many, few) = if extra_dots > 0 { (pair.left, pair.right) } else { (pair.right, pair.left) }
  four_places = (try many.value(measure)?.rounded, try few.value(measure)?.rounded)
  match measure {
    :area => (sum_of_radii(many, 2), sum_of_radii(few, 2))
    :outline => (sum_of_radii(many, 1), sum_of_radii(few, 1))
    :size => (sum_of_radii(many, 2) * few.dots.size, sum_of_radii(few, 2) * many.dots.size)
    :spacing | :band => four_places
  }
}

fn sum_of_radii(panel: Panel, power: Size) -> Int {
  panel.dots.sum(dot => Int(dot.radius).pow(power))
}

fn is_over(value: Int, other: Int, percent: Int) -> Bool { 100 * value > (100 + percent) * other }

fn single_spaced(text: Str) -> List<Text> {
  text.lines().map(line => line.words().list().join(" "))
}

fn expect_flags_as_counted(pairs: [Pair]) {
  lines = single_spaced(report(pairs))
  var expected = List<Text>()
  for measure in Measure.all {
    var higher = 0, lower = 0, equal = 0
    for pair in pairs {
      (some(left), some(right)) =
        (pair.left.value(measure)?.rounded, pair.right.value(measure)?.rounded) else continue
      extra_dots = pair.left.dots.size - pair.right.dots.size
      if extra_dots == 0 { continue }
      if left == right {
        equal += 1
      } else if (left > right) == (extra_dots > 0) {
        higher += 1
      } else {
        lower += 1
      }
    }

    compared = higher + lower + equal
    expect lines.has("{measure.label} {higher} {lower} {equal} {pairs.size - compared}")
    if compared == 0 or max(higher, lower) < compared { continue }
    way = if higher > 0 { "higher" } else { "lower" }
    ratios = pairs.filter_map(pair => plain_ratio(pair, measure))
    close = ratios.count(((many, few)) => not is_over(many, few, 1) and not is_over(few, many, 1))
    caveat = if close > 0 { " ({close} within 1%)" } else { "" }
    expected.push("FLAG {measure.label}: {way} with more dots in {compared} of {compared}{caveat}")
  }

  expect lines_starting(pairs, "FLAG") == expected and report(pairs).count("FLAG") == expected.size
}

fn expect_verdicts_as_counted(pairs: [Pair]) {
  lines = single_spaced(report(pairs))
  for measure in Measure.all {
    ratios = pairs.filter_map(pair => plain_ratio(pair, measure))
    higher = ratios.count(((many, few)) => is_over(many, few, 1))
    lower = ratios.count(((many, few)) => is_over(few, many, 1))
    strongly_higher = ratios.count(((many, few)) => is_over(many, few, 10))
    strongly_lower = ratios.count(((many, few)) => is_over(few, many, 10))
    is_even = [(higher, lower), (strongly_higher, strongly_lower)].all(
      ((a, b)) => a == b or ((a - b).abs() == 1 and a * b > 0)
    )
    word = if is_even { "balanced" } else { "UNBALANCED" }
    counts =
      "higher in {higher} ({strongly_higher} strong), lower in {lower} ({strongly_lower} strong)"
    expect lines.has("{word} {measure.label}: {counts}")
  }
}

test "a whole report" {
  pairs = [
    Pair { left: row_of(2, 400), right: row_of(4, 201), asked: [:outline, :band] },
    Pair { left: row_of(3, 300), right: row_of(1, 300), asked: [:spacing] },
  ]
  expect report(pairs).starts_with("""
    Dot Display Balancer: report on 2 pairs

    Measures that pick out the larger number in every pair
      FLAG total outline: higher with more dots in 2 of 2 (1 within 1%)
      FLAG spacing: higher with more dots in 1 of 1
      FLAG band area: higher with more dots in 2 of 2

    Matches that were asked for and not reached
      NOT REACHED in pair 1: band area, 2.3% apart
      NOT REACHED in pair 2: spacing, too few dots

    Whether each measure leans both ways evenly
      balanced total area: higher in 1 (1 strong), lower in 1 (1 strong)
      UNBALANCED total outline: higher in 1 (1 strong), lower in 0 (0 strong)
      UNBALANCED spacing: higher in 1 (1 strong), lower in 0 (0 strong)
      UNBALANCED band area: higher in 2 (1 strong), lower in 0 (0 strong)
      UNBALANCED dot size: higher in 0 (0 strong), lower in 1 (1 strong)

    The panel with more dots, against the one with fewer
                        higher      lower      equal  can't say
      total area             1          1          0          0
      total outline          2          0          0          0
      spacing                1          0          0          1
      band area              2          0          0          0
      dot size               0          1          1          0
      The larger number is on the left in 1, and on the right in 1.

    Pair 1: 2 left, 4 right
                          left      right      apart
      total area        100.53      50.77      98.0%  not matched
      total outline      50.27      50.52       0.5%  matched
      spacing             2.00       5.98     199.0%  not matched
      band area         130.27     133.29       2.3%  NOT REACHED
      dot size           50.27      12.69     296.0%  not matched

    Pair 2: 3 left, 1 right
    """)
}

test "a set with nothing to compare isn't given a clean bill" {
  expect report([Pair { left: row_of(3, 400), right: row_of(3, 100) }])
    .contains("Nothing could be checked")
}

test "a measure that's always lower is flagged, until even the last of many pairs clears it" {
  pairs = List.filled(11, Pair { left: row_of(2, 400), right: row_of(4, 100) })
  expect lines_starting(pairs, "FLAG").has("FLAG total area: lower with more dots in 11 of 11")

  other_way = Pair { left: row_of(2, 300), right: row_of(4, 300) }
  expect not report(pairs + [other_way]).contains("FLAG")
}

test "each pair's table has its own values and statuses" (rows: Rows, asked: [Measure]) {
  pairs = set_from_rows(rows, asked)
  lines = single_spaced(report(pairs))
  for index, pair in pairs {
    title = "Pair {index + 1}: {pair.left.dots.size} left, {pair.right.dots.size} right"
    at = lines.find(title) else panic("the report lacks {title}")
    for measure in Measure.all {
      (left, right) = (value_text(pair.left.value(measure)), value_text(pair.right.value(measure)))
      (apart, status) = (pair.percent_apart(measure) else "-", pair.status(measure).label)
      expect lines[at + 2 + Int(measure)] == "{measure.label} {left} {right} {apart} {status}"
    }
  }
}

test "small dots that are over 1% apart in size are a miss, and are flagged" {
  // Their average areas are 0.7944 and 0.7854.
  fewer = panel_of(List.filled_by(7, i => (1000 + i * 1000, 5000, if i < 2 { 51 } else { 50 })))
  pairs = [Pair { left: fewer, right: row_of(9, 50), asked: [:size] }]
  expect report(pairs).contains(
    each(
      "NOT REACHED in pair 1: dot size, 1.2% apart",
      "FLAG dot size: lower with more dots in 1 of 1\n",
    )
  )
}

test "a percentage near an edge agrees with the match and the lean" {
  (radius, others, apart, leans) = each(
    (300, "303", "1.0% matched", "higher in 0 (0 strong)"),
    (2500, "2526", "1.1% not matched", "higher in 0 (0 strong)"),
    (2500, "1375 1376", "10.1% not matched", "higher in 1 (1 strong)"),
  )

  radii = others.words().filter_map(word => word.to_int())
  dots = List.filled_by(radii.size, i => (3000 + 4000 * i, 5000, radii[i]))
  pairs = [Pair { left: panel_of([(5000, 5000, radius)]), right: panel_of(dots) }]
  expect last_pair_row(pairs, :outline).ends_with(" {apart}")
  expect report(pairs).contains("total outline: {leans}")
}

test "a verdict counts the leans each way, and the strong ones" {
  (sums, line) = each(
    (
      [1101, 1100, 950, 900],
      "balanced total outline: higher in 2 (1 strong), lower in 2 (1 strong)",
    ),
    ([1101, 1100, 950, 900], "balanced spacing: higher in 0 (0 strong), lower in 0 (0 strong)"),
    (
      [1101, 1100, 950, 910],
      "UNBALANCED total outline: higher in 2 (1 strong), lower in 2 (0 strong)",
    ),
    (
      [1010, 1100, 950, 910],
      "balanced total outline: higher in 1 (0 strong), lower in 2 (0 strong)",
    ),
  )

  expect single_spaced(report(one_against_two(sums))).has(line)
}

test "the flags and the table of directions agree with a plain count" (rows: Rows) {
  expect_flags_as_counted(set_from_rows(rows, []))
}

test "the verdicts agree with a plain count" (rows: Rows) {
  expect_verdicts_as_counted(set_from_rows(rows, []))
}

test "both agree where outlines are exactly 1% or 10% apart, which four places would misjudge" {
  percent = each(1, 10)
  for radius in 200..=2000 by 100 {
    (half, extra) = (radius / 2, radius * percent / 100)
    pair = Pair {
      left: panel_of([(5000, 5000, radius)]),
      right: panel_of([(3000, 5000, half), (7000, 5000, half + extra)]),
    }

    expect_flags_as_counted([pair])
    expect_verdicts_as_counted([pair])
  }
}
