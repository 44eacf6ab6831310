import ./panel { Panel }
import ./samples { one_against_two, row_of }

test "a lean starts above 1%, and is strong above 10%, on either side" {
  (sum, expected) = each(
    (1101, Lean.strongly_higher),
    (1100, Lean.higher),
    (1011, Lean.higher),
    (1010, Lean.level),
    (991, Lean.level),
    (990, Lean.lower),
    (910, Lean.lower),
    (909, Lean.strongly_lower),
  )

  pair = one_against_two([sum])[0]
  expect lean(each(pair, Pair { left: pair.right, right: pair.left }), :outline) == expected
}

test "a pair doesn't lean if its numbers are equal, or a panel lacks the measure" {
  expect lean(Pair { left: row_of(3, 400), right: row_of(3, 100) }, each(Measure.all)) == :level
  expect lean(Pair { left: row_of(1, 400), right: row_of(3, 100) }, :spacing) == :level
}

test "an empty panel has no dot size, but its totals are zero" {
  pair = Pair { left: Panel.empty(), right: row_of(3, 100) }
  expect lean(pair, :size) == :level and lean(pair, :area) == :strongly_higher
}

fn is_outline_balanced(sums: [Int]) -> Bool { tally(one_against_two(sums), :outline).is_even() }

test is_outline_balanced {
  []                           => true
  [1000]                       => true
  [1050]                       => false
  [1050, 950]                  => true
  [1050, 1050, 950]            => true
  [1050, 1050, 1050, 950]      => false
  [1200, 950]                  => false
  [1200, 1200, 800]            => true
  [1200, 1200, 1200, 800, 950] => false
}

test "one pair that leans the other way doesn't balance eleven" {
  expect not is_outline_balanced(List.filled(11, 2000) + [800])
}
