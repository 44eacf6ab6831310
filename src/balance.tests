import random
import ./adjust { adjusted }
import ./flag
import ./panel { Panel }
import ./samples { generated_panel, row_of, scattered_set }

fn twelve(seed: Int) -> List<Pair> {
  scattered_set(List.filled(6, (8, 16)) + List.filled(6, (16, 8)), seed)
}

// Balances the set, and goes through the rules of balancing without the program's own check.
fn checked(pairs: [Pair], locked: Measure? = none) -> List<Pair> {
  result = rebalanced(pairs, locked)
  (was_uneven, is_uneven) = (unbalanced_measures(pairs), unbalanced_measures(result))
  expect result.size == pairs.size and is_uneven.all(measure => was_uneven.has(measure))
  if is_uneven == was_uneven { expect result == pairs }
  for i, before in pairs {
    after = result[i]
    expect after.asked == before.asked
    if before.left.count() == before.right.count() { expect after == before }
    for measure in Measure.all {
      if (before.asked.has(measure) or locked == measure) and before.status(measure) == :matched {
        expect after.status(measure) == :matched
      }
    }

    for side in Side.all {
      expect_same_picture(before.panel(side), after.panel(side), locked)
    }
  }

  result
}

fn expect_same_picture(before: Panel, after: Panel, locked: Measure?) {
  expect after.count() == before.count()
  var least_factor = 0.0, most_factor = F64.infinity()
  for i, dot in before.dots {
    radius = after.dots[i].radius
    expect radius >= min(dot.radius, 100)
    least_factor = max(least_factor, F64(radius - 2) / F64(dot.radius))
    most_factor = min(most_factor, F64(radius + 2) / F64(dot.radius))
  }

  expect least_factor <= most_factor
  if locked is some(kept) and before.value(kept)?.rounded is some(was) {
    expect after.value(kept)?.rounded is some(now) and (now - was).abs() * 1000 <= was
  }
}

test "twelve new pairs are balanced, and then left alone" {
  result = checked(twelve(each(0..3)))
  expect unbalanced_measures(result) == [] and rebalanced(result, none) == result
}

test "under a lock, what's left free is balanced" {
  (locked, expected): (Measure, List<Measure>) = each(
    (:size, [:area, :outline]),
    (:area, [:area, :outline]),
    (:outline, [:area, :outline]),
    (:spacing, [:spacing]),
    (:band, [:band]),
  )

  expect unbalanced_measures(checked(twelve(1), locked)) == expected
}

test "matches that were asked for are kept, and the earlier measures are preferred" {
  (measure, count, expected): (Measure, Int, List<Measure>) = each(
    (:area, 4, [:outline, :size]),
    (:outline, 4, [:outline]),
    (:size, 4, [:area, :outline]),
    (:spacing, 12, []),
    (:band, 12, []),
  )

  var pairs = twelve(2)
  for i in 0..count { pairs[i] = adjusted(pairs[i], :left, measure) }
  expect unbalanced_measures(checked(pairs)) == expected
}

test "a match that nobody asked for may go, if its measure stays balanced" {
  pairs = twelve(3).map(pair => Pair { ..adjusted(pair, :left, :area), asked: [] })
  expect unbalanced_measures(checked(pairs)) == []
}

test "one pair can only be balanced by matches, and keeps its dot size" {
  result = checked(scattered_set([(8, 16)], each(0..3)))
  expect unbalanced_measures(result) == [:area, :outline] and flag.flag(result, :area) == :higher
}

test "pairs whose numbers are equal are left out" {
  pairs = scattered_set([(8, 32), (8, 32), (8, 32), (8, 8), (0, 0)], 1)
  result = checked(pairs)
  expect unbalanced_measures(result) == [] and result[3..] == pairs[3..]
}

test "nothing changes if nothing can be gained" {
  pairs = [Pair { left: Panel.empty(), right: row_of(3, 300) }]
  expect checked(pairs) == pairs and checked([]) == []
}

test "the extremes of the promised range are balanced" {
  (numbers, count) = (each((2, 3), (8, 2), (8, 32), (32, 31)), each(2, 3, 48))
  expect unbalanced_measures(checked(scattered_set(List.filled(Size(count), numbers), 1))) == []
}

test "any set in the promised range is balanced" (seed: Int, is_large: Bool) {
  var rng = random.new(seed), numbers = List<(Int, Int)>()
  count = rng.between(2, if is_large { 48 } else { 4 })
  while numbers.size < count {
    (left, right) = (rng.between(2, 32), rng.between(2, 32))
    is_allowed = max(left, right) <= 4 * min(left, right) and (left != right or numbers.size >= 2)
    if is_allowed { numbers.push((left, right)) }
  }

  expect unbalanced_measures(checked(scattered_set(numbers, seed))) == []
}

test "the pairs that are made to lean lower aren't all at one end of the set" {
  leans = checked(twelve(1)).map(pair => lean(pair, :area) == :strongly_lower)
  expect leans[..6].has(true) and leans[6..].has(true)
}

type FewDots = List<(u8, u8, u8)> where it.size <= 4
type OddSet = List<(FewDots, FewDots, Measure?)> where it.size <= 3

test "odd sets keep every rule" (seeds: OddSet, locked: Measure?) {
  pairs = seeds.map(((left, right, asked)) => {
    pair = Pair { left: generated_panel(left), right: generated_panel(right) }
    if asked is some(measure) { adjusted(pair, :left, measure) } else { pair }
  })

  _ = checked(pairs, locked)
}
