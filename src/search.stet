// The search for m, which brings a measure of one panel to the other panel's value. It may turn any
// knob. The search for b is in reshape.stet, since that has to resize a panel's dots all alike.
import ./effort { Effort }
import ./knob { Draft, Knob, knobs_for }
import ./lock { Lock }
import ./measure { Measure }
import ./panel { Panel }
import ./value { Value, is_match }

const first_step = 0.25
const last_step = 0.00002

// Making 8 dots uneven enough to match 4, under a lock, takes more than four.
const rounds = 8

// `value` is the other panel's.
pub data MatchGoal { measure: Measure, value: Value }

fn MatchGoal.leaves_nothing_to_gain(self, panel: Panel) -> Bool {
  panel.value(@measure)?.rounded == @value.rounded
}

fn MatchGoal.is_met_by(self, panel: Panel) -> Bool {
  panel.value(@measure) is some(own) and is_match(own, @value)
}

// Returns whether `to` is closer than `from`, by at least this share of the measure.
fn MatchGoal.gains(self, from: Panel, to: Panel, share: F64) -> Bool {
  before = from.value(@measure)?.rounded else return false
  after = to.value(@measure)?.rounded else return false
  gain = (before - @value.rounded).abs() - (after - @value.rounded).abs()
  gain > 0 and F64(gain) >= share * F64(before)
}

spec fn is_no_further(goal: MatchGoal, from: Panel, to: Panel) -> Bool {
  if from.value(goal.measure)?.rounded is some(before) {
    to.value(goal.measure)?.rounded is some(after)
      and (after - goal.value.rounded).abs() <= (before - goal.value.rounded).abs()
  }
}

// Returns the closest layout that it finds, which may not be a match. It returns the panel as it
// was, rather than distort it for next to nothing.
pub fn closest(panel: Panel, goal: MatchGoal, lock: Lock?) -> Panel {
  claim result.count() == panel.count()
  claim if lock is some(held) and held.holds_in(panel) { held.holds_in(result) }
  claim is_no_further(goal, panel, result)
  claim if goal.is_met_by(panel) { result == panel }
  claim if panel.count() == 0 or panel.value(goal.measure) is none { result == panel }

  if goal.is_met_by(panel) { return panel }
  var best = Draft.of(panel), effort = Effort.for_matching()
  for _ in 0..rounds {
    for knob in knobs_for(goal.measure) {
      // The lock would only turn its own first knob back.
      if lock is some(held) and knob == knobs_for(held.measure)[0] { continue }
      if not goal.is_met_by(best.panel) { best = best_by_knob(best, knob, goal, lock, edit effort) }
    }
  }

  if goal.is_met_by(best.panel) or goal.gains(panel, best.panel, 0.01) { best.panel } else { panel }
}

// Turns one knob for as long as that helps, and then by half as much, and so on. A turn has to gain
// something in proportion to its size.
fn best_by_knob(
  take start: Draft,
  knob: Knob,
  goal: MatchGoal,
  lock: Lock?,
  edit effort: Effort,
) -> Draft {
  claim result.panel.count() == (old start).panel.count()
  claim if lock is some(held) and held.holds_in((old start).panel) { held.holds_in(result.panel) }
  claim is_no_further(goal, (old start).panel, result.panel)

  var best = start, step = first_step, has_tried_other_way = false
  while step.abs() > last_step
      and not effort.is_used_up()
      and not goal.leaves_nothing_to_gain(best.panel) {
    turned = turned_under(lock, best, knob, step, edit effort)
    if turned is some(next) and goal.gains(best.panel, next.panel, step.abs() / 100.0) {
      (best, has_tried_other_way) = (next, false)
    } else {
      step = if has_tried_other_way { step / -2.0 } else { -step }
      has_tried_other_way = not has_tried_other_way
    }
  }

  best
}

fn turned_under(lock: Lock?, draft: Draft, knob: Knob, amount: F64, edit effort: Effort) -> Draft? {
  turned = try draft.turned(knob, amount, edit effort)
  if lock is some(held) { held.restored(turned, knob, edit effort) } else { turned }
}
