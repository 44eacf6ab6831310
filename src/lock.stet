// Keeps one measure of a panel where it is while another is adjusted.
import ./effort { Effort }
import ./knob { Draft, Knob, knobs_for }
import ./measure { Measure }
import ./pair { Pair, Side }
import ./panel { Panel }
import ./secant { Secant }
import ./value { Value, is_match }

// `value` is the measure before the adjustment. `partner` is the other panel's, if the two matched.
pub data Lock { measure: Measure, value: Value, partner: Value? }

// Returns none if the panel lacks the measure, so that there's nothing to keep.
pub fn lock_on(pair: Pair, side: Side, measure: Measure) -> Lock? {
  value = try pair.panel(side).value(measure)
  is_matched = pair.status(measure) == :matched
  partner = if is_matched { pair.panel(side.other()).value(measure) } else { none }
  Lock { measure, value, partner }
}

// The measure has moved by no more than 0.1%.
pub spec fn is_kept(before: Panel, after: Panel, measure: Measure) -> Bool {
  if before.value(measure)?.rounded is some(was) {
    after.value(measure)?.rounded is some(now) and 999 * was <= 1000 * now <= 1001 * was
  }
}

// The measure may move by 0.1%, since dots come in whole hundredths, but not out of a match.
pub fn Lock.holds_in(self, panel: Panel) -> Bool {
  now = panel.value(@measure) else return false
  if @partner is some(other) and not is_match(now, other) { return false }
  (now.rounded - @value.rounded).abs() * 1000 <= @value.rounded
}

pub proof fn lock_keeps_measure(pair: Pair, side: Side, measure: Measure, after: Panel) {
  claim if lock_on(pair, side, measure) is some(lock) {
    lock.holds_in(pair.panel(side))
      and if lock.holds_in(after) { is_kept(pair.panel(side), after, measure) }
  } else {
    is_kept(pair.panel(side), after, measure)
  }
}

// Restoring aims well inside what's allowed, so that repeated adjustments drift only slowly.
const close_enough = 0.00001

const max_restoring_guesses = 8

// No one guess changes the picture by more than this.
const max_restoring_turn = 0.5

// Brings the measure back after `turned` has moved it, by some other knob.
pub fn Lock.restored(self, draft: Draft, turned: Knob, edit effort: Effort) -> Draft? {
  claim if result is some(held) {
    @holds_in(held.panel) and held.panel.count() == draft.panel.count()
  }

  for knob in knobs_for(@measure) {
    if knob == turned { continue }
    nearest = @nearest_by(draft, knob, edit effort)
    if @holds_in(nearest.panel) { return nearest }
  }

  none
}

// Finds how far to turn the knob. secant.stet says why b doesn't use this loop.
fn Lock.nearest_by(self, draft: Draft, knob: Knob, edit effort: Effort) -> Draft {
  claim result.panel.count() == draft.panel.count()

  var nearest = draft, amount = 0.0, error = @error_in(draft)
  var secant = Secant { longest_turn: max_restoring_turn }
  for _ in 0..max_restoring_guesses {
    if @error_in(nearest).abs() <= close_enough { break }
    turn = secant.turn_for(error)
    guess = draft.turned(knob, amount + turn, edit effort) else break
    if @error_in(guess).abs() < @error_in(nearest).abs() { nearest = guess }

    // The measure rises with the knob, so any other slope is only rounding, or a jam.
    measured_slope = (@error_in(guess) - error) / turn
    if measured_slope > 0.0 { secant.slope = measured_slope }
    (amount, error) = (amount + turn, @error_in(guess))
  }

  nearest
}

fn Lock.error_in(self, draft: Draft) -> F64 {
  now = draft.panel.value(@measure) else panic("the panel has as many dots as when it was locked")
  if now.rounded == @value.rounded { 0.0 } else { (F64(now.rounded) / F64(@value.rounded)).ln() }
}
