// Reshapes both panels of a pair, so that its measures lean the ways that are aimed for. It only
// tries, so its caller has to see what came of it, and whether that's allowed.
import ./effort { Effort }
import ./fair { min_balancing_radius, must_stay_matched }
import ./knob { Draft, Knob }
import ./measure { Measure }
import ./pair { Pair }
import ./panel { Panel }
import ./secant { Secant }

// Each number is a logarithm, and each ratio is of the panel with more dots to the one with fewer.
pub data Aim {
  shift: F64 = 0.0,      // what's added to the ratio of the radii
  growth: F64 = 0.0,     // what's added to the radii of both panels
  spacing: F64? = none,  // the ratio to reach, if any
  band: F64? = none,
}

// In a small panel, most of the time goes on the band, and not on pairs of dots.
const work_per_dot = 600

// No knob is turned once the effort is used up.
fn turned_within(edit effort: Effort, draft: Draft, knob: Knob, amount: F64) -> Draft? {
  if effort.is_used_up() { return none }
  effort.spent += work_per_dot * draft.panel.count()
  draft.turned(knob, amount, edit effort)
}

// Returns none if a panel lacks the measure, or has no dots.
pub fn log_ratio(pair: Pair, measure: Measure) -> F64? {
  more = try pair.larger_side()
  try log_value(pair.panel(more), measure) - try log_value(pair.panel(more.other()), measure)
}

pub fn log_value(panel: Panel, measure: Measure) -> F64? {
  value = try panel.value(measure)
  if value.rounded == 0 { none } else { F64(value.rounded).ln() }
}

// Returns none if the aim doesn't suit this pair under this lock, or the resized dots don't fit.
pub fn reshaped(pair: Pair, aim: Aim, locked: Measure?, edit effort: Effort) -> Pair? {
  more = try pair.larger_side()
  if locked is some(:area | :outline | :size) and (aim.shift, aim.growth) != (0.0, 0.0) {
    return none
  }

  var ratios = List<(Measure, F64)>()
  for (measure, ratio) in [(Measure.spacing, aim.spacing), (Measure.band, aim.band)] {
    is_held = locked == measure or must_stay_matched(pair, measure, locked)
    if ratio is some(wanted) {
      if is_held or log_ratio(pair, measure) is none { return none }
      ratios.push((measure, wanted))
    } else if is_held and locked != measure {
      ratios.push((measure, 0.0))
    }
  }

  // Each panel takes half of the shift, unless that would make a dot too small.
  (many, few, half) = (pair.panel(more), pair.panel(more.other()), aim.shift / 2.0)
  growth = max(aim.growth, max(try least_growth(many) - half, try least_growth(few) + half))
  var larger = try resized(many, growth + half, edit effort)
  var smaller = try resized(few, growth - half, edit effort)

  // One panel goes half of the way, and the other goes the rest. If that falls short, the first
  // goes further.
  (keep_many, keep_few) = (kept(many, locked), kept(few, locked))
  larger = laid_out(larger, goals(larger, smaller, ratios, 1.0, 0.5) + keep_many, edit effort)
  smaller = laid_out(smaller, goals(smaller, larger, ratios, -1.0, 1.0) + keep_few, edit effort)
  larger = laid_out(larger, goals(larger, smaller, ratios, 1.0, 1.0) + keep_many, edit effort)
  pair.with_panel(more, larger.panel).with_panel(more.other(), smaller.panel)
}

// Returns none if there are no dots.
fn least_growth(panel: Panel) -> F64? {
  smallest = try panel.dots.map(dot => dot.radius).min()
  min((F64(min_balancing_radius) / F64(smallest)).ln(), 0.0)
}

fn resized(panel: Panel, growth: F64, edit effort: Effort) -> Draft? {
  if growth == 0.0 { return Draft.of(panel) }

  // Starting afresh from the rounded dots means that no later turn changes a radius.
  Draft.of((try turned_within(edit effort, Draft.of(panel), :grow, growth)).panel)
}

// A logarithm of spacing or band area for one panel, and how far from it is close enough.
type LayoutGoal { measure: Measure, value: F64, tolerance: F64 }

// These are well inside a match's 1%, and the lock's 0.1%.
const ratio_tolerance = 0.003
const lock_tolerance = 0.0001

fn LayoutGoal.error_in(self, draft: Draft) -> F64 {
  (log_value(draft.panel, @measure) else panic("moving dots loses no measure")) - @value
}

fn LayoutGoal.is_met_by(self, draft: Draft) -> Bool { @error_in(draft).abs() <= @tolerance }

// The goals that take `draft` this share of the way to the ratios. `sign` is 1 if it has more dots
// than `other`, and -1 if it has fewer.
fn goals(
  draft: Draft,
  other: Draft,
  ratios: [(Measure, F64)],
  sign: F64,
  share: F64,
) -> List<LayoutGoal> {
  ratios.filter_map(((measure, ratio)) => {
    from = try log_value(draft.panel, measure)
    to = try log_value(other.panel, measure) + sign * ratio
    LayoutGoal { measure, value: from + share * (to - from), tolerance: ratio_tolerance }
  })
}

// A lock on the other measures holds by itself, since then nothing is resized.
fn kept(panel: Panel, locked: Measure?) -> List<LayoutGoal> {
  some(measure) = locked else return []
  value = log_value(panel, measure) else return []
  if measure is :spacing | :band {
    [LayoutGoal { measure, value, tolerance: lock_tolerance }]
  } else {
    []
  }
}

// Moves the dots toward one goal or two. The last is met first, and then held.
fn laid_out(take start: Draft, wanted: [LayoutGoal], edit effort: Effort) -> Draft {
  last = wanted.last() else return start
  draft = toward(toward(start, last, :spread, none, edit effort), last, :even, none, edit effort)
  if wanted.size == 1 { draft } else { toward(draft, wanted[0], :even, last, edit effort) }
}

const max_layout_guesses = 12
const max_layout_turn = 0.3

// Turns one knob toward the goal. After each turn, it spreads the dots to bring back the goal
// that's held. secant.stet says why m doesn't use this loop.
fn toward(
  take start: Draft,
  goal: LayoutGoal,
  knob: Knob,
  held: LayoutGoal?,
  edit effort: Effort,
) -> Draft {
  var draft = start, secant = Secant { longest_turn: max_layout_turn }

  // If spacing is held, evening out leaves the dots closer together, and so shrinks the band.
  if held?.measure == :spacing { secant.slope = -secant.slope }
  for _ in 0..max_layout_guesses {
    if goal.is_met_by(draft) { break }
    error = goal.error_in(draft)
    turn = secant.turn_for(error)
    turned = turned_holding(held, draft, knob, turn, edit effort)
    if turned is some(next) and goal.error_in(next).abs() < error.abs() {
      secant.slope = (goal.error_in(next) - error) / turn
      draft = next
    } else {
      secant.longest_turn = turn.abs() / 2.0
    }
  }

  draft
}

fn turned_holding(
  held: LayoutGoal?,
  draft: Draft,
  knob: Knob,
  turn: F64,
  edit effort: Effort,
) -> Draft? {
  turned = try turned_within(edit effort, draft, knob, turn)
  goal = held else return turned
  restored = toward(turned, goal, :spread, none, edit effort)
  if goal.is_met_by(restored) { restored } else { none }
}
