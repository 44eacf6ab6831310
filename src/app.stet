// The state of the editor, and what the researcher can do to it. It touches no file or screen.
import random { Rng }
import ./adjust { adjusted, is_fair_adjustment }
import ./balance { balanced }
import ./centre { centred, is_centred, is_same_picture }
import ./cursor { Cursor }
import ./dot { Dot, dot_at, hundredths, min_radius }
import ./fair { is_fair_gain }
import ./measure { Measure }
import ./pair { Pair, is_within_one_percent }
import ./panel { Misfit, Panel }
import ./scatter { scattered_pair }
import ./undo { UndoableSet, adds_no_step, adds_step_for_all }
import ./verdict { is_balanced, unbalanced }

// The radius of the first dot that's placed on a panel.
const first_radius = 300

const welcome = "Arrows move, Space places a dot, + and - resize it, and Tab changes panel."

// The answer to the last key.
pub data Notice { text: Text = "", is_warning: Bool = false }

// A dialog that covers the main screen.
pub type Dialog = new_pair | delete_pair | report | help

pub type App {
  pub readonly set: UndoableSet,
  pub cursor: Cursor = Cursor.new(),
  pub target: Measure = :area,
  pub readonly locked: Measure? = none,
  pub notice: Notice = Notice {},
  pub dialog: Dialog? = none,
  pub typed_numbers: Text = "",
  rng: Rng,
}

// With no pairs, it starts with 8 dots against 16.
pub fn App.new(take pairs: List<Pair>, seed: Int) -> App {
  var rng = random.new(seed)
  if pairs.is_empty() {
    pairs.push(scattered_pair(8, 16, edit rng) else panic("16 dots fit"))
  }

  App { set: UndoableSet.new(pairs), rng, notice: Notice { text: welcome } }
}

pub fn App.pair(self) -> read Pair { @set.pair() }

fn App.panel(self) -> read Panel { @pair().panel(@cursor.side) }

// Returns the dot that's under the cursor, and its index.
pub fn App.chosen(self) -> (Size, Dot)? {
  index = try @panel().dots.find_where(dot => dot.covers(@cursor.x, @cursor.y))
  (index, @panel().dots[index])
}

pub fn App.say(edit self, text: Str) { @notice = Notice { text } }

pub fn App.warn(edit self, text: Str) { @notice = Notice { text, is_warning: true } }

fn App.refuse(edit self, misfit: Misfit) { @warn("No room: {misfit.message}.") }

fn App.ask_for_dot(edit self) {
  @warn("There's no dot under the cursor. Press . to go to one.")
}

fn App.set_panel(edit self, take panel: Panel) {
  @set.replace_pair(@pair().with_panel(@cursor.side, panel))
}

pub fn App.toggle_steps(edit self) {
  @cursor.toggle_steps()
  (move, resize) = (hundredths(@cursor.steps.move), hundredths(@cursor.steps.resize))
  @say("Now in {@cursor.steps.name} steps: {move} to move, {resize} to resize.")
}

// Moves the cursor by so many steps, with the dot that it's carrying.
pub fn App.move(edit self, across: Int, down: Int) {
  (dx, dy) = (across * @cursor.steps.move, down * @cursor.steps.move)
  if @cursor.is_carrying() and @chosen() is some((index, dot)) {
    moved = dot_at(dot.x + dx, dot.y + dy, dot.radius) else return @refuse(:off_panel)
    panel = @panel().replacing(index, moved) catch misfit { return @refuse(misfit) }
    @set.carry_dot(
      @pair().with_panel(@cursor.side, panel),
      is_first_move: not @cursor.has_moved_its_dot(),
    )
    @cursor.carry_to(moved)
  } else {
    @cursor.move_by(dx, dy)
  }
}

// Goes to the next dot for 1, and the one before for -1.
pub fn App.jump(edit self, direction: Int) {
  count = @panel().count()
  if count == 0 {
    return @warn("This panel has no dots. Press Space to place one.")
  }

  index = if @chosen() is some((from, _)) { (from + direction).floor_mod(count) } else { 0 }
  @cursor.put_down()
  @cursor.go_to(@panel().dots[index])
}

pub fn App.toggle_carrying(edit self) {
  (_, dot) = @chosen() else return @ask_for_dot()
  @cursor.go_to(dot)
  if @cursor.is_carrying() { @cursor.put_down() } else { @cursor.pick_up() }
}

// The new dot is as large as the last one on the panel.
pub fn App.place_dot(edit self) {
  dot = Dot { x: @cursor.x, y: @cursor.y, radius: @panel().dots.last()?.radius else first_radius }
  @set_panel(@panel().adding(dot) catch misfit { return @refuse(misfit) })
}

pub fn App.remove_dot(edit self) {
  (index, _) = @chosen() else return @ask_for_dot()
  @set_panel(@panel().removing(index))
  @cursor.put_down()
}

pub fn App.resize_dot(edit self, direction: Int) {
  (index, dot) = @chosen() else return @ask_for_dot()
  resized = @resized(dot, direction) else return @refuse_shrinking()
  @set_panel(@panel().replacing(index, resized) catch misfit { return @refuse(misfit) })

  // The cursor would fall off the edge of a dot that shrinks.
  @cursor.go_to(dot)
}

pub fn App.resize_all(edit self, direction: Int) {
  dots = @panel().dots.filter_map(dot => @resized(dot, direction))
  if dots.size < @panel().count() { return @refuse_shrinking() }
  @set_panel(Panel.of(dots) catch misfit { return @refuse(misfit) })
}

// Returns none if the dot would be too small.
fn App.resized(self, dot: Dot, direction: Int) -> Dot? {
  dot_at(dot.x, dot.y, dot.radius + direction * @cursor.steps.resize)
}

fn App.refuse_shrinking(edit self) { @warn("A radius can't be under {hundredths(min_radius)}.") }

// The current panel has the same picture, and the rest of the set is as it was. The notice says
// "Centred" exactly if the picture now is. Otherwise it's a warning, and no dot has moved.
pub spec fn centres_fairly(before: App, after: App) -> Bool {
  (was, now, side) = (before.pair(), after.pair(), before.cursor.side)
  after.set.current == before.set.current
    and after.set.pairs.size == before.set.pairs.size
    and (every i in 0..before.set.pairs.size {
      i == before.set.current or after.set.pairs[i] == before.set.pairs[i]
    })
    and is_same_picture(was.panel(side), now.panel(side))
    and now.panel(side.other()) == was.panel(side.other())
    and now.asked == was.asked
    and after.notice.text.starts_with("Centred") == is_centred(now.panel(side).dots)
    and (is_centred(now.panel(side).dots) or (after.notice.is_warning and now == was))
}

// Slides the current panel's picture to its middle, with the cursor if that's on a dot.
pub fn App.centre_picture(edit self) {
  claim centres_fairly(old self, self) and @locked == old @locked

  @cursor.put_down()
  if @panel().count() == 0 { return @warn("This panel has no dots.") }
  panel = centred(@panel()) catch misfit { return @refuse(misfit) }
  if panel == @panel() { return @say("Centred already. No dot has changed.") }

  if @chosen() is some((index, dot)) {
    moved = panel.dots[index]
    @cursor.move_by(moved.x - dot.x, moved.y - dot.y)
  }

  @set_panel(panel)
  @say("Centred the picture. Press u to undo.")
}

// Goes to the next pair for 1, and the one before for -1.
pub fn App.turn_page(edit self, direction: Int) {
  @set.turn_page(direction)
  @cursor.put_down()
}

pub fn App.ask_for_numbers(edit self) { (@dialog, @typed_numbers) = (:new_pair, "") }

// Adds a pair after the last, with the two numbers of dots that were typed.
pub fn App.add_pair(edit self) {
  [some(left), some(right)] = @typed_numbers.words().map(word => Size.of(try word.to_int()))
    else return @warn("Type two whole numbers, such as 8 16.")

  pair =
    scattered_pair(left, right, edit @rng) else return @warn("There's no room for so many dots.")
  @set.add_pair(pair)
  @cursor.put_down()
  (@dialog, @notice) = (none, Notice {})
}

pub fn App.delete_pair(edit self) {
  if @set.pairs.size == 1 and @pair() == Pair.empty() {
    return @warn("The only pair is already empty.")
  }

  @set.delete_pair()
  @cursor.put_down()
  @say("Deleted the pair. Press u to undo.")
}

pub fn App.undo(edit self) {
  if not @set.undo() { return @warn("There's nothing to undo.") }
  @cursor.put_down()
  @say("Undone.")
}

// Locks the chosen measure in place of any other, or unlocks it.
pub fn App.toggle_lock(edit self) {
  if @locked == @target {
    @locked = none
    @say("Unlocked {@target.label}.")
  } else {
    @locked = @target
    @say(
      "Locked {@target.label}. Press m to match it, or pick another measure to match while it holds."
    )
  }
}

// The current pair has had a fair adjustment, under the lock, and no other pair has changed.
pub spec fn adjusts_fairly(before: App, after: App) -> Bool {
  after.set.current == before.set.current
    and after.set.pairs.size == before.set.pairs.size
    and is_fair_adjustment(
      before.set.pairs[before.set.current],
      after.set.pairs[before.set.current],
      before.cursor.side,
      before.target,
      before.locked,
    )
    and every i in 0..before.set.pairs.size {
      i == before.set.current or after.set.pairs[i] == before.set.pairs[i]
    }
}

// The notice begins with the truth about the chosen measure, and a miss is a warning.
pub spec fn tells_outcome(notice: Notice, pair: Pair, target: Measure) -> Bool {
  if is_within_one_percent(pair, target) {
    notice.text.starts_with("Matched {target.label}")
  } else {
    notice.text.starts_with("NOT REACHED: {target.label}") and notice.is_warning
  }
}

// Adjusts the current panel until the chosen measure matches the other panel's.
pub fn App.match_target(edit self) {
  claim @set.pairs.size == (old @set.pairs).size and every i in 0..@set.pairs.size {
    @set.pairs[i].left.count() == (old @set.pairs)[i].left.count()
      and @set.pairs[i].right.count() == (old @set.pairs)[i].right.count()
  }

  claim adjusts_fairly(old self, self)
  claim @locked == old @locked and @target == old @target
  claim tells_outcome(@notice, @pair(), @target)

  before = copy @pair()
  @set.replace_pair(adjusted(before, @cursor.side, @target, @locked))
  @cursor.put_down()
  @notice = outcome(before, @pair(), @target, @locked)
}

// Tells the researcher what an adjustment did, including any earlier match that it cost.
fn outcome(before: Pair, after: Pair, target: Measure, locked: Measure?) -> Notice {
  claim tells_outcome(result, after, target)

  lock = if locked is some(kept) and kept != target { " with {kept.label} locked" } else { "" }
  apart = if after.percent_apart(target) is some(percent) { " {percent} apart." } else { "" }
  lost = before.asked.filter(
    earlier => before.status(earlier) == :matched and after.status(earlier) != :matched
  )
  cost = if lost.is_empty() {
    ""
  } else {
    " No longer matched: {lost.map(earlier => earlier.label).join(", ")}."
  }

  if after.status(target) == :matched {
    return Notice {
      text: "Matched {target.label}{lock}.{apart}{cost}",
      is_warning: not lost.is_empty(),
    }
  }

  advice = if after.percent_apart(target) is none {
    "A panel has too few dots."
  } else if after == before {
    "Try from the other panel."
  } else {
    "Try from the other panel, or u to undo."
  }

  Notice { text: "NOT REACHED: {target.label}{lock}.{apart}{cost} {advice}", is_warning: true }
}

// The set is as it was, with no new step of undo. Or it has had a fair gain, which is one step.
pub spec fn balances_fairly(before: App, after: App) -> Bool {
  after.set.current == before.set.current
    and if after.set.pairs == before.set.pairs {
      adds_no_step(before.set, after.set)
    } else {
      is_fair_gain(before.set.pairs, after.set.pairs, before.locked)
        and adds_step_for_all(before.set, after.set)
    }
}

// The notice begins with the truth about the whole set, and a miss is a warning.
pub spec fn tells_verdict(notice: Notice, pairs: [Pair]) -> Bool {
  if every measure: Measure { is_balanced(pairs, measure) } {
    notice.text.starts_with("Balanced")
  } else {
    notice.text.starts_with("NOT REACHED") and notice.is_warning
  }
}

// Adjusts the whole set toward balance on all five measures.
pub fn App.balance_set(edit self) {
  claim balances_fairly(old self, self) and @locked == old @locked
  claim tells_verdict(@notice, @set.pairs)

  pairs = balanced(@set.pairs, @locked)
  has_changed = pairs != @set.pairs
  if has_changed { @set.replace_all(pairs) }

  @cursor.put_down()
  @notice = balance_outcome(@set.pairs, has_changed)
}

// The names come first, so that all five fit on one line. No other measure is named.
fn balance_outcome(pairs: [Pair], has_changed: Bool) -> Notice {
  claim tells_verdict(result, pairs)

  missed = unbalanced(pairs)
  ending = if has_changed { "Press u to undo." } else { "No dot has changed." }
  if missed.is_empty() {
    return Notice { text: "Balanced on all five measures. {ending}" }
  }

  names = missed.map(measure => measure.label).join(", ")
  Notice { text: "NOT REACHED: {names} still unbalanced. {ending}", is_warning: true }
}
