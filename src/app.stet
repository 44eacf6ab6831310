// The state of the editor, and what the researcher can do to it. There are no ports here.
import random { Rng }
import ./adjust { adjusted }
import ./dot { Coordinate, Dot, dot_at, hundredths, min_radius, panel_size }
import ./measure { Measure }
import ./pair { Pair, Side }
import ./panel { Misfit, Panel }
import ./scatter { scattered_pair }

table Steps | move: Int | resize: Int {
  coarse    | 250       | 25
  fine      | 10        | 1
}

// The radius of the first dot that's placed on a panel.
const first_radius = 300

// The answer to the last key.
pub data Notice { text: Text = "", is_warning: Bool = false }

pub type App {
  pub readonly pairs: List<Pair>,
  pub readonly current: Size = 0,
  pub readonly side: Side = :left,
  pub readonly x: Coordinate = 5000,
  pub readonly y: Coordinate = 5000,
  pub readonly is_carrying: Bool = false,
  pub target: Measure = :area,
  pub readonly locked: Measure? = none,
  pub notice: Notice = Notice {},
  steps: Steps = :coarse,
  rng: Rng,
} where current < pairs.size

// With no pairs, it starts with 8 dots against 16.
pub fn App.new(take pairs: List<Pair>, seed: Int) -> App {
  var rng = random.new(seed)
  if pairs.is_empty() {
    pairs.push(scattered_pair(8, 16, edit rng) else panic("16 dots fit"))
  }

  App { pairs, rng }
}

pub fn App.pair(self) -> read Pair { @pairs[@current] }

fn App.panel(self) -> read Panel { @pair().panel(@side) }

// Returns the dot that's under the cursor, and its index.
pub fn App.chosen(self) -> (Size, Dot)? {
  index = try @panel().dots.find_where(dot => dot.covers(@x, @y))
  (index, @panel().dots[index])
}

pub fn App.say(edit self, text: Str) { @notice = Notice { text } }

pub fn App.warn(edit self, text: Str) { @notice = Notice { text, is_warning: true } }

fn App.refuse(edit self, misfit: Misfit) { @warn("No room: {misfit.message}.") }

fn App.ask_for_dot(edit self) {
  @warn("There's no dot under the cursor. Press . to go to one.")
}

fn App.set_pair(edit self, take pair: Pair) { @pairs[@current] = pair }

fn App.set_panel(edit self, take panel: Panel) { @set_pair(@pair().with_panel(@side, panel)) }

pub fn App.switch_side(edit self) { (@side, @is_carrying) = (@side.other(), false) }

pub fn App.toggle_steps(edit self) {
  @steps = if @steps is :coarse { :fine } else { :coarse }
  (move, resize) = (hundredths(@steps.move), hundredths(@steps.resize))
  @say("Now in {@steps.name} steps: {move} to move, {resize} to resize.")
}

// Moves the cursor by so many steps, with the dot that it's carrying.
pub fn App.move(edit self, across: Int, down: Int) {
  (dx, dy) = (across * @steps.move, down * @steps.move)
  if @is_carrying and @chosen() is some((index, dot)) {
    moved = dot_at(dot.x + dx, dot.y + dy, dot.radius) else return @refuse(:off_panel)
    @set_panel(@panel().replacing(index, moved) catch misfit { return @refuse(misfit) })
    (@x, @y) = (moved.x, moved.y)
  } else {
    (@x, @y) = ((@x + dx).clamp(0, panel_size), (@y + dy).clamp(0, panel_size))
  }
}

// Goes to the next dot for 1, and the one before for -1.
pub fn App.jump(edit self, direction: Int) {
  count = @panel().count()
  if count == 0 {
    return @warn("This panel has no dots. Press Space to place one.")
  }

  index = if @chosen() is some((from, _)) { (from + direction).floor_mod(count) } else { 0 }
  dot = @panel().dots[index]
  (@x, @y, @is_carrying) = (dot.x, dot.y, false)
}

pub fn App.toggle_carrying(edit self) {
  (_, dot) = @chosen() else return @ask_for_dot()
  (@x, @y, @is_carrying) = (dot.x, dot.y, not @is_carrying)
}

// The new dot is as large as the last one on the panel.
pub fn App.place_dot(edit self) {
  dot = Dot { x: @x, y: @y, radius: @panel().dots.last()?.radius else first_radius }
  @set_panel(@panel().adding(dot) catch misfit { return @refuse(misfit) })
}

pub fn App.remove_dot(edit self) {
  (index, _) = @chosen() else return @ask_for_dot()
  @set_panel(@panel().removing(index))
  @is_carrying = false
}

pub fn App.resize_dot(edit self, direction: Int) {
  (index, dot) = @chosen() else return @ask_for_dot()
  resized = @resized(dot, direction) else return @refuse_shrinking()
  @set_panel(@panel().replacing(index, resized) catch misfit { return @refuse(misfit) })

  // The cursor would fall off the edge of a dot that shrinks.
  (@x, @y) = (dot.x, dot.y)
}

pub fn App.resize_all(edit self, direction: Int) {
  dots = @panel().dots.filter_map(dot => @resized(dot, direction))
  if dots.size < @panel().count() { return @refuse_shrinking() }
  @set_panel(Panel.of(dots) catch misfit { return @refuse(misfit) })
}

// Returns none if the dot would be too small.
fn App.resized(self, dot: Dot, direction: Int) -> Dot? {
  dot_at(dot.x, dot.y, dot.radius + direction * @steps.resize)
}

fn App.refuse_shrinking(edit self) { @warn("A radius can't be under {hundredths(min_radius)}.") }

// Locks the chosen measure in place of any other, or unlocks it.
pub fn App.toggle_lock(edit self) {
  if @locked == @target {
    @locked = none
    @say("Unlocked {@target.label}.")
  } else {
    @locked = @target
    @say(
      "Locked {@target.label}. Press m to match it, or pick another measure to match while it holds."
    )
  }
}

// Adjusts the current panel until the chosen measure matches the other panel's.
pub fn App.match_target(edit self) {
  before = copy @pair()
  @set_pair(adjusted(before, @side, @target, @locked))
  @is_carrying = false
  @notice = outcome(before, @pair(), @target, @locked)
}

// Tells the researcher what an adjustment did, including any earlier match that it cost.
fn outcome(before: Pair, after: Pair, target: Measure, locked: Measure?) -> Notice {
  claim if after.status(target) != :matched { result.is_warning }

  lock = if locked is some(kept) and kept != target { " with {kept.label} locked" } else { "" }
  apart = if after.percent_apart(target) is some(percent) { " {percent} apart." } else { "" }
  lost = before.asked.filter(
    earlier => before.status(earlier) == :matched and after.status(earlier) != :matched
  )
  cost = if lost.is_empty() {
    ""
  } else {
    " No longer matched: {lost.map(earlier => earlier.label).join(", ")}."
  }

  if after.status(target) == :matched {
    return Notice {
      text: "Matched {target.label}{lock}.{apart}{cost}",
      is_warning: not lost.is_empty(),
    }
  }

  advice = if after.percent_apart(target) is none {
    "A panel has too few dots."
  } else {
    "Try from the other panel."
  }

  Notice { text: "NOT REACHED: {target.label}{lock}.{apart}{cost} {advice}", is_warning: true }
}
