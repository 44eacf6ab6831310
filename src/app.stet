// The state of the editor, with its pairs, lock and undo. Its parts edit the dots. None of them
// touches a file or the screen.
part by_hand, by_program

import random { Rng }
import ./adjust { adjusted, is_fair_adjustment }
import ./balance { rebalanced }
import ./centre { centred, is_centred, is_same_picture }
import ./cursor { Cursor }
import ./dot { Dot, dot_at, hundredths, min_radius }
import ./fair { is_fair_gain }
import ./measure { Measure }
import ./notice { Notice, balance_outcome, match_outcome, tells_outcome, tells_verdict }
import ./pair { Pair }
import ./panel { Misfit, Panel }
import ./scatter { scattered_pair }
import ./undo { UndoableSet, adds_no_step, adds_step_for_all }

const welcome = "Arrows move, Space places a dot, + and - resize it, and Tab changes panel."

// A dialog that covers the main screen.
pub type Dialog = new_pair | delete_pair | report | help

pub type App {
  pub readonly set: UndoableSet,
  pub cursor: Cursor = Cursor.new(),
  pub target: Measure = :area,
  pub readonly locked: Measure? = none,
  pub notice: Notice = Notice {},
  pub dialog: Dialog? = none,
  pub typed_numbers: Text = "",
  rng: Rng,
}

// With no pairs, it starts with 8 dots against 16.
pub fn App.new(take pairs: List<Pair>, seed: Int) -> App {
  var rng = random.new(seed)
  if pairs.is_empty() {
    pairs.push(scattered_pair(8, 16, edit rng) else panic("16 dots fit"))
  }

  App { set: UndoableSet.new(pairs), rng, notice: Notice { text: welcome } }
}

pub fn App.pair(self) -> read Pair { @set.pair() }

fn App.panel(self) -> read Panel { @pair().panel(@cursor.side) }

// Returns the dot that's under the cursor, and its index.
pub fn App.chosen(self) -> (Size, Dot)? {
  index = try @panel().dots.find_where(dot => dot.covers(@cursor.x, @cursor.y))
  (index, @panel().dots[index])
}

pub fn App.say(edit self, text: Str) { @notice = Notice { text } }

pub fn App.warn(edit self, text: Str) { @notice = Notice { text, is_warning: true } }

fn App.refuse(edit self, misfit: Misfit) { @warn("No room: {misfit.message}.") }

fn App.set_panel(edit self, take panel: Panel) {
  @set.replace_pair(@pair().with_panel(@cursor.side, panel))
}

// Goes to the next pair for 1, and the one before for -1.
pub fn App.turn_page(edit self, direction: Int) {
  @set.turn_page(direction)
  @cursor.put_down()
}

pub fn App.ask_for_numbers(edit self) { (@dialog, @typed_numbers) = (:new_pair, "") }

// Adds a pair after the last, with the two numbers of dots that were typed.
pub fn App.add_pair(edit self) {
  [some(left), some(right)] = @typed_numbers.words().map(word => Size.of(try word.to_int()))
    else return @warn("Type two whole numbers, such as 8 16.")

  pair =
    scattered_pair(left, right, edit @rng) else return @warn("There's no room for so many dots.")
  @set.add_pair(pair)
  @cursor.put_down()
  (@dialog, @notice) = (none, Notice {})
}

pub fn App.delete_pair(edit self) {
  if @set.pairs.size == 1 and @pair() == Pair.empty() {
    return @warn("The only pair is already empty.")
  }

  @set.delete_pair()
  @cursor.put_down()
  @say("Deleted the pair. Press u to undo.")
}

pub fn App.undo(edit self) {
  if not @set.undo() { return @warn("There's nothing to undo.") }
  @cursor.put_down()
  @say("Undone.")
}

// Locks the chosen measure in place of any other, or unlocks it.
pub fn App.toggle_lock(edit self) {
  if @locked == @target {
    @locked = none
    @say("Unlocked {@target.label}.")
  } else {
    @locked = @target
    @say(
      "Locked {@target.label}. Press m to match it, or pick another measure to match while it holds."
    )
  }
}
