// The pairs that are being edited, and which one is shown. Only these methods can change them, so
// no edit goes without its step of undo.
import ./pair { Pair }

// What has to be done to the pairs to undo an edit.
type Undo =
  | restore(Size, Pair)
  | carry_back(Size, Pair)  // restores too, but later moves of the same dot can share it
  | remove(Size)
  | insert(Size, Pair)
  | restore_all(List<Pair>)

pub type UndoableSet {
  pub readonly pairs: List<Pair>,
  pub readonly current: Size = 0,
  // Frozen, since the whole state is copied for each key.
  history: List<Frozen<Undo>> = [],
} where current < pairs.size

pub fn UndoableSet.new(take pairs: List<Pair>) -> UndoableSet { UndoableSet { pairs } }

pub fn UndoableSet.pair(self) -> read Pair { @pairs[@current] }

// Goes to the next pair for 1, and the one before for -1.
pub fn UndoableSet.turn_page(edit self, direction: Int) {
  @current = (@current + direction).floor_mod(@pairs.size)
}

pub fn UndoableSet.replace_pair(edit self, take pair: Pair) {
  if pair == @pair() { return }
  @record(:restore(@current, @pair()))
  @pairs[@current] = pair
}

// Replaces the pair with one in which a carried dot has moved. Its whole journey is one step of
// undo, unless another edit comes in between.
pub fn UndoableSet.carry_dot(edit self, take pair: Pair, is_first_move: Bool) {
  follows_a_move = @history.last()?.value is some(:carry_back(_, _))
  if is_first_move or not follows_a_move { @record(:carry_back(@current, @pair())) }
  @pairs[@current] = pair
}

// Adds a pair after the last, and goes to it.
pub fn UndoableSet.add_pair(edit self, take pair: Pair) {
  @record(:remove(@pairs.size))
  @pairs.push(pair)
  @current = @pairs.size - 1
}

// A set always has a pair, so the only one is emptied instead.
pub fn UndoableSet.delete_pair(edit self) {
  if @pairs.size == 1 { return @replace_pair(Pair.empty()) }
  index = @current
  @record(:insert(index, @pair()))
  @remove_pair(index)
}

pub fn UndoableSet.replace_all(edit self, take pairs: List<Pair>) {
  before = replace(edit @pairs, pairs)
  @record(:restore_all(before))
}

// Undoes the last edit, and goes to the pair that it was made in, unless it was made in them all.
// Returns false if there's none.
pub fn UndoableSet.undo(edit self) -> Bool {
  last = @history.pop() else return false
  match last.value {
    :restore(index, pair) | :carry_back(index, pair) => (@pairs[index], @current) = (pair, index)
    :remove(index) => @remove_pair(index)
    :insert(index, pair) => {
      @pairs.insert(index, pair)
      @current = index
    }
    :restore_all(pairs) => @pairs = pairs
  }

  true
}

fn UndoableSet.record(edit self, take undo: Undo) { @history.push(Frozen.of(undo)) }

fn UndoableSet.remove_pair(edit self, index: Size) {
  @current = min(index, @pairs.size - 2)
  _ = @pairs.remove(index)
}

pub spec fn adds_no_step(before: UndoableSet, after: UndoableSet) -> Bool {
  after.history.size == before.history.size
}

// There's one more step of undo, and it holds all of the old pairs.
pub spec fn adds_step_for_all(before: UndoableSet, after: UndoableSet) -> Bool {
  after.history.size == before.history.size + 1
    and after.history[before.history.size].value is :restore_all(pairs)
    and pairs == before.pairs
}
