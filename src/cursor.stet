// Where the cursor is, whether it's carrying a dot, and how large its steps are. It changes no dot.
import ./dot { Coordinate, Dot, panel_size }
import ./pair { Side }

pub table Steps | move: Int | resize: Int {
  coarse        | 250       | 25
  fine          | 10        | 1
}

// A dot that's being carried is `lifted` until its first move.
type Hand = empty | lifted | moving

pub type Cursor {
  pub readonly side: Side = :left,
  pub readonly x: Coordinate = 5000,
  pub readonly y: Coordinate = 5000,
  pub readonly steps: Steps = :coarse,
  hand: Hand = :empty,
}

pub fn Cursor.new() -> Cursor { Cursor {} }

pub fn Cursor.switch_side(edit self) { (@side, @hand) = (@side.other(), :empty) }

pub fn Cursor.toggle_steps(edit self) {
  @steps = if @steps is :coarse { :fine } else { :coarse }
}

// It stops at the panel's edges.
pub fn Cursor.move_by(edit self, dx: Int, dy: Int) {
  (@x, @y) = ((@x + dx).clamp(0, panel_size), (@y + dy).clamp(0, panel_size))
}

pub fn Cursor.go_to(edit self, dot: Dot) { (@x, @y) = (dot.x, dot.y) }

// Keeps its place on a dot that has slid.
pub fn Cursor.slide_with(edit self, from: Dot, to: Dot) {
  (@x, @y) = (@x + to.x - from.x, @y + to.y - from.y)
}

pub fn Cursor.is_carrying(self) -> Bool { @hand is not :empty }

pub fn Cursor.has_moved_its_dot(self) -> Bool { @hand is :moving }

pub fn Cursor.pick_up(edit self) { @hand = :lifted }

// Follows the dot that it's carrying to its new place.
pub fn Cursor.carry_to(edit self, moved: Dot) { (@x, @y, @hand) = (moved.x, moved.y, :moving) }

pub fn Cursor.put_down(edit self) { @hand = :empty }
