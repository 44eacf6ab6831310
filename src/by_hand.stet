// Editing by hand: moving the cursor, and placing, carrying, resizing and removing dots.
part of app

// The radius of the first dot that's placed on a panel.
const first_radius = 300

pub fn App.toggle_steps(edit self) {
  @cursor.toggle_steps()
  (move, resize) = (hundredths(@cursor.steps.move), hundredths(@cursor.steps.resize))
  @say("Now in {@cursor.steps.name} steps: {move} to move, {resize} to resize.")
}

// Moves the cursor by so many steps, with the dot that it's carrying.
pub fn App.move(edit self, across: Int, down: Int) {
  (dx, dy) = (across * @cursor.steps.move, down * @cursor.steps.move)
  if @cursor.is_carrying() and @chosen() is some((index, dot)) {
    moved = dot_at(dot.x + dx, dot.y + dy, dot.radius) else return @refuse(:off_panel)
    panel = @panel().replacing(index, moved) catch misfit { return @refuse(misfit) }
    @set.carry_dot(
      @pair().with_panel(@cursor.side, panel),
      is_first_move: not @cursor.has_moved_its_dot(),
    )
    @cursor.carry_to(moved)
  } else {
    @cursor.move_by(dx, dy)
  }
}

// Goes to the next dot for 1, and the one before for -1.
pub fn App.jump(edit self, direction: Int) {
  count = @panel().count()
  if count == 0 {
    return @warn("This panel has no dots. Press Space to place one.")
  }

  index = if @chosen() is some((from, _)) { (from + direction).floor_mod(count) } else { 0 }
  @cursor.put_down()
  @cursor.go_to(@panel().dots[index])
}

pub fn App.toggle_carrying(edit self) {
  (_, dot) = @chosen() else return @ask_for_dot()
  @cursor.go_to(dot)
  if @cursor.is_carrying() { @cursor.put_down() } else { @cursor.pick_up() }
}

// The new dot is as large as the last one on the panel.
pub fn App.place_dot(edit self) {
  dot = Dot { x: @cursor.x, y: @cursor.y, radius: @panel().dots.last()?.radius else first_radius }
  @set_panel(@panel().adding(dot) catch misfit { return @refuse(misfit) })
}

pub fn App.remove_dot(edit self) {
  (index, _) = @chosen() else return @ask_for_dot()
  @set_panel(@panel().removing(index))
  @cursor.put_down()
}

pub fn App.resize_dot(edit self, direction: Int) {
  (index, dot) = @chosen() else return @ask_for_dot()
  resized = @resized(dot, direction) else return @refuse_shrinking()
  @set_panel(@panel().replacing(index, resized) catch misfit { return @refuse(misfit) })

  // The cursor would fall off the edge of a dot that shrinks.
  @cursor.go_to(dot)
}

pub fn App.resize_all(edit self, direction: Int) {
  dots = @panel().dots.filter_map(dot => @resized(dot, direction))
  if dots.size < @panel().count() { return @refuse_shrinking() }
  @set_panel(Panel.of(dots) catch misfit { return @refuse(misfit) })
}

// Returns none if the dot would be too small.
fn App.resized(self, dot: Dot, direction: Int) -> Dot? {
  dot_at(dot.x, dot.y, dot.radius + direction * @cursor.steps.resize)
}

fn App.refuse_shrinking(edit self) { @warn("A radius can't be under {hundredths(min_radius)}.") }

fn App.ask_for_dot(edit self) {
  @warn("There's no dot under the cursor. Press . to go to one.")
}
