// Turns what a mouse, fingers or keys do on the canvas into commands.
import ../plane/point { Point }
import ./studio

// The ids of the pointers that are down.
pub var pressed: List<Int> = []

pub fn place_of(event: PointerEvent) -> Point {
  Point(event.x / event.width, event.y / event.height)
}

pub fn press(pointer: Int, place: Point) {
  @pressed.push(pointer)
  studio.send(:press(pointer, studio.tool, place))
}

pub fn move(pointer: Int, place: Point) {
  if @pressed.has(pointer) { studio.send(:move(pointer, place)) }
}

pub fn lift(pointer: Int) {
  @pressed.retain(other => other != pointer)
  studio.send(:lift(pointer))
}

pub fn cancel(pointer: Int) {
  @pressed.retain(other => other != pointer)
  studio.send(:cancel(pointer))
}

pub fn cancel_all() {
  for pointer in copy @pressed { cancel(pointer) }
}

// A button that's let go in another window may never be reported.
task let_go_on_leaving {
  loop {
    await Window.wait_for(["blur"])
    cancel_all()
  }
}
