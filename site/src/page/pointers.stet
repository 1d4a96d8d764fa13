// Turns what a mouse or fingers do on the canvas into commands.
import ../plane/point { Point }
import ./studio

// The ids of the pointers that are down.
pub var pressed: List<Int> = []

fn place_of(event: PointerEvent) -> Point { Point(event.x / event.width, event.y / event.height) }

pub fn press(event: PointerEvent) {
  if event.button != 0 { return }
  @pressed.push(event.id)
  studio.send(:press(event.id, studio.tool, place_of(event)))
}

pub fn move(event: PointerEvent) {
  if @pressed.has(event.id) { studio.send(:move(event.id, place_of(event))) }
}

pub fn lift(pointer: Int) {
  @pressed.retain(other => other != pointer)
  studio.send(:lift(pointer))
}

pub fn cancel(pointer: Int) {
  @pressed.retain(other => other != pointer)
  studio.send(:cancel(pointer))
}

pub fn cancel_all() {
  for pointer in copy @pressed { cancel(pointer) }
}

// A button that's let go in another window may never be reported.
task let_go_on_leaving {
  loop {
    await Window.wait_for(["blur"])
    cancel_all()
  }
}
