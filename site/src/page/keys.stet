// The keyboard's own pointer, which the arrows move and Space presses and lifts.
import browser
import ../plane/point { Point }
import ../plane/rect { Rect }
import ./pointers
import ./studio

// No browser gives a pointer this id.
const pointer = -2

// In pixels.
const step = 8.0

// As shares of the way across and down the canvas.
var place = Point(0.5, 0.5)

live is_down = pointers.pressed.has(pointer)

pub fn obey(event: KeyEvent) {
  if event.ctrl or event.meta or event.alt { return }
  match event.key {
    "ArrowLeft" => move(-step, 0.0)
    "ArrowRight" => move(step, 0.0)
    "ArrowUp" => move(0.0, -step)
    "ArrowDown" => move(0.0, step)
    " " | "Enter" => if not event.repeat { press_or_lift() }
    "Escape" => cancel()
    else => return
  }

  event.prevent_default()
  studio.end_typing()
}

fn move(right: F64, down: F64) {
  canvas = document.element("canvas#table")
  shift = Point(right / F64(canvas.client_width), down / F64(canvas.client_height))
  @place = Rect { right: 1.0, bottom: 1.0 }.nearest_to(@place + shift)
  pointers.move(pointer, @place)
}

fn press_or_lift() {
  if @is_down { pointers.lift(pointer) } else { pointers.press(pointer, @place) }
}

// Any command wakes the simulation, so none is sent when there's nothing to give up.
pub fn cancel() {
  if @is_down { pointers.cancel(pointer) }
}

// This lies over the canvas, so it's never in a frozen picture.
pub view Aim() {
  <div
    class="aim"
    class.pressed={@is_down}
    style.left="{100.0 * @place.x}%"
    style.top="{100.0 * @place.y}%"
  ></div>
  <p id="keys" class="keys">"Arrows move the ring. Space presses, and lets go. Escape gives up."</p>
}
