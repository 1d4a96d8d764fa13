// Snips a bench, as a player would.
import math { tau }
import random { Rng }
import ../plane/point { Point }
import ../plane/rect { Rect }
import ./bench { Bench }
import ./window_helpers { canvas_size, on_canvas }

// Draws a line between two spots on the table, or taps if they're the same.
pub fn snip(edit bench: Bench, from: Point, to: Point) {
  bench.press(9, :snip, from)
  bench.move(9, to)
  bench.lift(9)
  bench.wake()
}

// The same, between two pixels of the window.
pub fn snip_pixels(edit bench: Bench, from: Point, to: Point) {
  sight = bench.in_sight()
  snip(edit bench, spot_under(from, sight), spot_under(to, sight))
}

fn spot_under(pixel: Point, sight: Rect) -> Point {
  place = on_canvas(pixel)
  sight.at(Point(place.x / canvas_size.x, place.y / canvas_size.y))
}

// Cuts level through a box, at this share of the way down it.
pub fn snip_across(edit bench: Bench, box: Rect, down: F64) {
  snip(edit bench, box.at(Point(-0.05, down)), box.at(Point(1.05, down)))
}

// A tap, a line that stops in the rubber, or one that goes right across.
pub fn snip_anywhere(edit bench: Bench, edit rng: Rng) {
  points = bench.body.positions
  spot = points[rng.below(points.size)] + (Point(rng.float(), rng.float()) - 0.5) * 0.03
  angle = tau * rng.float()
  way = Point(angle.cos(), angle.sin())
  match rng.below(6) {
    0 => snip(edit bench, spot, spot)
    1 | 2 => snip(edit bench, spot + way * (0.6 * rng.float()), spot)
    else => snip(edit bench, spot - way * (1.5 * rng.float()), spot + way * (1.5 * rng.float()))
  }
}
