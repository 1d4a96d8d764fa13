// Helps a test to do to a bench what a player would.
import math { tau }
import random { Rng }
import ../plane/point { Point }
import ./bench { Bench, ticks_per_second }
import ./rig { Percent }

// The canvas in a window of 1280 by 800.
const canvas_size = Point(1280.0, 534.0)
const canvas_top = 75.0

// The spot on the table that's under a pixel of that window.
pub fn under(bench: Bench, pixel: Point) -> Point {
  bench.in_sight().at(Point(pixel.x / canvas_size.x, (pixel.y - canvas_top) / canvas_size.y))
}

// Stops the clock when the page would.
pub fn hold(edit bench: Bench, load: Percent, time: Duration) {
  bench.adjust(load, canvas_size.x / canvas_size.y)
  for _ in 0..time.ms() * ticks_per_second / 1000 {
    if not bench.is_settled() { bench.tick() }
  }
}

pub fn snip(edit bench: Bench, from: Point, to: Point) {
  bench.press(9, :snip, from)
  bench.move(9, to)
  bench.lift(9)
  bench.wake()
}

pub fn snip_pixels(edit bench: Bench, from: Point, to: Point) {
  ends = [under(bench, from), under(bench, to)]
  snip(edit bench, ends[0], ends[1])
}

// A tap, a line that stops in the rubber, or one that goes right across.
pub fn snip_anywhere(edit bench: Bench, edit rng: Rng) {
  points = bench.body.positions
  spot = points[rng.below(points.size)] + (Point(rng.float(), rng.float()) - 0.5) * 0.03
  angle = tau * rng.float()
  way = Point(angle.cos(), angle.sin())
  match rng.below(6) {
    0 => snip(edit bench, spot, spot)
    1 | 2 => snip(edit bench, spot + way * (0.6 * rng.float()), spot)
    else => snip(edit bench, spot - way * (1.5 * rng.float()), spot + way * (1.5 * rng.float()))
  }
}
