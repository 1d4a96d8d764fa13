// Runs a bench's clock.
import ./bench { Bench, ticks_per_second }
import ./rig { Percent }
import ./window_helpers { canvas_size }

// Holds a load for a while. As on the page, the clock stops once the bench has settled, and only
// starts again for a new load or a `wake`. `aspect` is the canvas's width over its height, which
// says where a loose piece meets the edge.
pub fn hold(
  edit bench: Bench,
  load: Percent,
  time: Duration,
  aspect: F64 = canvas_size.x / canvas_size.y,
  stops_once_settled: Bool = true,
) {
  bench.adjust(load, aspect)
  for _ in 0..time.ms() * ticks_per_second / 1000 {
    if stops_once_settled and bench.is_settled() { return }
    bench.tick()
  }
}
