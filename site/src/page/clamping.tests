// Taking clamps off. Places are pixels of a 1280 by 800 window.
import test_tabs { BrowserTab, wait }
import ../plane/point { Point }
import ./looking { is_vivid, open_unloaded, scan }
import ./working { drag_pixels }

with test_tabs

fn press(tab: BrowserTab, x: F64, y: F64) {
  drag_pixels(tab, "Clamp", Point(x, y), Point(x, y))
  wait(4s)
}

// Whether the H's right stem and the I are lit, on the line where they're clamped.
fn lit_stems(tab: BrowserTab) -> List<Bool> {
  [(0.515, 0.55), (0.58, 0.615)].map(((from, to)) => scan(tab, 0.646, from, to).any(is_vivid))
}

test "of two clamps side by side, the one that's pressed comes off" {
  set_time_limit(240s)
  tab = open_unloaded("HI")
  press(tab, 685.0, 420.0)
  press(tab, 775.0, 420.0)
  expect lit_stems(tab) == [true, true]
  press(tab, 742.0, 420.0)
  expect lit_stems(tab) == [true, false]
  tab.click("Undo")
  press(tab, 700.0, 420.0)
  expect lit_stems(tab) == [false, true]
}
