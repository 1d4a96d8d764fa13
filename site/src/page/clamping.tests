// Taking clamps off. Places are pixels of a 1280 by 800 window.
import test_tabs { BrowserTab, wait }
import ../bench/window_helpers { on_canvas }
import ../plane/point { Point }
import ./album_helpers { photograph }
import ./canvas_helpers { is_vivid, scan }
import ./gesture_helpers { drag_pixels }
import ./image_helpers { colored_pixels, pixels_apart }
import ./setup_helpers { open_unloaded }

with test_tabs

fn press(tab: BrowserTab, x: F64, y: F64) {
  drag_pixels(tab, "Clamp", Point(x, y), Point(x, y))
  wait(4s)
}

// Whether the H's right stem and the I are lit, on the line where they're clamped.
fn lit_stems(tab: BrowserTab) -> List<Bool> {
  [(0.515, 0.55), (0.58, 0.615)].map(((from, to)) => scan(tab, 0.646, from, to).any(is_vivid))
}

test "of two clamps side by side, the one that's pressed comes off" {
  set_time_limit(240s)
  tab = open_unloaded("HI")
  press(tab, 685.0, 420.0)
  press(tab, 775.0, 420.0)
  expect lit_stems(tab) == [true, true]
  press(tab, 742.0, 420.0)
  expect lit_stems(tab) == [true, false]
  tab.click("Undo")
  press(tab, 700.0, 420.0)
  expect lit_stems(tab) == [false, true]
}

test "a press on a clamp's wire takes it off, and one that's well clear puts another on" {
  set_time_limit(240s)
  tab = open_unloaded("HI")
  bare = photograph(tab)
  press(tab, 775.0, 340.0)
  clamped = photograph(tab)
  press(tab, 763.0, 298.0)
  freed = photograph(tab)
  expect colored_pixels(clamped) > 1000 and colored_pixels(freed) == 0
  expect pixels_apart(freed, bare) == 0

  tab.click("Undo")
  expect pixels_apart(photograph(tab), clamped) == 0
  press(tab, 775.0, 440.0)

  // A pad is gray, and lies on the bare table to the right of the I.
  image = photograph(tab)
  places = [340.0, 390.0, 440.0].map(y => on_canvas(Point(805.0, y)))
  pads =
    places.map(place => image.at(place.x.to_int_clamped(), place.y.to_int_clamped()).green > 40)
  expect pads == [true, false, true]
}
