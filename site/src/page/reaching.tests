// The scissors leave alone what they don't reach. Places are pixels of a 1280 by 800 window.
import test_tabs { BrowserTab, open_tab, wait }
import ../plane/point { Point }
import ../plane/rect { Rect }
import ./album_helpers { photograph }
import ./gesture_helpers { drag_pixels }
import ./image_helpers { pixels_apart }
import ./setup_helpers { set_up }

with test_tabs

// Snips a word that's at rest, and returns how many pixels that changes in each part of the window.
fn changes(tab: BrowserTab, from: Point, to: Point, parts: [Rect]) -> List<Int> {
  wait(3s)
  before = photograph(tab)
  drag_pixels(tab, "Snip", from, to)
  wait(4s)
  after = photograph(tab)
  parts.map(part => pixels_apart(before, after, part: part))
}

// The a's thread runs down the rest of the left dot.
const left_dot = Rect { left: 510.0, top: 205.0, right: 545.0, bottom: 250.0 }
const right_dot = Rect { left: 575.0, top: 205.0, right: 625.0, bottom: 250.0 }
const letter_a = Rect { left: 480.0, top: 275.0, right: 660.0, bottom: 470.0 }

test "a tap on the dot of an ä leaves the a hanging, and a line across its thread drops it" {
  set_time_limit(240s)
  tab = open_tab("/")
  _ = set_up(tab, "Käse", :sans, :threads, 55)
  tapped = changes(tab, Point(538.0, 227.0), Point(538.0, 227.0), [left_dot, right_dot, letter_a])
  expect tapped[0] > 20 and tapped[1] == 0 and tapped[2] == 0

  tab.click("Recast")
  drawn = changes(tab, Point(535.0, 266.0), Point(565.0, 266.0), [left_dot, right_dot, letter_a])
  expect drawn[0] == 0 and drawn[1] == 0 and drawn[2] > 5000
}

test "a tap on the stem of a ! leaves its dot hanging" {
  set_time_limit(240s)
  tab = open_tab("/")
  _ = set_up(tab, "Hi!", :sans, :threads, 55)
  stem = Rect { left: 765.0, top: 345.0, right: 850.0, bottom: 370.0 }
  dot = Rect { left: 765.0, top: 410.0, right: 850.0, bottom: 490.0 }
  tapped = changes(tab, Point(797.0, 358.0), Point(797.0, 358.0), [stem, dot])
  expect tapped[0] > 20 and tapped[1] == 0
}

test "a snip in the last letter leaves a pinned Į leaning as it was" {
  set_time_limit(240s)
  tab = open_tab("/")
  _ = set_up(tab, "Į mokyklą", :sans, :pins, each(55, 100))
  first = Rect { left: 0.0, top: 200.0, right: 150.0, bottom: 500.0 }
  last = Rect { left: 1190.0, top: 340.0, right: 1267.0, bottom: 366.0 }
  snipped = changes(tab, Point(1267.0, 353.0), Point(1190.0, 353.0), [first, last])
  expect snipped[0] == 0 and snipped[1] > 100
}
