// Cuts and clamps are the player's work, so only a real change should take them away.
import test_tabs { BrowserTab, css, wait }
import ../plane/point { Point }
import ../plane/rect { Rect }
import ./album_helpers { photograph }
import ./gesture_helpers { drag, drag_pixels }
import ./image_helpers { colored_pixels, pixels_apart }
import ./setup_helpers { controls, open_unloaded }

with test_tabs

// An I with a notch and a clamp, once it has come to rest.
fn open_worked() -> BrowserTab {
  tab = open_unloaded("I")
  tab.resize(600, 800)
  wait(100ms)
  drag(tab, "Snip", Point(0.5, 0.6), Point(0.5, 0.6))
  drag(tab, "Clamp", Point(0.5, 0.4), Point(0.5, 0.4))
  wait(6s)
  tab
}

// How many pixels change when a button is pressed.
fn pixels_changed(tab: BrowserTab, button: Str) -> Int {
  before = photograph(tab).colors
  tab.click(button)
  wait(100ms)
  after = photograph(tab).colors
  List.filled_by(before.size, pixel => pixel).count(pixel => before[pixel] != after[pixel])
}

test "pressing the typeface that's already chosen keeps the cuts" {
  set_time_limit(120s)
  tab = open_worked()
  expect pixels_changed(tab, "Sans") == 0
  expect pixels_changed(tab, "Serif") > 1000
}

test "no button that's already chosen changes what's on the table" {
  set_time_limit(120s)
  tab = open_worked()
  chosen = tab.texts(css(".segmented [aria-pressed=true]"))
  expect chosen.size == tab.count(css(".segmented"))

  // A recast would hide what the buttons after it do, so the typeface's comes last.
  expect chosen.reversed().filter(button => pixels_changed(tab, button) > 0) == []
}

// Places are pixels of a 1280 by 800 window.
test "a change of rig keeps a notch and takes off a clamp, and Undo brings back both" {
  set_time_limit(120s)
  notch = Rect { left: 765.0, top: 410.0, right: 790.0, bottom: 430.0 }
  letter_h = Rect { left: 450.0, top: 200.0, right: 730.0, bottom: 490.0 }
  tab = open_unloaded("HI")
  drag_pixels(tab, "Snip", Point(775.0, 420.0), Point(775.0, 420.0))
  drag_pixels(tab, "Clamp", Point(685.0, 420.0), Point(685.0, 420.0))
  wait(6s)
  worked = photograph(tab)
  tab.click("Pinned")
  wait(1s)
  pinned = photograph(tab)
  expect colored_pixels(worked) > 1000 and colored_pixels(pinned) == 0

  tab.click("Undo")
  expect controls(tab)[2] == "In a vise" and pixels_apart(photograph(tab), worked) == 0

  // Beside a fresh word on pins, the I has its notch, and the H has nothing extra.
  tab.click("Pinned")
  tab.click("Recast")
  wait(1s)
  fresh = photograph(tab)
  expect pixels_apart(pinned, fresh, part: notch) > 20
  expect pixels_apart(pinned, fresh, part: letter_h) == 0
}
