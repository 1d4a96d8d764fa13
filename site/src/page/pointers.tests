import test_tabs { BrowserTab, wait }
import ../plane/point { Point }
import ./album_helpers { photograph }
import ./canvas_helpers { canvas, is_dark, is_vivid, scan }
import ./gesture_helpers { point_at, point_at_pixel }
import ./image_helpers { colored_pixels, pixels_apart }
import ./setup_helpers { open_unloaded }

with test_tabs

// A lone I stands in the middle of the canvas.
fn is_middle_lit(tab: BrowserTab) -> Bool { scan(tab, from: 0.47, to: 0.53).count(is_vivid) > 10 }

fn hold_middle(tab: BrowserTab) {
  point_at(tab, 0.5, 0.5)
  tab.pointer_down()
  wait(500ms)
}

test "a letter lights up while it's pinched" {
  tab = open_unloaded("I")
  hold_middle(tab)
  expect is_middle_lit(tab)
  tab.pointer_up()
  wait(4s)
  expect scan(tab, from: 0.4, to: 0.6).all(is_dark)
}

test "a pinch lights one letter of an unloaded word, which goes dark when it's let go" {
  tab = open_unloaded("Lily")
  tab.resize(1280, 800)
  wait(500ms)
  expect scan(tab).all(is_dark)
  point_at(tab, 0.33, 0.45)
  tab.pointer_down()
  wait(500ms)
  expect scan(tab, 0.45, 0.3, 0.36).count(is_vivid) > 10
  tab.pointer_up()
  wait(4s)
  expect scan(tab, 0.45).all(is_dark)
}

test "a pinched letter follows the pointer" {
  tab = open_unloaded("I")
  hold_middle(tab)
  point_at(tab, 0.52, 0.5)
  wait(1s)
  expect scan(tab, from: 0.53, to: 0.54).any(is_vivid)
  expect not scan(tab, from: 0.47, to: 0.49).any(is_vivid)
}

test "a clamp stays on until it's pressed again" {
  tab = open_unloaded("I")
  tab.click("Clamp")
  for is_clamped in [true, false] {
    hold_middle(tab)
    tab.pointer_up()
    wait(2s)
    expect is_middle_lit(tab) == is_clamped
  }
}

test "two fingers pinch at once, and an interruption leaves no clamp behind" {
  tab = open_unloaded("I")
  tab.click("Clamp")
  box = tab.bounding_box(canvas())
  for finger, down in [0.35, 0.65] {
    tab.finger_down(canvas(), box.width / 2.0, box.height * down, finger: finger + 1)
  }

  wait(500ms)
  expect [0.35, 0.65].all(down => scan(tab, down, 0.47, 0.53).count(is_vivid) > 10)
  tab.cancel_touch()
  wait(4s)
  expect [0.35, 0.65].all(down => scan(tab, down, 0.47, 0.53).all(is_dark))
}

test "a press that's under way when the window loses the focus leaves no cut and no clamp" {
  set_time_limit(120s)
  tab = open_unloaded("HI")
  untouched = photograph(tab)
  tab.click(each("Snip", "Clamp"))
  point_at_pixel(tab, Point(775.0, 340.0))
  tab.pointer_down()
  wait(500ms)

  // Hiding a tab takes the focus from its window.
  tab.hide()
  tab.show()
  tab.pointer_up()
  wait(10s)
  after = photograph(tab)
  expect pixels_apart(after, untouched) == 0 and colored_pixels(after) == 0
}

test "a word that's typed in the middle of a pinch isn't held" {
  tab = open_unloaded("H")
  hold_middle(tab)
  tab.type("Your word", "I")
  point_at(tab, 0.51, 0.5)
  wait(500ms)
  expect scan(tab, from: 0.4, to: 0.6).all(is_dark)
}

// An unloaded letter is black inside, so any light there is the edge of a cut.
fn has_notch(tab: BrowserTab) -> Bool { scan(tab, from: 0.48, to: 0.52).any(color => color.g > 0) }

test "a tap of the scissors cuts a notch, which lasts until the word is recast" {
  tab = open_unloaded("I")
  tab.click("Snip")
  hold_middle(tab)
  expect not has_notch(tab)
  tab.pointer_up()
  tab.click("Pinned")
  wait(100ms)
  expect has_notch(tab)
  tab.click("Recast")
  wait(100ms)
  expect not has_notch(tab)
}
