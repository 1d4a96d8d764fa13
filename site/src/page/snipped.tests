// Snips that once left color on the canvas with no load. Places are pixels of a 1280 by 800 window.
import test_tabs { BrowserTab, open_tab, wait }
import ../bench/rig { Rig }
import ../lettering/typeface { Typeface }
import ../plane/point { Point }
import ./album_helpers { photograph }
import ./gesture_helpers { drag_pixels }
import ./image_helpers { colored_pixels }
import ./png_helpers { Image }

with test_tabs

fn open_snipped(rig: Rig, face: Typeface, text: Str, from: Point, to: Point) -> BrowserTab {
  tab = open_tab("/")
  tab.resize(1280, 800)
  tab.click(rig.label)
  tab.click(face.label)
  tab.type("Your word", text)
  wait(4s)
  drag_pixels(tab, "Snip", from, to)
  wait(3s)
  tab
}

// How many pixels have any color, ten seconds after the load comes off.
fn color_left(tab: BrowserTab, rig: Rig) -> Int {
  tab.type(rig.load_label, "0")
  wait(10s)
  colored_pixels(photograph(tab))
}

test "a pinned letter that's snipped unfolds, and goes dark" {
  set_time_limit(240s)
  tab = open_snipped(:pins, :italic, "Glass", Point(961.0, 378.0), Point(797.0, 385.0))
  expect color_left(tab, :pins) == 0
}

test "letters that are snipped in the vise come apart, and go dark" {
  set_time_limit(240s)
  tab = open_snipped(:vise, :sans, "Rainbow", Point(437.0, 325.0), Point(934.0, 295.0))
  expect color_left(tab, :vise) == 0
}

test "a foot that's all but cut off goes dark" {
  set_time_limit(240s)
  tab = open_snipped(:vise, :sans, "PRISM", Point(875.0, 271.0), Point(524.0, 438.0))
  expect color_left(tab, :vise) == 0
}

test "a cut that grazes a letter leaves no speck of color" {
  set_time_limit(240s)
  tab = open_snipped(:vise, :sans, "Happy", Point(657.0, 291.0), Point(576.0, 253.0))
  expect color_left(tab, :vise) == 0
}

// How many pixels have color, in the part of the canvas where the y of "Happy" hangs.
fn color_in_y(image: Image) -> Int {
  var count = 0
  for pixel, color in image.colors {
    if pixel % image.width > 950 and not color.is_gray() { count += 1 }
  }

  count
}

test "a slit letter goes dark, colors again under a weight, and goes dark again" {
  set_time_limit(240s)
  tab = open_snipped(:threads, :sans, "Happy", Point(986.0, 301.0), Point(925.0, 302.0))
  expect color_left(tab, :threads) == 0
  tab.type("Weight", "55")
  wait(3s)
  expect color_in_y(photograph(tab)) > 5000
  expect color_left(tab, :threads) == 0
}
