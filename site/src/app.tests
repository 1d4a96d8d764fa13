import test_tabs { css, open_tab, wait }
import ./light/polariscope { black }
import ./page/album_helpers { freeze, saved_print }
import ./page/canvas_helpers { canvas, is_dark, is_vivid, scan }
import ./page/gesture_helpers { drag_pixels }
import ./page/image_helpers { colored_pixels, inked_bounds }
import ./page/png_helpers { read_png }
import ./page/setup_helpers { open_unloaded }
import ./plane/point { Point }

with test_tabs

test "the page opens on a word that's full of color" {
  tab = open_tab("/")
  wait(1s)
  expect scan(tab).count(is_vivid) > 10
}

test "README.md's example, from typing a word to saving its print" {
  set_time_limit(120s)
  tab = open_tab("/")
  tab.type("Your word", "HELLO")
  wait(3s)
  expect scan(tab).count(is_vivid) > 10
  drag_pixels(tab, "Snip", Point(267.0, 334.0), Point(267.0, 334.0))
  wait(1s)
  freeze(tab, by_button: true)
  file = saved_print(tab, "Picture 1: HELLO")
  print = read_png(file.body)
  expect file.name == "rainbow-letters-1-print.png" and print.width == 3000
  expect inked_bounds(print, black).left == 150.0 and colored_pixels(print) > 100_000

  // The click was a snip, since Undo takes that back and leaves the word.
  tab.click("Undo")
  expect tab.value("Your word") == "HELLO"
}

test "a word is dark until it's squeezed, and dark again when it's let go" {
  set_time_limit(120s)
  tab = open_unloaded("OK")
  expect tab.name_of(canvas()) == "“OK” in clear rubber"
  expect scan(tab).all(is_dark)
  tab.type("Squeeze", "60")
  wait(1s)

  // So short a word takes up only the middle of the canvas.
  expect tab.is_visible("60%") and scan(tab, from: 0.3, to: 0.7).count(is_vivid) > 5
  tab.type("Squeeze", "0")
  wait(6s)
  expect scan(tab).all(is_dark)
}

test "each letter of a typed name shows color" {
  tab = open_tab("/")
  tab.resize(1280, 800)
  tab.type("Your word", "Happy")
  wait(3s)
  for (from, to) in [(0.16, 0.29), (0.33, 0.43), (0.45, 0.57), (0.6, 0.71), (0.75, 0.84)] {
    expect scan(tab, from: from, to: to).count(is_vivid) > 10
  }
}

test "text that can't be cast clears the table, and says why" {
  tab = open_tab("/")
  for (text, notice) in [
    ("a虹", "There’s no mold for “虹”. Try Latin, Greek or Cyrillic letters."),
    ("abcdefghijklm", "The table has room for 12 characters. Try a shorter word."),
    ("abcdefghijklm♥", "There’s no mold for “♥”. Try Latin, Greek or Cyrillic letters."),
    ("abcdefghijkl ", "The table has room for 12 characters. Try a shorter word."),
    (" ", "Type a word, and it will be cast in rubber."),
    ("", "Type a word, and it will be cast in rubber."),
  ] {
    tab.type("Your word", text)
    wait(100ms)
    expect tab.texts(css(".notice")) == [notice] and tab.value("Your word") == text
    expect scan(tab).all(color => color.r + color.g + color.b == 0)
  }
}

test "a letter and its accent are cast together, even if they're typed apart" {
  tab = open_unloaded("e\u{301}")
  expect tab.name_of(canvas()) == "“e\u{301}” in clear rubber"
}

test "each rig has its own load, which lights the word" {
  (rig, load) = each(("Pinned", "Lean"), ("Hanging", "Weight"))
  tab = open_unloaded("HEM")
  tab.click(rig)
  wait(200ms)
  expect scan(tab).all(is_dark)
  tab.type(load, "100")
  wait(1s)
  expect scan(tab, from: 0.15, to: 0.85).count(is_vivid) > 5
}

test "a hanging word goes dark below its rail when the weight comes off" {
  set_time_limit(120s)
  tab = open_tab("/")
  tab.resize(1280, 800)
  tab.click("Hanging")
  tab.click("Italic")
  tab.type("Your word", "Lettering")
  tab.type("Weight", "100")
  wait(4s)
  expect scan(tab).count(is_vivid) > 5
  tab.type("Weight", "0")
  wait(10s)
  expect scan(tab).all(is_dark)

  // The letters' edges cross the middle of the canvas, and nothing is above the rail.
  expect scan(tab, from: 0.05, to: 0.2).any(color => color.g > 0)
  expect [0.04, 0.08, 0.12].all(down => scan(tab, down).all(color => color.g == 0))
}

test "the hint says that hooked letters may stay colored, and how to free them" {
  tab = open_tab("/")
  expect tab.has_text(
    css(".hint.wide-only"),
    "stay colored until you pull them apart or press Recast",
  )
}

test "a flick lights an unloaded word" {
  tab = open_unloaded("HEM")
  tab.click("Flick")
  wait(60ms)
  expect scan(tab).any(is_vivid)
}

test "the page fits a phone" {
  tab = open_tab("/")
  tab.resize(390, 800)
  expect not tab.overflows_horizontally(css("html"))
}

test "Undo, Redo and an opened picture's buttons all fit a phone" {
  tab = open_unloaded("I")
  tab.resize(each(320, 390), 800)
  width = tab.bounding_box(css("html")).width
  freeze(tab)
  tab.click("Picture 1: I")
  wait(500ms)
  for box in tab.bounding_boxes(css(".controls button, dialog button, dialog label")) {
    expect box.x >= 0.0 and box.x + box.width <= width
  }

  expect not tab.overflows_horizontally(css("html, dialog"))
}
