import test_tabs { BrowserTab, css, open_tab, wait }
import ../plane/point { Point }
import ./album_helpers { freeze, photograph, thaw }
import ./canvas_helpers { canvas, is_dark, scan }
import ./gesture_helpers { drag, point_at, start_drag }
import ./image_helpers { pixels_apart }
import ./png_helpers { Image }
import ./setup_helpers { controls, layout_of, open_unloaded, set_up }

with test_tabs

fn at_rest(tab: BrowserTab) -> Image {
  wait(8s)
  photograph(tab)
}

fn shows(tab: BrowserTab, image: Image) -> Bool { pixels_apart(photograph(tab), image) == 0 }

test "Undo takes back the typing and then each cut, and a new step clears Redo" {
  set_time_limit(240s)
  tab = open_tab("/")
  bob = set_up(tab, "BOB", :sans, :vise, 0)
  drag(tab, "Snip", bob.on(0, 0.45, -0.05), bob.on(0, 0.45, 0.28))
  one_cut = at_rest(tab)
  drag(tab, "Snip", bob.on(1, 0.5, -0.05), bob.on(1, 0.5, 0.4))
  two_cuts = at_rest(tab)
  drag(tab, "Snip", Point(0.03, 0.1), Point(0.05, 0.9))
  tab.press_in("Your word", "end")
  tab.press("shift+y")
  expect tab.value("Your word") == "BOBY" and pixels_apart(one_cut, two_cuts) > 50

  tab.click("Undo")
  expect tab.value("Your word") == "BOB" and shows(tab, two_cuts)
  tab.click("Undo")
  expect shows(tab, one_cut)
  tab.click("Redo")
  expect shows(tab, two_cuts) and tab.is_enabled("Redo")
  drag(tab, "Clamp", bob.on(2, 0.15, 0.5), bob.on(2, 0.15, 0.5))
  expect tab.is_disabled("Redo")
}

test "Ctrl+Z in the word box takes back refused text, and Ctrl+Shift+Z brings back its notice" {
  set_time_limit(240s)
  modifier = each("ctrl", "meta")
  tab = open_tab("/")
  wait(2s)
  expect tab.is_disabled("Undo") and tab.is_disabled("Redo")
  stem = layout_of(tab, "PRISM", :sans, :vise, 55).on(0, 0.15, 0.8)
  drag(tab, "Snip", stem, stem)
  expect tab.is_enabled("Undo")
  notched = at_rest(tab)
  tab.type("Your word", "I ♥ you")
  tab.press("{modifier}+z")
  expect tab.value("Your word") == "PRISM" and tab.name_of(canvas()) == "“PRISM” in clear rubber"
  expect tab.is_focused("Your word") and shows(tab, notched)

  tab.press_in("Your word", "{modifier}+shift+z")
  wait(100ms)
  expect tab.value("Your word") == "I ♥ you" and tab.has_text(css(".notice"), "no mold for “♥”")
  expect scan(tab).all(color => color.g == 0)
}

test "undoing a thaw brings back the filters too, and the next thaw is as good as the first" {
  set_time_limit(240s)
  tab = open_tab("/")
  jelly = set_up(tab, "jelly", :sans, :threads, 55)

  // The j has two pieces.
  drag(tab, "Snip", jelly.on(2, 0.0, -0.3), jelly.on(2, 1.0, -0.3))
  fallen = at_rest(tab)
  expect scan(tab, 0.95).any(color => color.g > 0)
  tab.type("Your word", "WAVY")
  tab.click("In a vise")
  tab.click("Parallel")
  thaw(tab, "Picture 1: jelly")
  hanging: List<Text> = ["jelly", "Sans", "Hanging", "55%", "45°", "90°"]
  expect controls(tab) == hanging and shows(tab, fallen)
  tab.click("Undo")
  expect controls(tab) == ["WAVY", "Sans", "In a vise", "55%", "45°", "0°"]
  tab.click("Redo")
  expect controls(tab) == hanging and shows(tab, fallen)

  drag(tab, "Snip", jelly.on(5, 0.05, 0.6), jelly.on(5, 1.0, 0.6))
  wait(1s)
  expect not shows(tab, fallen)
  thaw(tab, "Picture 1: jelly")
  expect shows(tab, fallen)
}

test "Undo brings back the typeface, the rig and the load, but leaves the filters and Spin" {
  tab = open_unloaded("I")
  tab.type("Squeeze", "30")
  tab.click("Italic")
  tab.type("Squeeze", "40")
  tab.click("Pinned")
  tab.type("Lean", "70")
  tab.click("Recast")
  tab.type("Lean", "90")
  tab.type("Turn front", "10")
  tab.click("Spin")
  for expected in [
    ["I", "Italic", "Pinned", "70%"],
    ["I", "Italic", "In a vise", "40%"],
    ["I", "Sans", "In a vise", "30%"],
    ["PRISM", "Sans", "In a vise", "0%"],
  ] {
    tab.click("Undo")
    expect controls(tab)[..4].join(" ") == expected.join(" ") and controls(tab)[5] == "10°"
  }

  expect tab.is_disabled("Undo") and tab.attribute("Spin", "aria-pressed") == "true"

  // The button that had the focus is disabled now, and the keys still work.
  tab.press("ctrl+shift+z")
  expect tab.value("Your word") == "I"
  tab.reload()
  expect tab.is_disabled("Undo") and tab.is_disabled("Redo")
}

test "using anything else ends a run of typing, though it isn't a step itself" {
  set_time_limit(120s)
  tab = open_unloaded("I")
  freeze(tab)
  for control in [
    "Sans", "In a vise", "Pinch", "Flick", "Freeze", "Parallel", "Spin", "Squeeze", "Turn both",
    "Turn front", "the table", "the ring", "a picture", "nothing",
  ] {
    tab.type("Your word", "a")
    match control {
      "Squeeze" | "Turn both" | "Turn front" => tab.type(control, "7")
      "the table" => tab.click(canvas())
      "the ring" => tab.press_in(canvas(), "left")
      "a picture" => {
        tab.click("Picture 1: I")
        tab.click("Close")
      }
      "nothing" => {
        wait(1s)
        tab.click("Your word")
      }
      else => tab.click(control)
    }

    tab.type("Your word", "b")
    tab.click("Undo")
    if control != "nothing" {
      expect (control, tab.value("Your word")) == (control, "a")
      tab.click("Undo")
    }

    expect (control, tab.value("Your word")) == (control, "I")
  }
}

test "the keys do nothing while a picture is open" {
  tab = open_unloaded("I")
  freeze(tab)
  tab.type("Your word", "IO")
  tab.click("Picture 1: I")
  for keys in ["ctrl+z", "ctrl+shift+z", "ctrl+z"] {
    tab.press(keys)
    expect tab.value("Your word") == "IO"
  }

  tab.click("Close")
  tab.press("ctrl+z")
  expect tab.value("Your word") == "I"
}

test "Undo ends a drag by the mouse or the keys, without a cut or a clamp" {
  set_time_limit(120s)
  tab = open_unloaded("I")
  whole = photograph(tab)
  tab.click("Recast")
  start_drag(tab, each("Snip", "Clamp"), Point(0.5, 0.4), Point(0.55, 0.4))
  tab.press_in(canvas(), "space")
  wait(300ms)
  tab.press("ctrl+z")
  expect tab.count(css(".pressed")) == 0
  point_at(tab, 0.6, 0.4)
  tab.pointer_up()
  wait(300ms)
  expect shows(tab, whole) and scan(tab, from: 0.4, to: 0.6).all(is_dark) and tab.is_enabled("Redo")
}
