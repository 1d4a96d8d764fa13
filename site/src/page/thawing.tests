import test_tabs { becomes_true, css, open_tab, wait }
import ../plane/point { Point }
import ./album_helpers { freeze, photograph, saved_picture, thaw }
import ./canvas_helpers { canvas }
import ./gesture_helpers { drag, point_at, start_drag }
import ./image_helpers { colored_pixels, pixels_apart }
import ./setup_helpers { controls, open_unloaded, set_up }

with test_tabs

test "a cut and clamped word comes back after a reload, and can be worked on" {
  set_time_limit(240s)
  tab = open_tab("/")
  tab.type("Turn both", "20")
  love = set_up(tab, "LOVE", :serif, :vise, 80)
  drag(tab, "Snip", love.on(1, 0.5, -0.05), love.on(1, 0.5, 0.3))
  wait(1s)
  drag(tab, "Clamp", love.on(3, 0.55, 0.48), love.on(3, 0.55, 0.4))
  wait(8s)
  picture = photograph(tab)
  wait(100ms)
  tab.reload()
  tab.click("Spin")
  thaw(tab, "Picture 1: LOVE")
  expect controls(tab) == ["LOVE", "Serif", "In a vise", "80%", "20°", "90°"]
  expect tab.attribute("Spin", "aria-pressed") == "false"
  expect pixels_apart(photograph(tab), picture) == 0
  wait(5s)
  expect pixels_apart(photograph(tab), picture) == 0

  drag(tab, "Clamp", love.on(3, 0.55, 0.42), love.on(3, 0.55, 0.42))
  tab.type("Squeeze", "0")
  wait(10s)
  cut = photograph(tab)
  expect colored_pixels(picture) > 10_000 and colored_pixels(cut) == 0
  tab.click("Recast")
  wait(2s)
  expect pixels_apart(photograph(tab), cut) > 50
}

test "a pinch that was being held comes back as a clamp" {
  set_time_limit(120s)
  tab = open_tab("/")
  hi = set_up(tab, "Hi", :sans, :pins, 0)
  (from, to) = (hi.on(0, 0.14, 0.1), hi.on(0, 0.04, 0.1))
  start_drag(tab, "Pinch", from, to)
  wait(4s)
  freeze(tab)
  tab.pointer_up()
  wait(5s)
  expect colored_pixels(photograph(tab)) == 0

  // The clamp's bow is all that's new.
  picture = saved_picture(tab, "Picture 1: Hi")
  thaw(tab, "Picture 1: Hi")
  wait(3s)
  expect colored_pixels(picture) > 10_000 and 200 < pixels_apart(photograph(tab), picture) < 1500
  drag(tab, "Clamp", to, to)
  wait(5s)
  expect colored_pixels(photograph(tab)) == 0
}

test "a poke or an unfinished snip doesn't come back" {
  set_time_limit(120s)
  tab = open_unloaded("I")
  bare = photograph(tab)
  (tool, to) = each(("Pinch", Point(0.2, 0.6)), ("Snip", Point(0.8, 0.5)))
  start_drag(tab, tool, Point(0.2, 0.5), to)
  freeze(tab)
  tab.pointer_up()
  expect pixels_apart(saved_picture(tab, "Picture 2: I"), bare) > 100
  thaw(tab, "Picture 2: I")
  expect pixels_apart(photograph(tab), bare) == 0
}

test "a thaw ends a snip that's under way, without a cut" {
  set_time_limit(120s)
  tab = open_unloaded("I")
  whole = photograph(tab)
  start_drag(tab, "Snip", Point(0.3, 0.5), Point(0.7, 0.5))
  thaw(tab, "Picture 1: I")
  expect tab.count(css("canvas.pressed")) == 0
  point_at(tab, 0.7, 0.55)
  tab.pointer_up()
  wait(100ms)
  expect pixels_apart(photograph(tab), whole) == 0
}

test "a thaw takes away the notice of refused text" {
  tab = open_unloaded("I")
  freeze(tab)
  tab.type("Your word", "♥")
  expect tab.is_disabled("Freeze")
  thaw(tab, "Picture 1: I")
  expect tab.name_of(canvas()) == "“I” in clear rubber" and tab.is_enabled("Freeze")
}

test "a picture and its table are of one word, though no frame came between the typing and F" {
  set_time_limit(120s)
  tab = open_unloaded("I")
  tab.type("Your word", "O")
  tab.click("Freeze")
  tab.type("Your word", "X")
  thaw(tab, "Picture 1: O")
  expect tab.value("Your word") == "O"
  expect pixels_apart(photograph(tab), saved_picture(tab, "Picture 1: O")) == 0
}

test "a picture that the browser won't keep can still be thawed" {
  tab = open_unloaded("I")
  tab.set_storage_full(true)
  freeze(tab)
  tab.type("Your word", "O")
  thaw(tab, "Picture 1: I")
  expect tab.value("Your word") == "I"
}

test "two tabs that freeze at once each keep their own table" {
  set_time_limit(120s)
  tabs = [open_unloaded("I"), open_unloaded("O")]
  for tab in tabs { tab.click("Freeze") }
  expect becomes_true(5s, () => tabs.all(tab => tab.count(css(".album button")) == 1))
  wait(100ms)
  tabs[0].reload()
  for word in ["O", "I"] {
    thaw(tabs[0], "Picture 1: {word}")
    expect controls(tabs[0])[0] == word
  }
}

test "a thaw leaves the chosen tool alone" {
  tab = open_unloaded("I")
  tab.click("Snip")
  freeze(tab)
  tab.click("Clamp")
  thaw(tab, "Picture 1: I")
  expect tab.texts(css("[aria-label=Tools] [aria-pressed=true]")) == ["Clamp"]
}
