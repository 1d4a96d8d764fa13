// Whatever a mouse can do to the rubber, a keyboard can do too.
import test_tabs { BrowserTab, css, wait }
import ../bench/hand { Tool }
import ./album_helpers { photograph, saved_picture }
import ./canvas_helpers { canvas, is_dark, is_vivid, scan }
import ./image_helpers { pixels_apart }
import ./png_helpers { Image }
import ./setup_helpers { open_unloaded }

with test_tabs

// A lone I stands in the middle of the canvas, and the Freeze button is just before that.
fn open_at_table(tool: Str) -> BrowserTab {
  tab = open_unloaded("I")
  tab.resize(600, 800)
  wait(100ms)
  tab.click(tool)
  tab.press_in("Freeze", "tab")
  tab
}

test "Tab reaches the table, where Space or Enter pinches a letter and lets it go" {
  key = each("space", "enter")
  tab = open_at_table("Pinch")
  expect tab.is_focused(canvas())
  tab.press(key)
  wait(500ms)
  expect scan(tab, from: 0.47, to: 0.53).count(is_vivid) > 10
  tab.press(key)
  wait(4s)
  expect scan(tab, from: 0.4, to: 0.6).all(is_dark)
}

table button_for(tool: Tool) -> Str {
  :pinch => "Pinch"
  :clamp => "Clamp"
  :snip  => "Snip"
}

// Pixels right and down from the middle of the canvas.
data Offset { right: Int, down: Int }

// A press of an arrow goes eight pixels.
fn press_arrows(tab: BrowserTab, from: Offset, to: Offset) {
  (right, down) = (to.right - from.right, to.down - from.down)
  for _ in 0..right.abs() / 8 {
    tab.press(if right > 0 { "right" } else { "left" })
  }

  for _ in 0..down.abs() / 8 {
    tab.press(if down > 0 { "down" } else { "up" })
  }
}

fn point_from_middle(tab: BrowserTab, offset: Offset) {
  box = tab.bounding_box(canvas())
  tab.point_at(canvas(), box.width / 2.0 + F64(offset.right), box.height / 2.0 + F64(offset.down))
}

// The canvas before a drag, just before it ends, and afterward.
fn dragged(tool: Tool, from: Offset, to: Offset, by_keys: Bool) -> List<Image> {
  tab = open_at_table(button_for(tool))
  var images: List<Image> = [photograph(tab)]
  if by_keys {
    tab.focus(canvas())
    press_arrows(tab, Offset { right: 0, down: 0 }, from)
    tab.press("space")
    press_arrows(tab, from, to)
  } else {
    point_from_middle(tab, from)
    tab.pointer_down()
    point_from_middle(tab, to)
  }

  // Saving a picture takes the focus, so that waits until the drag is over.
  wait(3s)
  tab.press("f")
  if by_keys { tab.press("space") } else { tab.pointer_up() }
  wait(4s)
  images.push(saved_picture(tab, css(".album button:first-child")))
  images.push(photograph(tab))
  tab.close()
  images
}

test "each tool does the same by the keys as by the mouse" {
  set_time_limit(240s)
  on_letter = Tool.all.map(tool => (tool, Offset { right: 0, down: -32 }))
  (tool, from) = each(on_letter + [(Tool.pinch, Offset { right: -40, down: -32 })])
  to = Offset { right: 16, down: -24 }
  (by_keys, by_mouse) = (dragged(tool, from, to, true), dragged(tool, from, to, false))
  change = pixels_apart(by_mouse[0], by_mouse[1])
  expect change > 30
  for moment in 1..=2 {
    expect pixels_apart(by_keys[moment], by_mouse[moment]) < change / 10
  }
}

test "Escape or leaving the table drops what the keys were doing, and leaves no clamp" {
  tab = open_at_table("Clamp")
  tab.press("space")
  wait(500ms)
  expect scan(tab, from: 0.45, to: 0.55).any(is_vivid)
  tab.press(each("escape", "tab"))
  wait(4s)
  expect scan(tab, from: 0.4, to: 0.6).all(is_dark)
}

test "a ring shows where the keys are aiming, and stays on the table" {
  tab = open_at_table("Pinch")
  box = tab.bounding_box(canvas())
  press_arrows(tab, Offset { right: 0, down: 0 }, Offset { right: -800, down: 16 })
  ring = tab.bounding_box(css(".aim"))
  expect (ring.x + ring.width / 2.0).is_near(box.x, 1.0)
  expect (ring.y + ring.height / 2.0).is_near(box.y + box.height / 2.0 + 16.0, 1.0)
  expect tab.is_visible(css(".aim")) and tab.is_visible(css(".keys"))
  tab.press("tab")
  expect not tab.is_visible(css(".aim")) and not tab.is_visible(css(".keys"))
}
