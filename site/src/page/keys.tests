// Whatever a mouse can do to the rubber, a keyboard can do too.
import test_tabs { BrowserTab, wait }
import ./looking { canvas, is_dark, is_vivid, open_unloaded, scan }

with test_tabs

// A lone I stands in the middle of the canvas, and the Freeze button is just before that.
fn open_at_table(tool: Str) -> BrowserTab {
  tab = open_unloaded("I")
  tab.click(tool)
  tab.press_in("Freeze", "tab")
  tab
}

test "Tab reaches the table, where Space pinches a letter and lets it go" {
  tab = open_at_table("Pinch")
  expect tab.is_focused(canvas())
  tab.press("space")
  wait(500ms)
  expect scan(tab, from: 0.47, to: 0.53).count(is_vivid) > 10
  tab.press("space")
  wait(4s)
  expect scan(tab, from: 0.4, to: 0.6).all(is_dark)
}
