// Cuts and clamps are the player's work, so only a real change should take them away.
import test_tabs { BrowserTab, css, wait }
import ./looking { open_unloaded, photograph, point_at }

with test_tabs

fn tap(tab: BrowserTab, tool: Str, across: F64, down: F64) {
  tab.click(tool)
  point_at(tab, across, down)
  tab.pointer_down()
  tab.pointer_up()
}

// An I with a notch and a clamp, once it has come to rest.
fn open_worked() -> BrowserTab {
  tab = open_unloaded("I")
  tab.resize(600, 800)
  wait(100ms)
  tap(tab, "Snip", 0.5, 0.6)
  tap(tab, "Clamp", 0.5, 0.4)
  wait(6s)
  tab
}

// How many pixels change when a button is pressed.
fn pixels_changed(tab: BrowserTab, button: Str) -> Int {
  before = photograph(tab).colors
  tab.click(button)
  wait(100ms)
  after = photograph(tab).colors
  List.filled_by(before.size, pixel => pixel).count(pixel => before[pixel] != after[pixel])
}

test "pressing the typeface that's already chosen keeps the cuts" {
  set_time_limit(120s)
  tab = open_worked()
  expect pixels_changed(tab, "Sans") == 0
  expect pixels_changed(tab, "Serif") > 1000
}

test "no button that's already chosen changes what's on the table" {
  set_time_limit(120s)
  tab = open_worked()
  chosen = tab.texts(css(".segmented [aria-pressed=true]"))
  expect chosen.size == tab.count(css(".segmented"))

  // A recast would hide what the buttons after it do, so the typeface's comes last.
  expect chosen.reversed().filter(button => pixels_changed(tab, button) > 0) == []
}
