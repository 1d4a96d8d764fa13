import test_tabs { becomes_true, css, wait }
import ./looking { canvas, open_unloaded, point_at }

with test_tabs

test "a frozen picture outlasts its word, and can be saved or discarded" {
  tab = open_unloaded("I")
  tab.click("Freeze")
  expect becomes_true(5s, () => tab.count(css(".album button")) == 1)
  tab.type("Your word", "")
  expect tab.is_disabled("Freeze")
  tab.click("Picture 1: I")
  tab.click("Save as PNG")
  saved = tab.downloads()[0]
  expect saved.name == "rainbow-letters-1.png" and saved.body[1..].starts_with("PNG")
  expect F64(saved.body.be32(16) else 0) == tab.bounding_box(canvas()).width
  tab.click("Discard")
  expect tab.count(css(".album button")) == 0
}

test "F freezes in the middle of a pinch, but not while it's being typed" {
  tab = open_unloaded("f")
  expect tab.count(css(".album button")) == 0
  point_at(tab, 0.5, 0.5)
  tab.pointer_down()
  wait(100ms)
  tab.press("f")
  expect becomes_true(5s, () => tab.count(css(".album button")) == 1)
  expect tab.value("Your word") == "f"
}
