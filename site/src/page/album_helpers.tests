// Freezes pictures, and saves, thaws and prints them. A `thumbnail` is a picture's label.
import test_tabs { BrowserTab, TestFile, becomes_true, css, wait }
import ./canvas_helpers { canvas }
import ./png_helpers { Image, read_png }

// Waits until the picture is in the album. The F key is the usual way, since a drag can go on.
pub fn freeze(tab: BrowserTab, by_button: Bool = false) {
  count = tab.count(css(".album button"))
  if by_button { tab.click("Freeze") } else { tab.press_in(canvas(), "f") }
  expect becomes_true(5s, () => tab.count(css(".album button")) > count)
}

// Every pixel of the canvas. Asking for them one at a time would take too long, so this freezes a
// picture. album.tests shows that the two are the same.
pub fn photograph(tab: BrowserTab) -> Image {
  freeze(tab)
  saved_picture(tab, css(".album button:first-child"))
}

pub fn saved_picture(tab: BrowserTab, thumbnail: Str) -> Image {
  count = tab.downloads().size
  tab.press_in(thumbnail, "enter")
  tab.press_in("Save as PNG", "enter")

  // After ten quick downloads, the next has to wait its turn.
  expect becomes_true(5s, () => tab.downloads().size > count)
  tab.press_in("Close", "enter")
  read_png(tab.downloads()[count].body)
}

pub fn thaw(tab: BrowserTab, thumbnail: Str) {
  expect becomes_true(5s, () => tab.is_visible(thumbnail))
  tab.press_in(thumbnail, "enter")
  tab.press_in("Thaw", "enter")
  expect becomes_true(5s, () => tab.count(css("dialog")) == 0)
  wait(20ms)
}

pub fn saved_print(tab: BrowserTab, thumbnail: Str) -> TestFile {
  count = tab.downloads().size
  expect becomes_true(5s, () => tab.is_visible(thumbnail))
  tab.press_in(thumbnail, "enter")
  tab.press_in("Save letters only", "enter")
  expect becomes_true(10s, () => tab.downloads().size > count)
  tab.press_in("Close", "enter")
  tab.downloads()[count]
}
