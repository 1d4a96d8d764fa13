// Helps a page test to read the canvas. Places are given as shares of its width and height.
import test_tabs { BrowserTab, TestColor, becomes_true, css, open_tab, wait }
import ./png { Image, read_png }

pub fn canvas() -> Text { css("canvas") }

pub fn color_at(tab: BrowserTab, across: F64, down: F64) -> TestColor {
  box = tab.bounding_box(canvas())
  tab.color_at(canvas(), box.width * across, box.height * down)
}

// Sixty colors from a level line across the canvas.
pub fn scan(tab: BrowserTab, down: F64 = 0.5, from: F64 = 0.0, to: F64 = 1.0) -> List<TestColor> {
  box = tab.bounding_box(canvas())
  List.filled_by(60, i => {
    across = from + (to - from) * (F64(i) + 0.5) / 60.0
    tab.color_at(canvas(), box.width * across, box.height * down)
  })
}

pub fn is_vivid(color: TestColor) -> Bool {
  max(color.r, max(color.g, color.b)) - min(color.r, min(color.g, color.b)) > 80
}

// Black, or no brighter than the gray of a letter's edge.
pub fn is_dark(color: TestColor) -> Bool { color.r == color.g == color.b and color.g <= 112 }

// Opens the page with nothing loading a word.
pub fn open_unloaded(word: Str) -> BrowserTab {
  tab = open_tab("/")
  tab.type("Squeeze", "0")
  tab.type("Your word", word)
  wait(100ms)
  tab
}

pub fn point_at(tab: BrowserTab, across: F64, down: F64) {
  box = tab.bounding_box(canvas())
  tab.point_at(canvas(), box.width * across, box.height * down)
}

// Every pixel of the canvas. Asking for them one at a time would take too long, so this freezes a
// picture, even in the middle of a pinch. album.tests shows that the two are the same.
pub fn photograph(tab: BrowserTab) -> Image {
  count = tab.count(css(".album button"))
  tab.press_in(canvas(), "f")
  expect becomes_true(5s, () => tab.count(css(".album button")) > count)
  saved_picture(tab, css(".album button:first-child"))
}

pub fn saved_picture(tab: BrowserTab, thumbnail: Str) -> Image {
  count = tab.downloads().size
  tab.press_in(thumbnail, "enter")
  tab.press_in("Save as PNG", "enter")

  // After ten quick downloads, the next has to wait its turn.
  expect becomes_true(5s, () => tab.downloads().size > count)
  tab.press_in("Close", "enter")
  read_png(tab.downloads()[count].body)
}
