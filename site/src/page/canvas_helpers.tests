// Reads a few colors off the canvas. Places are given as shares of its width and height.
import test_tabs { BrowserTab, TestColor, css }

pub fn canvas() -> Text { css("canvas") }

pub fn color_at(tab: BrowserTab, across: F64, down: F64) -> TestColor {
  box = tab.bounding_box(canvas())
  tab.color_at(canvas(), box.width * across, box.height * down)
}

// Sixty colors from a level line across the canvas.
pub fn scan(tab: BrowserTab, down: F64 = 0.5, from: F64 = 0.0, to: F64 = 1.0) -> List<TestColor> {
  box = tab.bounding_box(canvas())
  List.filled_by(60, i => {
    across = from + (to - from) * (F64(i) + 0.5) / 60.0
    tab.color_at(canvas(), box.width * across, box.height * down)
  })
}

pub fn is_vivid(color: TestColor) -> Bool {
  max(color.r, max(color.g, color.b)) - min(color.r, min(color.g, color.b)) > 80
}

// Black, or no brighter than the gray of a letter's edge.
pub fn is_dark(color: TestColor) -> Bool { color.r == color.g == color.b and color.g <= 112 }
