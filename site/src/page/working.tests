// Helps a page test to work on a word, and to see what became of it.
import test_tabs { BrowserTab, TestFile, becomes_true, css, wait }
import ../bench/bench { Bench }
import ../bench/clock_helpers { hold }
import ../bench/rig { Percent, Rig }
import ../lettering/typeface { Typeface }
import ../lettering/word { Word }
import ../plane/point { Point }
import ../plane/rect { Rect }
import ./looking { canvas, point_at }
import ./png { Image }

// Where each piece of a word is on the canvas, as shares of its width and height.
pub type Layout { pieces: List<Rect> }

// Casts a word under a load, and waits for it to take that up.
pub fn set_up(tab: BrowserTab, text: Str, face: Typeface, rig: Rig, load: Percent) -> Layout {
  tab.click(rig.label)
  tab.type(rig.load_label, "{load}")
  tab.click(face.label)
  tab.type("Your word", text)
  wait(if load > 0 { 2s } else { 100ms })
  layout_of(tab, text, face, rig, load)
}

pub fn layout_of(tab: BrowserTab, text: Str, face: Typeface, rig: Rig, load: Percent) -> Layout {
  box = tab.bounding_box(canvas())
  var bench = Bench(Word.read(text), face, rig)
  hold(edit bench, load, if load > 0 { 1s } else { 0s }, aspect: box.width / box.height)
  sight = bench.in_sight()
  places = bench.body.positions.map(point => {
    Point((point.x - sight.left) / sight.width(), (point.y - sight.top) / sight.height())
  })

  Layout { pieces: bench.body.mesh.pieces().map(nodes => Rect.around(nodes.map(i => places[i]))) }
}

// The place that's these shares of the way across and down a piece.
pub fn Layout.on(self, piece: Int, across: F64, down: F64) -> Point {
  @pieces[piece].at(Point(across, down))
}

// Presses with a tool and moves it, but doesn't let go.
pub fn start_drag(tab: BrowserTab, tool: Str, from: Point, to: Point) {
  tab.click(tool)
  point_at(tab, from.x, from.y)
  tab.pointer_down()
  point_at(tab, to.x, to.y)
}

pub fn drag(tab: BrowserTab, tool: Str, from: Point, to: Point) {
  start_drag(tab, tool, from, to)
  tab.pointer_up()
}

// How far down a window of 1280 by 800 the canvas starts.
const canvas_top = 75.0

// The same, between two pixels of that window.
pub fn drag_pixels(tab: BrowserTab, tool: Str, from: Point, to: Point) {
  tab.click(tool)
  tab.point_at(canvas(), from.x, from.y - canvas_top)
  tab.pointer_down()
  tab.point_at(canvas(), to.x, to.y - canvas_top)
  tab.pointer_up()
}

// Freezes by the key, so that a drag can go on, and waits until the picture has been kept.
pub fn freeze(tab: BrowserTab) {
  count = tab.count(css(".album button"))
  tab.press_in(canvas(), "f")
  expect becomes_true(5s, () => tab.count(css(".album button")) > count)
  wait(100ms)
}

pub fn thaw(tab: BrowserTab, thumbnail: Str) {
  expect becomes_true(5s, () => tab.is_visible(thumbnail))
  tab.press_in(thumbnail, "enter")
  tab.press_in("Thaw", "enter")
  expect becomes_true(5s, () => tab.count(css("dialog")) == 0)
  wait(20ms)
}

pub fn saved_print(tab: BrowserTab, thumbnail: Str) -> TestFile {
  count = tab.downloads().size
  expect becomes_true(5s, () => tab.is_visible(thumbnail))
  tab.press_in(thumbnail, "enter")
  tab.press_in("Save letters only", "enter")
  expect becomes_true(10s, () => tab.downloads().size > count)
  tab.press_in("Close", "enter")
  tab.downloads()[count]
}

// The word, the typeface, the rig and the three sliders.
pub fn controls(tab: BrowserTab) -> List<Text> {
  chosen = tab.texts(css(":is(.word, [aria-label=Load]) [aria-pressed=true]"))
  [tab.value("Your word")] + chosen + tab.texts(css(".reading"))
}

// How many pixels are plainly different. Rubber that's at rest still creeps by a hair.
pub fn pixels_apart(one: Image, other: Image) -> Int {
  expect (one.width, one.height) == (other.width, other.height)
  var count = 0
  for pixel, color in one.colors {
    if (Int(color.green) - Int(other.colors[pixel].green)).abs() > 40 { count += 1 }
  }

  count
}

// The same, in one part of a window of 1280 by 800.
pub fn pixels_apart_in(part: Rect, one: Image, other: Image) -> Int {
  var count = 0
  for pixel, color in one.colors {
    place = Point(F64(pixel % one.width), F64(pixel / one.width) + canvas_top)
    is_apart = (Int(color.green) - Int(other.colors[pixel].green)).abs() > 40
    if is_apart and part.nearest_to(place) == place { count += 1 }
  }

  count
}

pub fn colored_pixels(image: Image) -> Int { image.colors.count(color => not color.is_gray()) }
