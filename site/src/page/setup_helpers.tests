// Puts a word on the table by the page's controls, and reads them back.
import test_tabs { BrowserTab, css, open_tab, wait }
import ../bench/bench { Bench }
import ../bench/clock_helpers { hold }
import ../bench/rig { Percent, Rig }
import ../lettering/typeface { Typeface }
import ../lettering/word { Word }
import ../plane/point { Point }
import ../plane/rect { Rect }
import ./canvas_helpers { canvas }

// Opens the page with nothing loading a word.
pub fn open_unloaded(word: Str) -> BrowserTab {
  tab = open_tab("/")
  tab.type("Squeeze", "0")
  tab.type("Your word", word)
  wait(100ms)
  tab
}

// Where each piece of a word is on the canvas, as shares of its width and height.
pub type Layout { pieces: List<Rect> }

// Casts a word under a load, and waits for it to take that up.
pub fn set_up(tab: BrowserTab, text: Str, face: Typeface, rig: Rig, load: Percent) -> Layout {
  tab.click(rig.label)
  tab.type(rig.load_label, "{load}")
  tab.click(face.label)
  tab.type("Your word", text)
  wait(if load > 0 { 2s } else { 100ms })
  layout_of(tab, text, face, rig, load)
}

pub fn layout_of(tab: BrowserTab, text: Str, face: Typeface, rig: Rig, load: Percent) -> Layout {
  box = tab.bounding_box(canvas())
  var bench = Bench(Word.read(text), face, rig)
  hold(edit bench, load, if load > 0 { 1s } else { 0s }, aspect: box.width / box.height)
  sight = bench.in_sight()
  places = bench.body.positions.map(point => {
    Point((point.x - sight.left) / sight.width(), (point.y - sight.top) / sight.height())
  })

  Layout { pieces: bench.body.mesh.pieces().map(nodes => Rect.around(nodes.map(i => places[i]))) }
}

// The place that's these shares of the way across and down a piece.
pub fn Layout.on(self, piece: Int, across: F64, down: F64) -> Point {
  @pieces[piece].at(Point(across, down))
}

// The word, the typeface, the rig and the three sliders.
pub fn controls(tab: BrowserTab) -> List<Text> {
  chosen = tab.texts(css(":is(.word, [aria-label=Load]) [aria-pressed=true]"))
  [tab.value("Your word")] + chosen + tab.texts(css(".reading"))
}
