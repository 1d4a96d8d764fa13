import random
import test_tabs { BrowserTab, becomes_true, css, open_tab, wait }
import ../light/polariscope { Color }
import ./album_helpers { freeze, saved_picture, saved_print, thaw }
import ./canvas_helpers { canvas, color_at }
import ./gesture_helpers { point_at }
import ./png_helpers { Image }
import ./setup_helpers { open_unloaded }

with test_tabs

test "a frozen picture outlasts its word, and can be saved or discarded" {
  tab = open_unloaded("I")
  tab.click("Freeze")
  expect becomes_true(5s, () => tab.count(css(".album button")) == 1)
  tab.type("Your word", "")
  expect tab.is_disabled("Freeze")
  tab.click("Picture 1: I")
  tab.click("Save as PNG")
  saved = tab.downloads()[0]
  expect saved.name == "rainbow-letters-1.png" and saved.body[1..].starts_with("PNG")
  expect F64(saved.body.be32(16) else 0) == tab.bounding_box(canvas()).width
  tab.click("Discard")
  expect tab.count(css(".album button")) == 0
}

test "F freezes in the middle of a pinch, but not while it's being typed" {
  tab = open_unloaded("f")
  expect tab.count(css(".album button")) == 0
  point_at(tab, 0.5, 0.5)
  tab.pointer_down()
  wait(100ms)
  tab.press("f")
  expect becomes_true(5s, () => tab.count(css(".album button")) == 1)
  expect tab.value("Your word") == "f"
}

test "holding F down takes one picture" {
  tab = open_unloaded("I")
  tab.focus(canvas())
  tab.key_down("f")
  for _ in 0..3 {
    wait(100ms)
    tab.key_repeat("f")
  }

  tab.key_up("f")
  wait(1s)
  expect thumbnails(tab) == ["Picture 1: I"]
}

fn size_of_canvas(tab: BrowserTab) -> (Int, Int) {
  box = tab.bounding_box(canvas())
  (box.width.round().to_int_clamped(), box.height.round().to_int_clamped())
}

// Pixels from all over the canvas, as (x, y, color).
fn samples_of(tab: BrowserTab) -> List<(Int, Int, Color)> {
  (width, height) = size_of_canvas(tab)
  List.filled_by(40 * 20, i => {
    (x, y) = (1 + i % 40 * (width - 2) / 39, i / 40 * (height - 1) / 19)
    seen = color_at(tab, (F64(x) + 0.5) / F64(width), (F64(y) + 0.5) / F64(height))
    (x, y, Color { red: u8(seen.r), green: u8(seen.g), blue: u8(seen.b) })
  })
}

fn misses(image: Image, samples: [(Int, Int, Color)]) -> Int {
  samples.count(((x, y, color)) => image.at(x, y) != color)
}

// No time passes here, so the rubber stays as it was when it was frozen.
fn freeze_and_sample(tab: BrowserTab) -> List<(Int, Int, Color)> {
  tab.click("Freeze")
  samples_of(tab)
}

test "each frozen picture has the pixels that the canvas had, whatever happens afterward" {
  set_time_limit(120s)
  tab = open_tab("/")
  tab.resize(1000, 700)
  wait(500ms)
  first = freeze_and_sample(tab)
  tab.type("Your word", "Bow")
  tab.click("Parallel")
  wait(500ms)
  second = freeze_and_sample(tab)
  tab.type("Your word", "x")
  wait(200ms)

  (prism, bow) = (saved_picture(tab, "Picture 1: PRISM"), saved_picture(tab, "Picture 2: Bow"))
  expect misses(prism, first) == 0 and misses(bow, second) == 0
  expect [first, second].all(samples => samples.count(((_, _, color)) => not color.is_gray()) > 40)
  expect (bow.width, bow.height) == size_of_canvas(tab)
}

fn thumbnails(tab: BrowserTab) -> List<Text> {
  List.filled_by(tab.count(css(".album button")), i => {
    tab.name_of(css(".album button:nth-child({i + 1})"))
  })
}

fn freeze_word(tab: BrowserTab, word: Str) {
  tab.type("Your word", word)
  wait(50ms)
  freeze(tab, by_button: true)
}

test "a frozen picture outlasts a reload, pixel for pixel" {
  set_time_limit(120s)
  tab = open_tab("/")
  freeze_word(tab, "Bow")
  before = saved_picture(tab, "Picture 1: Bow")
  tab.reload()
  expect becomes_true(5s, () => thumbnails(tab) == ["Picture 1: Bow"])
  expect saved_picture(tab, "Picture 1: Bow") == before
  expect tab.downloads().all(file => file.name == "rainbow-letters-1.png")
}

fn discard_picture(tab: BrowserTab, thumbnail: Str) {
  tab.press_in(thumbnail, "enter")
  tab.click("Discard")
  wait(100ms)
}

test "a discarded picture's number isn't given out again until a reload" {
  set_time_limit(120s)
  tab = open_unloaded("I")
  for _ in 0..3 { freeze_word(tab, "I") }
  discard_picture(tab, "Picture 3: I")
  freeze_word(tab, "I")
  expect thumbnails(tab) == ["Picture 4: I", "Picture 2: I", "Picture 1: I"]
  discard_picture(tab, "Picture 4: I")
  tab.reload()
  expect becomes_true(5s, () => thumbnails(tab).size == 2)
  freeze_word(tab, "I")
  expect thumbnails(tab) == ["Picture 3: I", "Picture 2: I", "Picture 1: I"]
}

// Any of these might have a meaning in the name that a picture is kept under.
const odd_words: List<Text> = ["I", "/", "1/2", "%2F", "é", "я:", "\"."]

fn word_in(thumbnail: Str) -> Text { thumbnail.cut_text(": ").1 else panic("it names a word") }

test "the album has each picture that wasn't discarded, newest first, whatever the reloads" {
  set_time_limit(120s)
  var rng = random.new(each(0..3)), words = List<Text>()
  tab = open_unloaded("I")
  for _ in 0..14 {
    match rng.below(4) {
      0 => tab.reload()
      1 if not words.is_empty() => {
        chosen = rng.below(words.size)
        discard_picture(tab, thumbnails(tab)[chosen])
        _ = words.remove(chosen)
      }
      else => {
        words.insert(0, odd_words[rng.below(odd_words.size)])
        freeze_word(tab, words[0])
      }
    }

    expect becomes_true(5s, () => thumbnails(tab).map(name => word_in(name)) == words)
    expect Set.of(thumbnails(tab).map(name => name.cut(':').0)).size == words.size
  }
}

test "two tabs that freeze at once don't replace each other's pictures" {
  set_time_limit(120s)
  tabs = [open_unloaded("I"), open_unloaded("I")]
  for tab in tabs { tab.click("Freeze") }
  expect becomes_true(5s, () => tabs.all(tab => thumbnails(tab) == ["Picture 1: I"]))
  wait(100ms)
  tabs[0].reload()
  expect becomes_true(5s, () => thumbnails(tabs[0]).size == 2)
}

test "a picture that the browser won't keep comes with a warning, and can still be saved" {
  tab = open_unloaded("I")
  tab.set_storage_full(true)
  freeze_word(tab, "I")
  expect becomes_true(5s, () => tab.has_text(css(".toasts"), "save it before you leave"))
  expect not tab.has_text(css("body"), "Freezing…")
  expect saved_picture(tab, "Picture 1: I").width > 0
}

// What an older page stored for a picture, which had no table.
const old_key = "stills/5b0e/1/I"

// A page that has an older picture, and that picture's file.
fn open_with_old_picture() -> (BrowserTab, List<u8>) {
  tab = open_unloaded("I")
  freeze_word(tab, "I")
  _ = saved_picture(tab, "Picture 1: I")
  discard_picture(tab, "Picture 1: I")
  file = tab.downloads()[0].body
  tab.store_file(old_key, file)
  (tab, file)
}

test "a picture with no table, or a damaged one, says so and can still be saved and discarded" {
  set_time_limit(120s)
  (table, excuse) = each(
    (none, "This picture was kept without its table, as all older ones were"),
    (some("not a table"), "This picture’s table can’t be read"),
  )

  (tab, file) = open_with_old_picture()
  tab.store_file(table_key("5b0e"), table.map(text => text.bytes))
  tab.reload()
  expect becomes_true(5s, () => thumbnails(tab) == ["Picture 1: I"])
  freeze_word(tab, "O")
  tab.click("Picture 1: I")
  said = "{excuse}, so it can’t be thawed or printed."
  expect becomes_true(5s, () => tab.texts(css(".excuse")) == [said])
  expect tab.is_disabled("Thaw") and tab.is_disabled("Save letters only")
  expect tab.is_disabled("Leave out crumbs")
  tab.click("Save as PNG")
  expect tab.downloads()[1].body == file
  tab.click("Discard")
  wait(100ms)
  expect tab.stored_file(old_key) is none and tab.stored_file(table_key("5b0e")) is none

  // The new picture beside it is whole.
  expect saved_print(tab, "Picture 2: O").name == "rainbow-letters-2-print.png"
  tab.type("Your word", "X")
  thaw(tab, "Picture 2: O")
  expect tab.value("Your word") == "O"
}

// In the taller window the table has room to grow, and so to shrink.
test "in a narrow window the album is clear of the table, and never resizes it" {
  set_time_limit(120s)
  (width, height) = each((390, 800), (599, 1100))
  tab = open_unloaded("I")
  tab.resize(width, height)
  size = size_of_canvas(tab)
  expect tab.is_visible("Frozen pictures go here.")
  for _ in 0..5 {
    freeze_word(tab, "I")
    table = tab.bounding_box(canvas())
    expect size_of_canvas(tab) == size and not tab.overflows_horizontally(css("html"))
    expect not tab.bounding_boxes(css(".album, .album button")).any(box => box.overlaps(table))
  }

  expect not tab.is_visible("Frozen pictures go here.")
  for number in 1..=5 {
    tab.click("Picture {number}: I")
    wait(500ms)
    boxes = tab.bounding_boxes(css("dialog button, dialog label"))
    expect boxes.size == 6 and not tab.overflows_horizontally(css("html, dialog"))
    expect boxes.all(box => box.x >= 0.0 and box.x + box.width <= F64(width))
    tab.click("Discard")
    wait(100ms)
    expect size_of_canvas(tab) == size and thumbnails(tab).size == 5 - number
  }
}

test "in a window of 600 pixels the album lies on the table, and takes no room from it" {
  tab = open_unloaded("I")
  tab.resize(600, 800)
  size = size_of_canvas(tab)
  expect not tab.is_visible("Frozen pictures go here.")
  freeze_word(tab, "I")
  expect tab.bounding_box("Picture 1: I").overlaps(tab.bounding_box(canvas()))
  expect size_of_canvas(tab) == size
}
