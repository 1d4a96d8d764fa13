// Leaves the crumbs out of prints.
import test_tabs { BrowserTab, becomes_true, css, open_tab, wait }
import ../light/polariscope { black }
import ../plane/rect { Rect }
import ./album_helpers { freeze, photograph, saved_picture, saved_print, thaw }
import ./gesture_helpers { drag }
import ./image_helpers { inked_bounds, pixels_apart }
import ./png_helpers { Image, read_png }
import ./setup_helpers { Layout, open_unloaded, set_up }

with test_tabs

const checkbox = "Leave out crumbs"

fn toggle(tab: BrowserTab, thumbnail: Str) {
  expect becomes_true(5s, () => tab.is_visible(thumbnail))
  tab.press_in(thumbnail, "enter")
  tab.click(checkbox)
  tab.press_in("Close", "enter")
}

fn is_ticked(tab: BrowserTab, thumbnail: Str) -> Bool {
  expect becomes_true(5s, () => tab.is_visible(thumbnail))
  tab.press_in(thumbnail, "enter")
  is_checked = tab.is_checked(checkbox)
  tab.press_in("Close", "enter")
  is_checked
}

fn has_margin(print: Image) -> Bool {
  (right, bottom) = (F64(print.width - 150), F64(print.height - 150))
  inked_bounds(print, black) == Rect { left: 150.0, top: 150.0, right, bottom }
}

// The height of each run of rows that have something in them, from the top down.
fn tiers(print: Image) -> List<Int> {
  var heights: List<Int> = [0]
  for row in print.colors.chunks(print.width) {
    if row.any(color => color != black) { heights[heights.size - 1] += 1 } else { heights.push(0) }
  }

  heights.filter(height => height > 0)
}

// Hangs "HELP", and snips the last fifth off the L's foot.
fn trim_help(tab: BrowserTab) -> Layout {
  help = set_up(tab, "HELP", :sans, :threads, 55)
  drag(tab, "Snip", help.on(2, 0.8, 0.7), help.on(2, 0.8, 1.1))
  help
}

fn cut_across(tab: BrowserTab, word: Layout, down: F64) {
  drag(tab, "Snip", word.on(0, -0.5, down), word.on(0, 1.5, down))
}

test "a fallen crumb is in a print just while the box is unticked, and nothing else changes" {
  set_time_limit(300s)
  tab = open_tab("/")
  _ = trim_help(tab)
  wait(8s)
  picture = photograph(tab)
  picture_file = tab.downloads()[0]
  expect not is_ticked(tab, "Picture 1: HELP")
  littered = saved_print(tab, "Picture 1: HELP")
  expect tiers(read_png(littered.body)).size == 2

  toggle(tab, "Picture 1: HELP")
  file = saved_print(tab, "Picture 1: HELP")
  print = read_png(file.body)
  expect file.name == "rainbow-letters-1-print.png"
  expect print.width == 3000 and print.height < 1300 and has_margin(print)
  expect tiers(print).size == 1

  // The L's foot is still short. Uncut, it nearly touches the P.
  expect 150 < gap_before_last_stem(print) < 250

  expect pixels_apart(photograph(tab), picture) == 0
  _ = saved_picture(tab, "Picture 1: HELP")
  expect tab.downloads().last() == picture_file
  tab.click("Recast")
  thaw(tab, "Picture 1: HELP")
  expect pixels_apart(photograph(tab), picture) == 0

  toggle(tab, "Picture 1: HELP")
  expect saved_print(tab, "Picture 1: HELP") == littered
}

// How many pixels there are between the P's stem and the L's foot. A stem is some 220 wide.
fn gap_before_last_stem(print: Image) -> Int {
  row = print.colors.chunks(print.width).list()[print.height - 260]
  stem_end = row.find_last_where(color => color != black) else panic("there's a stem")
  gap_middle = stem_end - 280
  foot_end = row[..gap_middle].find_last_where(color => color != black) else panic("there's a foot")
  gap_middle - foot_end + (row[gap_middle..].find_where(color => color != black) else 0)
}

test "an uncut word prints the same either way, dots and all, and the box lasts until a reload" {
  set_time_limit(240s)
  text = each("LOVE", "e\u{301}ji.")
  tab = open_tab("/")
  tab.type("Your word", text)
  wait(2s)
  freeze(tab)
  freeze(tab)
  (first, second) = ("Picture 1: {text}", "Picture 2: {text}")
  unticked = saved_print(tab, first)
  toggle(tab, first)
  expect saved_print(tab, first) == unticked
  expect is_ticked(tab, second)
  tab.reload()
  expect not is_ticked(tab, second)
}

test "half of an I is printed where it fell, and a quarter isn't" {
  set_time_limit(240s)
  tab = open_tab("/")
  stem = set_up(tab, "I", :sans, :threads, 55)
  cut_across(tab, stem, 0.5)
  wait(4s)
  freeze(tab)
  halves = saved_print(tab, "Picture 1: I")
  toggle(tab, "Picture 1: I")
  expect saved_print(tab, "Picture 1: I") == halves and tiers(read_png(halves.body)).size == 2

  tab.click("Recast")
  wait(2s)
  cut_across(tab, stem, 0.75)
  wait(4s)
  freeze(tab)
  print = read_png(saved_print(tab, "Picture 2: I").body)
  expect print.height == 3000 and tiers(print) == [2700] and has_margin(print)

  // Three quarters of an I, less the slot, are 385 by 1094 in the font's units.
  expect 900 < print.width - 300 < 1000
}

test "a whole letter is printed where it fell, without its crumb" {
  set_time_limit(240s)
  tab = open_tab("/")
  help = trim_help(tab)
  drag(tab, "Snip", help.on(2, 0.05, -0.15), help.on(2, 0.95, -0.15))
  wait(6s)
  freeze(tab)
  littered = read_png(saved_print(tab, "Picture 1: HELP").body)
  toggle(tab, "Picture 1: HELP")
  print = read_png(saved_print(tab, "Picture 1: HELP").body)
  expect print.width == 3000 and print.height > 1400 and has_margin(print)

  // The crumb lies to the right of the L, whose foot is some 480 pixels long.
  (with_crumb, without) = (on_floor(littered), on_floor(print))
  expect without.left == with_crumb.left and 430.0 < without.width() < 530.0
  expect with_crumb.width() > 600.0
}

// The bounds of whatever is in the lowest hundred rows inside the margin.
fn on_floor(print: Image) -> Rect {
  colors = print.colors[(print.height - 250) * print.width..]
  inked_bounds(Image { width: print.width, height: 250, colors }, black)
}

test "with nothing but crumbs there's no print until the box is unticked, but there's a thaw" {
  set_time_limit(240s)
  tab = open_tab("/")
  stem = set_up(tab, "I", :sans, :vise, 0)
  for down in [0.25, 0.5, 0.75] { cut_across(tab, stem, down) }
  picture = photograph(tab)
  for is_ticking in [true, false] {
    tab.type("Your word", "O")
    tab.click("Picture 1: I")
    tab.click(checkbox)
    expect becomes_true(5s, () => tab.is_disabled("Save letters only") == is_ticking)
    expect tab.is_enabled(checkbox)
    tab.click("Thaw")
    expect becomes_true(5s, () => tab.count(css("dialog")) == 0)
    expect pixels_apart(photograph(tab), picture) == 0
  }

  expect tiers(read_png(saved_print(tab, "Picture 1: I").body)).size == 4
}

// This was written by the code as it was before there was a checkbox. It's a hanging i, whose foot
// has been cut off and has fallen.
const old_table: [u8] = embed "samples/trimmed-i.table"

test "an older table prints without its crumb, and with its dot" {
  set_time_limit(120s)
  tab = open_unloaded("I")
  _ = photograph(tab)
  tab.store_file("stills/5b0e/2/i", tab.downloads()[0].body)
  tab.store_file("stills/5b0e/table", old_table)
  tab.reload()
  expect tiers(read_png(saved_print(tab, "Picture 2: i").body)).size == 3
  toggle(tab, "Picture 2: i")
  print = read_png(saved_print(tab, "Picture 2: i").body)
  [dot, stem] = tiers(print) else panic("there's a dot and a stem")
  expect stem > 2 * dot and has_margin(print)
}
