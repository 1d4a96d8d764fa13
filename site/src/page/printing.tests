import test_tabs { becomes_true, open_tab, wait }
import ../bench/bench { Bench }
import ../bench/clock_helpers { hold }
import ../lettering/word { Word }
import ../lettering/word_helpers { padded }
import ../light/filters { Filters }
import ../light/polariscope { Color, Polariscope, Stress, black }
import ../plane/point { Point }
import ../plane/rect { Rect }
import ./album_helpers { freeze, photograph, saved_picture, saved_print, thaw }
import ./gesture_helpers { drag }
import ./image_helpers { inked_bounds, pixels_apart }
import ./png_helpers { Image, difference, read_png }
import ./setup_helpers { controls, open_unloaded, set_up }

with test_tabs

// Compares a pixel in each triangle with the stress at that pixel, under the studs too. Bands that
// had been enlarged from the screen would be blurred.
fn wrong_pixels(print: Image, bench: Bench, filters: Filters) -> Int {
  (body, scope) = (bench.body, Polariscope(filters))
  (bounds, stresses) = (Rect.around(body.positions), body.stresses())
  middle = Point(F64(print.width), F64(print.height)) / 2.0
  places =
    body.positions.map(point => middle + (point - bounds.middle()) * (2697.0 / bounds.width()))
  rim = body.rim.map(edge => edge.segment(places))
  body.mesh.triangles.count(triangle => {
    (x, y) =
      (triangle.middle(places).x.to_int_clamped(), triangle.middle(places).y.to_int_clamped())
    spot = Point(F64(x), F64(y)) + 0.5
    var stress = Stress {}
    for i, edge in triangle.edges() {
      share = edge.segment(places).side_of(spot) / (2.0 * triangle.area(places))
      stress += stresses[triangle.corners()[(i + 2) % 3]].leveled() * share
    }

    difference(print.at(x, y), scope.color_of(stress)) > 12
      and rim.all(edge => edge.distance_to(spot) > 3.0)
  })
}

test "a print has the frozen word's own bands, whatever is on the table and in any window" {
  set_time_limit(240s)
  tab = open_tab("/")
  _ = set_up(tab, "Happy", :sans, :vise, 55)
  wait(6s)
  freeze(tab)
  tab.type("Squeeze", "0")
  tab.type("Your word", "other")
  tab.click("Parallel")
  wait(100ms)
  before = photograph(tab)
  file = saved_print(tab, "Picture 1: Happy")
  expect pixels_apart(photograph(tab), before) == 0
  expect controls(tab) == ["other", "Sans", "In a vise", "0%", "45°", "0°"]

  print = read_png(file.body)
  expect file.name == "rainbow-letters-1-print.png" and print.width == 3000
  expect inked_bounds(print, black)
    == Rect { left: 150.0, top: 150.0, right: 2850.0, bottom: F64(print.height - 150) }

  var bench = Bench(Word.read("Happy"), :sans, :vise)
  hold(edit bench, 55, 8s)
  expect wrong_pixels(print, bench, Filters {}) == 0

  tab.resize(390, 800, pixel_ratio: 3.0)
  tab.reload()
  expect saved_print(tab, "Picture 1: Happy").body == file.body
}

test "an unloaded letter's print is the table's gray, but for its hairline" {
  set_time_limit(240s)
  (button, level) = each(("Crossed", u8(0)), ("Parallel", u8(255)))
  table_color = Color { red: level, green: level, blue: level }
  tab = open_unloaded("I")
  tab.click(button)
  freeze(tab)
  print = read_png(saved_print(tab, "Picture 1: I").body)

  // An I is 385 by 1493 in the font's units, which is 695.5 by 2697 here.
  expect (print.width, print.height) == (999, 3000)
  expect inked_bounds(print, table_color)
    == Rect { left: 150.0, top: 150.0, right: 849.0, bottom: 2850.0 }
  expect print.at(151, 1500) == Color { red: 112, green: 112, blue: 112 }
  for pixel, color in print.colors {
    is_inside = 154 <= pixel % 999 < 845 and 154 <= pixel / 999 < 2846
    expect color.is_gray() and (color == table_color or not is_inside)
  }
}

test "working on a thawed table changes neither its picture, its print nor its next thaw" {
  set_time_limit(240s)
  tab = open_tab("/")
  word = set_up(tab, "Lo", :sans, :pins, 60)
  wait(6s)
  picture = photograph(tab)
  print = saved_print(tab, "Picture 1: Lo")
  for _ in 0..2 {
    thaw(tab, "Picture 1: Lo")
    expect pixels_apart(photograph(tab), picture) == 0
    drag(tab, "Snip", word.on(1, 0.5, -0.1), word.on(1, 0.5, 0.4))
    drag(tab, "Clamp", word.on(0, 0.2, 0.1), word.on(0, 0.0, 0.1))
    tab.click("Parallel")
    wait(500ms)
  }

  expect saved_picture(tab, "Picture 1: Lo") == picture
  expect saved_print(tab, "Picture 1: Lo") == print
}

test "a picture with no rubber left can be thawed, but not printed" {
  set_time_limit(120s)
  tab = open_tab("/")
  dot = set_up(tab, padded(".", 11), :sans, :vise, 0)
  for row in 0..=8 {
    drag(tab, "Snip", dot.on(0, -0.3, F64(row) / 8.0), dot.on(0, 1.3, F64(row) / 8.0))
  }

  expect photograph(tab).colors.all(color => color == black)
  tab.click("Picture 1: .")
  expect becomes_true(5s, () => tab.is_disabled("Save letters only")) and tab.is_enabled("Thaw")
  expect tab.is_disabled("Leave out crumbs")
}
