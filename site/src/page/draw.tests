// Thin gray lines lie on a table whose own gray turns with the filters.
import test_tabs { wait }
import ./album_helpers { photograph }
import ./png_helpers { Image }
import ./setup_helpers { open_unloaded }

with test_tabs

test "an unloaded word can be found on a table of middling gray" {
  tab = open_unloaded("I")
  tab.type("Turn front", "66")
  wait(100ms)

  // This line passes between the studs, and stays inside the jaws.
  image = photograph(tab)
  row = List.filled_by(90, i => Int(image.at(image.width / 2 - 45 + i, image.height / 2).green))
  expect row.any(level => (level - row[0]).abs() > 25)
}

// The most that any pixel within two of this one differs from the table.
fn contrast_near(image: Image, pixel: Int) -> Int {
  (x, y) = (pixel % image.width, pixel / image.width)
  var most = 0
  for down in max(y - 2, 0)..min(y + 3, image.height) {
    for across in max(x - 2, 0)..min(x + 3, image.width) {
      most = max(most, (Int(image.at(across, down).green) - Int(image.at(0, 0).green)).abs())
    }
  }

  most
}

// The table's gray changes by at most 21 levels in four degrees, so no line's gray is skipped.
test "the letters, threads and rail that show between crossed filters show at every angle" {
  set_time_limit(120s)
  tab = open_unloaded("Hi")
  tab.resize(390, 700)
  tab.click("Hanging")
  wait(100ms)
  crossed = photograph(tab).colors
  drawn = List.filled_by(crossed.size, pixel => pixel).filter(pixel => crossed[pixel].green > 45)
  expect drawn.size > 2000
  var faded = List<Int>()
  for twist in 2..90 by 4 {
    tab.type("Turn front", "{twist}")
    wait(50ms)
    image = photograph(tab)
    if drawn.any(pixel => contrast_near(image, pixel) < 15) { faded.push(twist) }
  }

  expect faded == []
}
