// Measures and compares whole images.
import ../bench/window_helpers { in_window }
import ../light/polariscope { Color }
import ../plane/point { Point }
import ../plane/rect { Rect }
import ./png_helpers { Image }

// How many pixels are plainly different, either in all or in one part of the window. Rubber that's
// at rest still creeps by a hair.
pub fn pixels_apart(one: Image, other: Image, part: Rect? = none) -> Int {
  expect (one.width, one.height) == (other.width, other.height)
  var count = 0
  for pixel, color in one.colors {
    if (Int(color.green) - Int(other.colors[pixel].green)).abs() <= 40 { continue }
    place = in_window(Point(F64(pixel % one.width), F64(pixel / one.width)))
    if part is some(box) and box.nearest_to(place) != place { continue }
    count += 1
  }

  count
}

pub fn colored_pixels(image: Image) -> Int { image.colors.count(color => not color.is_gray()) }

// The smallest rectangle that has every pixel that isn't the bare table's.
pub fn inked_bounds(image: Image, table_color: Color) -> Rect {
  var corners = List<Point>()
  for y, row in image.colors.chunks(image.width).list() {
    first = row.find_where(color => color != table_color) else continue
    last = row.find_last_where(color => color != table_color) else continue
    corners.extend([Point(F64(first), F64(y)), Point(F64(last + 1), F64(y + 1))])
  }

  Rect.around(corners)
}
