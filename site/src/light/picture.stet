// Paints the rubber a pixel at a time. It's the stress that's blended across each triangle, and not
// the color, so a band can be much finer than a triangle.
import ../plane/point { Point }
import ../plane/rect { Rect }
import ../rubber/mesh { Triangle }
import ./polariscope { Color, Polariscope, Stress }

// The part of the screen that has rubber in it. Each pixel is its red, green, blue and opacity.
pub data Picture { left: Int, top: Int, width: Int, height: Int, pixels: List<u8> }

// `points` are where the nodes are on a screen of this width and height, in pixels.
pub fn paint(
  triangles: [Triangle],
  points: [Point],
  stresses: [Stress],
  scope: Polariscope,
  width: Size,
  height: Size,
) -> Picture {
  // Where there's no stress to speak of, there's nothing to see, however the rubber lies.
  claim if stresses.all(Stress.is_faint) { is_plain(result.pixels, scope.backdrop.green) }

  var picture = blank(Rect.around(points), width, height, scope.backdrop)
  for triangle in triangles { picture.fill(triangle, points, stresses, scope) }
  picture
}

// Whether every pixel is opaque, and one level of gray.
pub spec fn is_plain(pixels: [u8], level: u8) -> Bool {
  pixels.size % 4 == 0 and every i, byte in pixels {
    byte == if i % 4 == 3 { 255 } else { level }
  }
}

fn blank(bounds: Rect, screen_width: Size, screen_height: Size, color: Color) -> Picture {
  claim if color.is_gray() { is_plain(result.pixels, color.green) }

  left = bounds.left.to_int_clamped(0, screen_width)
  top = bounds.top.to_int_clamped(0, screen_height)
  width = bounds.right.ceil().to_int_clamped(left, screen_width) - left
  height = bounds.bottom.ceil().to_int_clamped(top, screen_height) - top
  var row = List<u8>(), pixels = List<u8>()
  for _ in 0..width {
    invariant if color.is_gray() { is_plain(row, color.green) }

    row.extend([color.red, color.green, color.blue, 255])
  }

  pixels.reserve(row.size * height)
  for _ in 0..height { pixels.extend(row) }

  Picture { left, top, width, height, pixels }
}

// A pixel on the line between two triangles mustn't be rounded out of both.
const overlap = 1e-9

fn Picture.fill(
  edit self,
  triangle: Triangle,
  points: [Point],
  stresses: [Stress],
  scope: Polariscope,
) {
  spec is_unloaded = stresses.all(Stress.is_faint) and is_plain(old @pixels, scope.backdrop.green)
  claim if is_unloaded { is_plain(@pixels, scope.backdrop.green) }

  doubled_area = 2.0 * triangle.area(points)
  if doubled_area == 0.0 { return }
  first_pixel = Point(F64(@left) + 0.5, F64(@top) + 0.5)
  a = points[triangle.a] - first_pixel
  b = points[triangle.b] - first_pixel
  c = points[triangle.c] - first_pixel
  (slope_b, slope_c) = ((a - c).turned() / doubled_area, (b - a).turned() / doubled_area)
  at_a = stresses[triangle.a]
  (to_b, to_c) = (stresses[triangle.b] - at_a, stresses[triangle.c] - at_a)
  prove if is_unloaded {
    at_a.is_faint() and to_b.is_within(0.00021) and to_c.is_within(0.00021)
  }

  bounds = Rect.around([a, b, c])
  for y in next_pixel(bounds.top, @height)..next_pixel(bounds.bottom, @height) {
    invariant if is_unloaded { is_plain(@pixels, scope.backdrop.green) }

    for x in next_pixel(bounds.left, @width)..next_pixel(bounds.right, @width) {
      invariant if is_unloaded { is_plain(@pixels, scope.backdrop.green) }

      offset = Point(F64(x), F64(y)) - a
      (share_b, share_c) = (offset.dot(slope_b), offset.dot(slope_c))
      is_inside = share_b >= -overlap and share_c >= -overlap and share_b + share_c <= 1.0 + overlap
      if not is_inside { continue }
      prove share_b.abs() <= 1.25 and share_c.abs() <= 1.25
      @set(x, y, scope.color_of(blend(at_a, to_b, to_c, share_b, share_c)))
    }
  }
}

inline fn blend(at_a: Stress, to_b: Stress, to_c: Stress, share_b: F64, share_c: F64) -> Stress {
  claim if at_a.is_faint()
      and to_b.is_within(0.00021)
      and to_c.is_within(0.00021)
      and share_b.abs() <= 1.25
      and share_c.abs() <= 1.25 {
    result.is_within(0.0007)
  }

  at_a + to_b * share_b + to_c * share_c
}

fn next_pixel(coordinate: F64, size: Int) -> Int { coordinate.ceil().to_int_clamped(0, size) }

fn Picture.set(edit self, x: Int, y: Int, color: Color) {
  claim if color.is_gray() and is_plain(old @pixels, color.green) { is_plain(@pixels, color.green) }

  at = 4 * (y * @width + x)
  @pixels[at] = color.red
  @pixels[at + 1] = color.green
  @pixels[at + 2] = color.blue
}
