// Looks at every pixel of the canvas, to see where its color comes from.
import test_tabs { BrowserTab, open_tab, wait }
import ../bench/bench { Bench }
import ../bench/clock_helpers { hold }
import ../bench/fitting { Fitting }
import ../bench/rig { Percent, Rig }
import ../lettering/typeface { Typeface }
import ../lettering/word { Word }
import ../light/filters { Filters }
import ../light/polariscope { Color, Polariscope, Stress, black }
import ../plane/point { Point, Segment }
import ../plane/rect { Rect }
import ./album_helpers { photograph }
import ./canvas_helpers { canvas }
import ./png_helpers { Image, difference }
import ./setup_helpers { open_unloaded }

with test_tabs

// A photograph, beside a bench that's been set up in the same way, which says where things are.
type Scene { image: Image, bench: Bench }

fn Scene.new(tab: BrowserTab, text: Str, face: Typeface, rig: Rig, load: Percent) -> Scene {
  image = photograph(tab)
  var bench = Bench(Word.read(text), face, rig)
  hold(
    edit bench,
    load,
    if load > 0 { 3s } else { 0s },
    aspect: F64(image.width) / F64(image.height),
  )
  Scene { image, bench }
}

fn Scene.pixels_per_em(self) -> F64 { F64(@image.width) / @bench.in_sight().width() }

fn Scene.on_canvas(self, point: Point) -> Point {
  (point - @bench.in_sight().at(Point {})) * @pixels_per_em()
}

// Marks the pixels that are within some ems of a line.
fn Scene.mark(self, edit marked: [Bool], line: Segment, reach: F64) {
  drawn = Segment { from: @on_canvas(line.from), to: @on_canvas(line.to) }
  margin = reach * @pixels_per_em() + 1.5
  bounds = Rect.around([drawn.from, drawn.to]).grown(margin, margin)
  (width, height) = (@image.width, @image.height)
  for y in bounds.top.to_int_clamped(0, height)..bounds.bottom.ceil().to_int_clamped(0, height) {
    for x in bounds.left.to_int_clamped(0, width)..bounds.right.ceil().to_int_clamped(0, width) {
      if drawn.distance_to(Point(F64(x), F64(y)) + 0.5) < margin { marked[y * width + x] = true }
    }
  }
}

// The pixels that the hairlines or the apparatus may cover.
fn Scene.drawn_over(self) -> List<Bool> {
  (body, sight) = (@bench.body, @bench.in_sight())
  var marked = List.filled(@image.colors.size, false)
  for edge in body.rim { @mark(edit marked, edge.segment(body.positions), 0.012) }
  for fitting in @bench.fittings() {
    match fitting {
      :stud(place) | :pin(place) => @mark(edit marked, Segment { from: place, to: place }, 0.035)
      :thread(line) => @mark(edit marked, line, 0.027)
      :rail(y) =>
        @mark(edit marked, Segment { from: Point(sight.left, y), to: Point(sight.right, y) }, 0.02)
      :vise(jaws) => {
        (from, to) = (@on_canvas(jaws.at(Point {})), @on_canvas(jaws.at(Point(1.0, 1.0))))
        for pixel, edit is_marked in marked {
          (x, y) = (F64(pixel % @image.width), F64(pixel / @image.width))
          if not (from.x + 1.0 < x < to.x - 2.0 and from.y + 1.0 < y < to.y - 2.0) {
            is_marked = true
          }
        }
      }
      else => panic("there are no hands here")
    }
  }

  marked
}

// How many pixels aren't gray, or aren't the bare table's though nothing is drawn over them.
fn Scene.lit_pixels(self, table_color: Color) -> Int {
  drawn_over = @drawn_over()
  var count = 0
  for pixel, color in @image.colors {
    if not color.is_gray() or (color != table_color and not drawn_over[pixel]) { count += 1 }
  }

  count
}

fn open_in(rig: Rig, text: Str, face: Typeface) -> BrowserTab {
  tab = open_unloaded(text)
  tab.resize(1000, 800)
  tab.click(face.label)
  tab.click(rig.label)
  wait(100ms)
  tab
}

test "the whole of an unloaded word is as dark as the table, before a load and after it" {
  set_time_limit(120s)
  (rig, face) = each((Rig.vise, Typeface.sans), (:pins, :italic), (:threads, :serif))
  tab = open_in(rig, "Wyé8", face)
  expect Scene(tab, "Wyé8", face, rig, 0).lit_pixels(black) == 0
  tab.type(rig.load_label, "100")
  wait(1s)
  expect Scene(tab, "Wyé8", face, rig, 0).lit_pixels(black) > 5000
  tab.type(rig.load_label, "0")
  wait(10s)
  expect Scene(tab, "Wyé8", face, rig, 0).lit_pixels(black) == 0

  // A quarter of the light gets through at 60 degrees, which is 137 in sRGB.
  tab.type("Turn front", "60")
  wait(100ms)
  expect Scene(tab, "Wyé8", face, rig, 0).lit_pixels(Color { red: 137, green: 137, blue: 137 }) == 0
}

test "a loaded word has the colors of its stresses, and nothing else has any" {
  set_time_limit(120s)
  (rig, filters) = each((Rig.vise, Filters {}), (Rig.pins, Filters { back: 20, front: 80 }))
  tab = open_in(rig, "Bog", :sans)
  tab.type("Turn both", "{filters.back}")
  tab.type("Turn front", "{filters.twist()}")
  tab.type(rig.load_label, "40")
  wait(3s)
  scene = Scene(tab, "Bog", :sans, rig, 40)
  (body, scope, drawn_over) = (scene.bench.body, Polariscope(filters), scene.drawn_over())

  // This takes one pixel from each triangle, and the stress at that pixel's middle.
  (places, stresses) = (body.positions.map(point => scene.on_canvas(point)), body.stresses())
  var compared = 0
  for triangle in body.mesh.triangles {
    middle = triangle.middle(places)
    (x, y) = (middle.x.to_int_clamped(), middle.y.to_int_clamped())
    if drawn_over[y * scene.image.width + x] { continue }
    spot = Point(F64(x), F64(y)) + 0.5
    var stress = Stress {}
    for i, edge in triangle.edges() {
      share = edge.segment(places).side_of(spot) / (2.0 * triangle.area(places))
      stress += stresses[triangle.corners()[(i + 2) % 3]].leveled() * share
    }

    expect difference(scene.image.at(x, y), scope.color_of(stress)) <= 12
    compared += 1
  }

  expect compared > 1000

  // Every pixel of rubber is within half a grain of a triangle's side. That leaves the holes.
  var rubber = List.filled(drawn_over.size, false)
  for edge in body.mesh.triangles.flat_map(triangle => triangle.edges()) {
    scene.mark(edit rubber, edge.segment(body.positions), body.grain / 2.0)
  }

  for pixel, color in scene.image.colors {
    if not rubber[pixel] {
      expect color.is_gray() and (drawn_over[pixel] or color == scope.backdrop)
    }
  }
}

fn touch(tab: BrowserTab, finger: Int, from: Point, to: Point) {
  box = tab.bounding_box(canvas())
  tab.finger_down(canvas(), box.width * from.x, box.height * from.y, finger: finger)
  tab.finger_move(canvas(), box.width * to.x, box.height * to.y, finger: finger)
}

// A pinch and a clamp lie on colored rubber. But that turns to its opposite between parallel
// filters, so whatever looks the same there is apparatus.
test "every piece of apparatus is gray" {
  set_time_limit(120s)
  tab = open_in(each(Rig.all), "HI", :sans)
  var covered = 0
  for finger, (tool, from, to) in [
    ("Pinch", Point(0.1, 0.5), Point(0.1, 0.6)),
    ("Snip", Point(0.85, 0.3), Point(0.9, 0.7)),
    ("Pinch", Point(0.37, 0.4), Point(0.37, 0.4)),
    ("Clamp", Point(0.62, 0.5), Point(0.62, 0.5)),
  ] {
    tab.press_in(tool, "enter")
    touch(tab, finger + 1, from, to)
    wait(500ms)
    tab.press_in("Crossed", "enter")
    wait(50ms)
    crossed = photograph(tab)
    tab.press_in("Parallel", "enter")
    wait(50ms)
    parallel = photograph(tab)
    apparatus = List
      .filled_by(crossed.colors.size, pixel => pixel)
      .filter(pixel => crossed.colors[pixel] == parallel.colors[pixel])
      .map(pixel => crossed.colors[pixel])

    // Each tool has added to what's drawn.
    expect apparatus.size > covered + 100 and apparatus.all(color => color.is_gray())
    expect crossed.colors.all(color => color.is_gray()) == (finger < 2)
    covered = apparatus.size
  }
}
