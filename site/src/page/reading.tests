// Reads an unloaded word off the canvas, by comparing what's drawn there with the fonts. It knows
// nothing of how a word is outlined, spaced or cast.
import test_tabs { wait }
import ../lettering/truetype { Font, Knot }
import ../plane/point { Point }
import ../plane/rect { Rect }
import ./album_helpers { photograph }
import ./png_helpers { Image }
import ./setup_helpers { open_unloaded }

with test_tabs

const sans_file: [u8] = embed "../lettering/fonts/DejaVuSans-Bold.ttf"
const serif_file: [u8] = embed "../lettering/fonts/DejaVuSerif-Bold.ttf"
const italic_file: [u8] = embed "../lettering/fonts/DejaVuSerif-BoldItalic.ttf"

// Points along a character's curves, in the font's units but with y pointing down.
data Pattern { face: Text, character: Char, points: List<Point> }

const known: List<Char> =
  "ABCDEFGHIJKLMNOPQRSTUVWXYZabcdefghijklmnopqrstuvwxyz0123456789&éèêÖØΦЖЯжя".chars.list()

fn patterns() -> List<Pattern> {
  faces = [("Sans", Font(sans_file)), ("Serif", Font(serif_file)), ("Italic", Font(italic_file))]
  faces.flat_map(((face, font)) => known.map(character => {
    contours = font.contours_of(character) else panic("the font has them all")
    Pattern { face, character, points: contours.filter(knots => knots.size > 2).flat_map(traced) }
  }))
}

// A knot that's on the curve is treated as a bend that has no length.
fn traced(knots: List<Knot>) -> List<Point> {
  places = knots.map(knot => Point(F64(knot.x), -F64(knot.y)))
  var points = List<Point>()
  for i, here in places {
    (before, after) = ((i - 1).floor_mod(knots.size), (i + 1) % knots.size)
    from = if knots[before].is_on_curve { places[before] } else { (here + places[before]) / 2.0 }
    to = if knots[after].is_on_curve { places[after] } else { (here + places[after]) / 2.0 }
    for share in [0.0, 0.25, 0.5, 0.75] {
      if not knots[i].is_on_curve {
        points.push(here + (from - here) * (1.0 - share).powi(2) + (to - here) * share.powi(2))
      } else if knots[after].is_on_curve {
        points.push(here + (to - here) * share)
      }
    }
  }

  points
}

fn Image.is_inked(self, pixel: Int) -> Bool { @colors[pixel].green > 25 }

// Marks and returns the unmarked pixels that are joined to one, through those that pass a test.
fn Image.flood(self, start: Int, edit marked: [Bool], passes: fn(Int) -> Bool) -> List<Int> {
  var found: List<Int> = [start], done = 0
  marked[start] = true
  while done < found.size {
    for next in [-1, 1, -@width, @width].map(step => found[done] + step) {
      if not (0 <= next < marked.size) or marked[next] or not passes(next) { continue }
      marked[next] = true
      found.push(next)
    }

    done += 1
  }

  found
}

// A letter, with its dot or accent. `holes` counts the bare patches that its rubber encloses.
data Shape { bounds: Rect, pieces: Int, holes: Int }

// Where a pin meets a hairline, they can shut in a few pixels.
const smallest_patch = 30

fn Image.shapes(self) -> List<Shape> {
  var marked = List.filled(@colors.size, false), pieces = List<Shape>()
  _ = @flood(0, edit marked, pixel => not @is_inked(pixel))
  var counted = copy marked
  for start in 0..marked.size {
    if marked[start] { continue }
    pixels = @flood(start, edit marked, _ => true)
    var patches = 0
    for pixel in pixels {
      if counted[pixel] or @is_inked(pixel) { continue }
      patch = @flood(pixel, edit counted, other => not @is_inked(other))
      if patch.size >= smallest_patch { patches += 1 }
    }

    // One patch is the rubber itself. The middle of a hairline is half a pixel in from its side.
    places = pixels.map(pixel => Point(F64(pixel % @width), F64(pixel / @width)))
    pieces.push(Shape {
      bounds: Rect.around(places).grown(-0.5, -0.5),
      pieces: 1,
      holes: patches - 1,
    })
  }

  with_marks_joined(pieces)
}

fn with_marks_joined(pieces: [Shape]) -> List<Shape> {
  least_height = 0.45 * (pieces.map(piece => piece.bounds.height()).max() else 0.0)
  var letters = pieces.filter(piece => piece.bounds.height() >= least_height)
  letters.sort_by(letter => letter.bounds.middle().x)
  for mark in pieces.filter(piece => piece.bounds.height() < least_height) {
    nearest =
      mark.bounds.middle().find_nearest(letters.map(letter => letter.bounds.at(Point(0.5, 0.2))))
    edit letter = letters[nearest else panic("a mark has a letter")]
    corners =
      [letter.bounds, mark.bounds].flat_map(rect => [rect.at(Point {}), rect.at(Point(1.0, 1.0))])
    letter.bounds = Rect.around(corners)
    letter.pieces += 1
    letter.holes += mark.holes
  }

  letters
}

// A character that's been recognized. Its baseline and the size of its em are in pixels.
data Reading { face: Text, character: Char, baseline: F64, em: F64 }

// Every pattern that's as wide as a shape, once it's as tall, and is then drawn all the way round.
fn Image.readings(self, shape: Shape, among: [Pattern]) -> List<Reading> {
  among.filter_map(pattern => {
    own = Rect.around(pattern.points)
    scale = shape.bounds.height() / own.height()
    origin = shape.bounds.middle() - own.middle() * scale
    if (own.width() * scale - shape.bounds.width()).abs() > 3.0 { return none }
    if not pattern.points.all(point => @has_ink_near(origin + point * scale)) { return none }
    Reading {
      face: pattern.face,
      character: pattern.character,
      baseline: origin.y,
      em: 2048.0 * scale,
    }
  })
}

fn Image.has_ink_near(self, point: Point) -> Bool {
  middle = point.y.round().to_int_clamped() * @width + point.x.round().to_int_clamped()
  steps = [-2, -1, 0, 1, 2]
  steps.any(down => steps.any(across => @is_inked(middle + down * @width + across)))
}

// Each has one digit for each letter's pieces, and another for its holes, as they were counted by
// eye.
const words: List<(Text, Text, Text)> = [
  ("Bagé8", "11121", "21112"),
  ("Qi", "12", "10"),
  ("ÖΦЖя 4 pest&", "3111111111", "1201111001"),
]

test "the canvas shows the typed letters, with their holes, in the chosen typeface" {
  set_time_limit(120s)
  face = each("Sans", "Serif", "Italic")
  tab = open_unloaded("x")
  tab.resize(1600, 900)
  tab.click("Pinned")
  among = patterns()
  for i, (text, pieces, holes) in words {
    tab.type("Your word", text)

    // The first word is typed before its typeface is chosen, and the others after.
    if i == 0 { tab.click(face) }
    wait(100ms)
    image = photograph(tab)
    shapes = image.shapes()
    read = shapes.flat_map(shape => image.readings(shape, among))
    expect read.map(letter => "{letter.character}").join("") == text.replace(" ", "")
    expect read.size == shapes.size and read.all(letter => letter.face == face)
    expect read.all(letter => letter.baseline.is_near(read[0].baseline, 2.0))
    expect read.all(letter => letter.em.is_near(read[0].em, 0.03 * read[0].em))
    expect shapes.map(shape => "{shape.pieces}").join("") == pieces
    expect shapes.map(shape => "{shape.holes}").join("") == holes

    // Only a space leaves a wide gap.
    for at in 1..shapes.size {
      is_wide = shapes[at].bounds.left - shapes[at - 1].bounds.right > 0.15 * read[0].em
      expect is_wide == text.contains(" {read[at].character}")
    }
  }
}
