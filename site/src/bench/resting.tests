// What becomes of each piece once nothing is loading it, whatever was done to it before.
import random
import ../lettering/typeface { Typeface }
import ../lettering/word { Word }
import ../light/filters { Filters }
import ../light/polariscope { Polariscope, black }
import ../plane/point { Point }
import ../plane/rect { Rect }
import ../rubber/body { Body }
import ./bench { Bench, ticks_per_second }
import ./rig { Percent, Rig }

// The canvas in a window of 1280 by 800.
const canvas_size = Point(1280.0, 534.0)
const canvas_top = 75.0

// Stops the clock when the page would.
fn hold(edit bench: Bench, load: Percent, time: Duration) {
  bench.adjust(load, canvas_size.x / canvas_size.y)
  for _ in 0..time.ms() * ticks_per_second / 1000 {
    if not bench.is_settled() { bench.tick() }
  }
}

fn snip(edit bench: Bench, from: Point, to: Point) {
  bench.press(9, :snip, from)
  bench.move(9, to)
  bench.lift(9)
  bench.wake()
}

// How far any node is from where it would be, if its piece had only been moved and turned.
fn misfit(piece: [Int], body: Body) -> F64 {
  (cast, now) = (body.mesh.nodes, body.positions)
  var from = Point {}, to = Point {}, turning = Point {}
  for node in piece {
    from += cast[node] / F64(piece.size)
    to += now[node] / F64(piece.size)
  }

  for node in piece {
    turning += (now[node] - to) * (cast[node] - from).conjugate()
  }

  turn = turning.unit()
  piece.map(node => now[node].distance_to(to + (cast[node] - from) * turn)).max() else 0.0
}

// Each way in which a piece isn't at rest. A thousandth of an em is under half a pixel.
fn unrest_of(piece: [Int], body: Body) -> List<Text> {
  (stresses, scope) = (body.stresses(), Polariscope(Filters {}))
  var faults = List<Text>()
  if piece.any(node => scope.color_of(stresses[node].leveled()) != black) { faults.push("is lit") }
  if misfit(piece, body) > 0.001 { faults.push("is out of shape") }
  if piece.any(node => body.velocities[node].length() > 1e-6) { faults.push("is trembling") }
  faults
}

fn unrest(body: Body) -> List<Text> { body.mesh.pieces().flat_map(piece => unrest_of(piece, body)) }

// A word that's snipped at 55%, between two pixels of the window.
fn snipped_word(rig: Rig, face: Typeface, text: Str, from: Point, to: Point) -> Bench {
  var bench = Bench(Word.read(text), face, rig)
  hold(edit bench, 55, 4s)
  ends = [from, to].map(pixel => {
    bench.in_sight().at(Point(pixel.x / canvas_size.x, (pixel.y - canvas_top) / canvas_size.y))
  })

  snip(edit bench, ends[0], ends[1])
  hold(edit bench, 55, 3s)
  bench
}

test "an arm that's slit most of the way through straightens, and its bands crowd at the slit's end" {
  set_time_limit(240s)
  var bench = snipped_word(:threads, :sans, "Happy", Point(986.0, 301.0), Point(925.0, 302.0))
  hold(edit bench, 0, 10s)
  expect unrest(bench.body) == [] and bench.body.mesh.pieces().size == 5

  // The slit's end is the cut node that's farthest to the right.
  whole = Bench(Word.read("Happy"), :sans, :threads).body.mesh.nodes
  end = bench.body.mesh.nodes.filter(node => not whole.has(node)).max_by(node => node.x)
    else panic("the blade missed")

  hold(edit bench, 55, 3s)
  (body, stresses) = (bench.body, bench.body.stresses())
  peak = body.mesh.pieces()[4].max_by(node => stresses[node].orders()) else panic("there's a y")
  expect stresses[peak].orders() > 10.0 and body.mesh.nodes[peak].distance_to(end) < 0.05
}

test "no part of a snipped letter stays crumpled, or stuck to the next" {
  set_time_limit(240s)
  (rig, face, text, from, to) = each(
    (Rig.pins, Typeface.italic, "Glass", Point(961.0, 378.0), Point(797.0, 385.0)),
    (Rig.vise, Typeface.sans, "Rainbow", Point(437.0, 325.0), Point(934.0, 295.0)),
    (Rig.vise, Typeface.sans, "Happy", Point(654.0, 290.0), Point(574.0, 254.0)),
  )

  var bench = snipped_word(rig, face, text, from, to)
  hold(edit bench, 0, 10s)
  expect unrest(bench.body) == []
}

test "serifs that a lean has snagged come free, though another letter has been snipped" {
  set_time_limit(120s)
  var bench = Bench(Word.read("Wyvern"), :italic, :pins)
  foot = Rect.around(bench.body.positions).at(Point(0.97, 0.7))
  snip(edit bench, foot, foot)
  hold(edit bench, 100, 1s)
  hold(edit bench, 0, 10s)
  expect unrest(bench.body) == []
}

// Letters with long thin strokes, which can be wound round each other.
const curly: List<Char> = "@&GSsaeMWEFZzCcgkKЖж35".chars.list()

// One letter, whose parts two fingers have dragged past each other. Spaces take no room, but give
// it a longer word's triangles.
fn wrung(seed: u32) -> Bench {
  var rng = random.new(seed)
  text = "{curly[rng.below(curly.size)]}" + " ".repeat([4, 9][rng.below(2)])
  var bench = Bench(Word.read(text), Typeface.all[rng.below(3)], Rig.all[rng.below(3)])
  for _ in 0..8 {
    spots = List.filled_by(2, _ => bench.body.positions[rng.below(bench.body.positions.size)])
    for finger, spot in spots { bench.press(finger, :pinch, spot) }
    for _ in 0..2 {
      for finger, spot in spots {
        bench.move(finger, spots[1 - finger] * 2.0 - spot + Point(rng.float(), rng.float()) - 0.5)
      }

      bench.wake()
      hold(edit bench, 0, 200ms)
    }
  }

  for finger in 0..2 { bench.lift(finger) }
  bench.wake()
  bench
}

fn unrest_after_wringing(seed: u32) -> List<Text> {
  var bench = wrung(seed)
  hold(edit bench, 0, 10s)
  unrest(bench.body)
}

test "the wringing that once left a letter hooked on itself" {
  set_time_limit(120s)
  expect unrest_after_wringing(each(9, 21, 61, 96, 112, 133)) == []
}
