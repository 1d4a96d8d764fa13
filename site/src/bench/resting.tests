// What becomes of each piece once nothing is loading it, whatever was done to it before.
import random
import ../lettering/alphabet
import ../lettering/typeface { Typeface }
import ../lettering/word { Word }
import ../lettering/word_helpers { padded, padded_at_random }
import ../light/filters { Filters }
import ../light/polariscope { Polariscope, black }
import ../plane/point { Point }
import ../plane/rect { Rect }
import ../rubber/body { Body }
import ./bench { Bench, forget_contacts }
import ./clock_helpers { hold }
import ./rig { Percent, Rig }
import ./snip_helpers { snip, snip_anywhere, snip_pixels }
import ./tangle_helpers { deepest_overlap, holes_of }

// How far any node is from where it would be, if its piece had only been moved and turned.
fn misfit(piece: [Int], body: Body) -> F64 {
  (cast, now) = (body.mesh.nodes, body.positions)
  var from = Point {}, to = Point {}, turning = Point {}
  for node in piece {
    from += cast[node] / F64(piece.size)
    to += now[node] / F64(piece.size)
  }

  for node in piece {
    turning += (now[node] - to) * (cast[node] - from).conjugate()
  }

  turn = turning.unit()
  piece.map(node => now[node].distance_to(to + (cast[node] - from) * turn)).max() else 0.0
}

// Each way in which a piece isn't at rest. A thousandth of an em is under half a pixel.
fn unrest_of(piece: [Int], body: Body) -> List<Text> {
  (stresses, scope) = (body.stresses(), Polariscope(Filters {}))
  var faults = List<Text>()
  if piece.any(node => scope.color_of(stresses[node].leveled()) != black) { faults.push("is lit") }
  if misfit(piece, body) > 0.001 { faults.push("is out of shape") }
  if piece.any(node => body.velocities[node].length() > 1e-6) { faults.push("is trembling") }
  faults
}

fn unrest(body: Body) -> List<Text> { body.mesh.pieces().flat_map(piece => unrest_of(piece, body)) }

// A word that's snipped at 55%, between two pixels of the window.
fn snipped_word(rig: Rig, face: Typeface, text: Str, from: Point, to: Point) -> Bench {
  var bench = Bench(Word.read(text), face, rig)
  hold(edit bench, 55, 4s)
  snip_pixels(edit bench, from, to)
  hold(edit bench, 55, 3s)
  bench
}

test "an arm that's slit most of the way through straightens, and its bands crowd at the slit's end" {
  set_time_limit(240s)
  var bench = snipped_word(:threads, :sans, "Happy", Point(986.0, 301.0), Point(925.0, 302.0))
  hold(edit bench, 0, 10s)
  expect unrest(bench.body) == [] and bench.body.mesh.pieces().size == 5

  // The slit's end is the cut node that's farthest to the right.
  whole = Bench(Word.read("Happy"), :sans, :threads).body.mesh.nodes
  end = bench.body.mesh.nodes.filter(node => not whole.has(node)).max_by(node => node.x)
    else panic("the blade missed")

  hold(edit bench, 55, 3s)
  (body, stresses) = (bench.body, bench.body.stresses())
  peak = body.mesh.pieces()[4].max_by(node => stresses[node].orders()) else panic("there's a y")
  expect stresses[peak].orders() > 10.0 and body.mesh.nodes[peak].distance_to(end) < 0.05
}

test "no part of a snipped letter stays crumpled, or stuck to the next" {
  set_time_limit(240s)
  (rig, face, text, from, to) = each(
    (Rig.pins, Typeface.italic, "Glass", Point(961.0, 378.0), Point(797.0, 385.0)),
    (Rig.vise, Typeface.sans, "Rainbow", Point(437.0, 325.0), Point(934.0, 295.0)),
    (Rig.vise, Typeface.sans, "Happy", Point(654.0, 290.0), Point(574.0, 254.0)),
  )

  var bench = snipped_word(rig, face, text, from, to)
  hold(edit bench, 0, 10s)
  expect unrest(bench.body) == []
}

test "serifs that a lean has snagged come free, though another letter has been snipped" {
  set_time_limit(120s)
  var bench = Bench(Word.read("Wyvern"), :italic, :pins)
  foot = Rect.around(bench.body.positions).at(Point(0.97, 0.7))
  snip(edit bench, foot, foot)
  hold(edit bench, 100, 1s)
  hold(edit bench, 0, 10s)
  expect unrest(bench.body) == []
}

test "a clamp on one letter doesn't keep the others snagged" {
  set_time_limit(120s)
  var bench = Bench(Word.read("Wyvern"), :italic, :pins)
  hold(edit bench, 100, 1s)
  bench.press(1, :clamp, Rect.around(bench.body.mesh.nodes).at(Point(0.97, 0.7)))
  bench.lift(1)
  hold(edit bench, 0, 10s)
  is_lit = bench.body.mesh.pieces().map(piece => unrest_of(piece, bench.body) != [])
  expect is_lit == [false, false, false, false, false, true]
}

test "a slit that a neighbor presses shut doesn't slip through itself" {
  set_time_limit(120s)
  var bench = Bench(Word.read("II"), :sans, :pins)
  word = Rect.around(bench.body.positions)
  snip(edit bench, word.at(Point(1.1, 0.6)), word.at(Point(0.65, 0.6)))
  hold(edit bench, 0, 2s)
  bench.press(1, :clamp, word.at(Point(0.25, 0.1)))
  bench.move(1, word.at(Point(1.25, 0.1)))
  bench.lift(1)
  bench.wake()
  hold(edit bench, 0, 3s)
  expect unrest_of(bench.body.mesh.pieces()[1], bench.body).has("is out of shape")
  expect deepest_overlap(bench.body) < 0.3
}

test "the clock doesn't stop while a letter is still nudging a cut one out of its place" {
  set_time_limit(120s)
  var bench = Bench(Word.read(padded("Sbл", 4)), :italic, :vise)
  hold(edit bench, 100, 1s)
  snip(edit bench, Point(0.75, -0.14), Point(-0.03, 0.18))
  hold(edit bench, 100, 2s)
  hold(edit bench, 0, 10s)
  expect unrest(bench.body) == []
}

// Letters with long thin strokes, which can be wound round each other.
const curly: List<Char> = "@&GSsaeMWEFZzCcgkKЖж35".chars.list()

// One letter, whose parts two fingers have dragged past each other.
fn wrung(seed: u32) -> Bench {
  var rng = random.new(seed)
  letter = curly[rng.below(curly.size)]
  text = padded_at_random("{letter}", edit rng, choices: [4, 9])
  var bench = Bench(Word.read(text), Typeface.all[rng.below(3)], Rig.all[rng.below(3)])
  for _ in 0..8 {
    spots = List.filled_by(2, _ => bench.body.positions[rng.below(bench.body.positions.size)])
    for finger, spot in spots { bench.press(finger, :pinch, spot) }
    for _ in 0..2 {
      for finger, spot in spots {
        bench.move(finger, spots[1 - finger] * 2.0 - spot + Point(rng.float(), rng.float()) - 0.5)
      }

      bench.wake()
      hold(edit bench, 0, 200ms)
    }
  }

  for finger in 0..2 { bench.lift(finger) }
  bench.wake()
  bench
}

// Whether a piece lies against another, or against the jaws or the edge of the screen.
fn is_touched(piece: [Int], bench: Bench) -> Bool {
  (body, own) = (bench.body, Set.of(piece))
  var walls = bench.in_sight()
  for fitting in bench.fittings() {
    if fitting is :vise(jaws) { walls = jaws }
  }

  gap = 0.05 * body.grain
  room = walls.grown(-gap, -gap)
  piece.any(node => room.nearest_to(body.positions[node]) != body.positions[node])
    or body.rim.any(edge => {
      side = edge.segment(body.positions)
      body.rim.any(other => {
        side.distance_to(body.positions[other.from]) < gap
          and own.has(edge.from) != own.has(other.from)
      })
    })
}

// Takes the load off for ten seconds, and returns what's wrong then. A piece is excused if it's
// wedged, or has only just slid free.
fn faults_at_rest(edit bench: Bench) -> List<Text> {
  pieces = bench.body.mesh.pieces()
  var was_touched = List.filled(pieces.size, false), faults = List<Text>()
  hold(edit bench, 0, 5s)
  for _ in 0..5 {
    for i, piece in pieces {
      if unrest_of(piece, bench.body) != [] and is_touched(piece, bench) { was_touched[i] = true }
    }

    hold(edit bench, 0, 1s)
  }

  for i, piece in pieces {
    if not was_touched[i] { faults.append(unrest_of(piece, bench.body)) }
  }

  if deepest_overlap(bench.body) > 0.5 { faults.push("is tangled") }
  if unrest(bench.body) != [] and is_clinging(bench) { faults.push("is clinging") }
  faults
}

// A real wedge is in how the pieces lie, so it doesn't depend on how they came to touch.
fn is_clinging(bench: Bench) -> Bool {
  var plain = copy bench, forgetful = copy bench
  forget_contacts(edit forgetful)
  hold(edit plain, 0, 6s)
  hold(edit forgetful, 0, 6s)
  unrest(plain.body) != [] and unrest(forgetful.body) == []
}

// A letter with a hole may stay hooked, since it has to keep its hole.
fn faults_after_wringing(seed: u32) -> List<Text> {
  var bench = wrung(seed)
  if holes_of(bench.body).is_empty() {
    faults_at_rest(edit bench)
  } else {
    spoiled_holes(edit bench)
  }
}

// What first goes wrong with a hole, while a wrung letter comes back into shape.
fn spoiled_holes(edit bench: Bench) -> List<Text> {
  holes = holes_of(bench.body)
  for _ in 0..120 {
    hold(edit bench, 0, 25ms)
    faults = holes.flat_map(hole => hole.faults(bench.body))
    if not faults.is_empty() { return faults }
  }

  []
}

test "however a letter is wrung, it keeps its holes, and comes unhooked if it has none" (
  seed: u32,
) {
  set_time_limit(120s)
  expect faults_after_wringing(seed) == []
}

test "the wringing that once left a letter hooked on itself" {
  set_time_limit(120s)
  expect faults_after_wringing(each(61, 112)) == []
}

test "an @ that's hooked round its bowl never slips through its own hole" {
  set_time_limit(120s)
  expect faults_after_wringing(each(9, 21, 39, 96, 100, 133, 220)) == []
}

// Returns the word, and what went wrong.
fn faults_after_snipping(seed: u32) -> (Text, List<Text>) {
  var rng = random.new(seed), text = ""
  for _ in 0..=rng.below(3) {
    choices = if rng.chance(0.5) { curly } else { alphabet.characters }
    text.push_char(choices[rng.below(choices.size)])
  }

  text = padded_at_random(text, edit rng)
  var bench = Bench(Word.read(text), Typeface.all[rng.below(3)], Rig.all[rng.below(3)])
  load: Percent = if rng.chance(0.3) { 100 } else { rng.below(101) }
  hold(edit bench, load, 500ms)
  for _ in 0..=rng.below(5) {
    if bench.body.positions.is_empty() { break }
    snip_anywhere(edit bench, edit rng)
    hold(edit bench, load, 100ms * (1 + rng.below(10)))
  }

  (text, faults_at_rest(edit bench))
}

test "however a word is snipped, each piece that isn't wedged is dark, still and in shape with no load" (
  seed: u32,
) {
  set_time_limit(120s)
  (text, faults) = faults_after_snipping(seed)
  expect (text, faults) == (text, [])
}

test "the snipping that once left a piece lit, limp, trembling, tangled or clinging" {
  set_time_limit(120s)
  expect faults_after_snipping(each(0, 2, 20, 23, 67, 68, 78, 87)).1 == []
}
