// A piece that the scissors don't reach keeps all of its rubber, and is held just as it was.
import math { tau }
import random { Rng }
import ../lettering/alphabet
import ../lettering/typeface { Typeface }
import ../lettering/word { Word }
import ../lettering/word_helpers { any_padded_pair }
import ../plane/point { Point, Segment }
import ../plane/ring { winding }
import ../rubber/body { Body }
import ../rubber/piece { Piece, pieces_of }
import ./bench { Bench, Hold, holds_on }
import ./clock_helpers { hold }
import ./rig { Rig }
import ./snip_helpers { snip }

// Each corner of each of a piece's triangles, as it was cast and as it lies.
fn rubber_of(piece: Piece, body: Body) -> List<(Point, Point)> {
  own = Set.of(piece.nodes)
  body.mesh.triangles
    .filter(triangle => own.has(triangle.a))
    .flat_map(
      triangle => triangle.corners().map(node => (body.mesh.nodes[node], body.positions[node]))
    )
}

fn Hold.is_on(self, piece: Piece) -> Bool { piece.nodes.any(node => @forces[node] != Point {}) }

fn pulls_on(piece: Piece, holds: [Hold]) -> List<List<Point>> {
  holds.filter(one => one.is_on(piece)).map(one => piece.nodes.map(node => one.forces[node]))
}

// A tap reaches just what's under it. A line reaches what it comes within a triangle of, and what
// hangs by a thread that it crosses.
fn reached_by(line: Segment, body: Body, holds: [Hold]) -> List<Piece> {
  pieces = pieces_of(body)
  under = pieces.filter(piece => {
    winding(piece.rim.map(edge => edge.segment(body.positions)), line.to) > 0
  })

  if line.length() == 0.0 and not under.is_empty() { return under }
  crossed = holds.filter(one => one.thread is some(thread) and thread.crossing(line) is not none)
  pieces.filter(piece => {
    piece.nodes.any(node => line.distance_to(body.positions[node]) < body.grain)
      or crossed.any(thread => thread.is_on(piece))
  })
}

// Snips, and returns what that did to the pieces that it didn't reach.
fn harm_of(edit bench: Bench, line: Segment) -> List<Text> {
  (before, held) = (copy bench.body, holds_on(bench))
  reached = reached_by(line, before, held)
  snip(edit bench, line.from, line.to)
  (left, holds) = (pieces_of(bench.body), holds_on(bench))
  var harm = List<Text>()
  for number, piece in pieces_of(before) {
    if reached.has(piece) { continue }
    same = left.first_where(other => other.bounds == piece.bounds)
    if same is some(now) and rubber_of(now, bench.body) == rubber_of(piece, before) {
      // A clamp or a pair of studs can bridge an earlier cut, and needs rubber at both ends.
      is_bridged = held.any(one => one.is_on(piece) and reached.any(other => one.is_on(other)))
      if not is_bridged and pulls_on(now, holds) != pulls_on(piece, held) {
        harm.push("piece {number} is held differently")
      }
    } else {
      harm.push("piece {number} has lost rubber")
    }
  }

  harm
}

// A word's length sets the size of its triangles.
test "no character is harmed by a line through another" {
  set_time_limit(120s)
  (face, length) = (each(Typeface.all), each(4, 7, 12))
  for others in alphabet.characters.chunks(length - 1) {
    characters = ['I'] + others.list() + List.filled(length - 1 - others.size, Char(' '))
    var bench = Bench(Word { characters }, face, :pins)
    foot = pieces_of(bench.body)[0].bounds
    whole = copy bench.body.mesh
    line = Segment { from: foot.at(Point(-0.5, 0.5)), to: foot.at(Point(0.5, 0.5)) }
    expect (others, harm_of(edit bench, line)) == (others, [])
    expect bench.body.mesh != whole
  }
}

// Where the pins, the studs, the threads' knots and the clamps' pads are.
fn fixings_of(bench: Bench) -> List<Point> {
  bench.fittings().flat_map(fitting => match fitting {
    :pin(place) | :stud(place) => [place].list()
    :thread(line) => [line.to].list()
    :clamp(span) => [span.from, span.at(0.5), span.to].list()
    else => List<Point>()
  })
}

// A tap or a line. It's most often by a fixing, whose rubber it may then cut away.
fn any_line(bench: Bench, edit rng: Rng) -> Segment {
  fixings = fixings_of(bench)
  aims = if fixings.is_empty() or rng.chance(0.2) { bench.body.positions } else { fixings }
  spot =
    aims[rng.below(aims.size)] + (Point(rng.float(), rng.float()) - 0.5) * (2.0 * bench.body.grain)
  angle = tau * rng.float()
  way = Point(angle.cos(), angle.sin()) * (if rng.chance(0.5) { 0.0 } else { 0.3 * rng.float() })
  Segment { from: spot - way, to: spot + way }
}

// Returns the word, and the first harm that came to it.
fn harm_of_snipping(seed: u32) -> (Text, List<Text>) {
  var rng = random.new(seed)
  text = any_padded_pair(edit rng)
  var bench = Bench(Word.read(text), Typeface.all[rng.below(3)], Rig.all[rng.below(3)])
  bench.press(1, :clamp, bench.body.positions[rng.below(bench.body.positions.size)])
  bench.lift(1)
  load = rng.below(101)
  for _ in 0..12 {
    if bench.body.positions.is_empty() { break }
    hold(edit bench, load, 50ms)
    harm = harm_of(edit bench, any_line(bench, edit rng))
    if not harm.is_empty() { return (text, harm) }
  }

  (text, [])
}

test "however a word is snipped, no piece that the scissors don't reach is harmed" (seed: u32) {
  set_time_limit(120s)
  (text, harm) = harm_of_snipping(seed)
  expect (text, harm) == (text, [])
}
