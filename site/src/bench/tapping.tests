// A tap of the scissors notches the letter that's under it, and harms no other.
import random { Rng }
import ../lettering/typeface { Typeface }
import ../lettering/word { Word }
import ../lettering/word_helpers { any_padded_pair, padded_at_random }
import ../plane/point { Point, Segment }
import ../plane/ring { winding }
import ../rubber/body { Body }
import ./bench { Bench }
import ./clock_helpers { hold }
import ./legibility_helpers { Watch }
import ./snip_helpers { snip }

fn squeezed(text: Str, face: Typeface) -> Bench {
  var watch = Watch(text, face)
  expect watch.hold(55, 500ms) == []
  watch.bench
}

fn shapes_of(body: Body) -> List<List<Point>> {
  body.mesh.pieces().map(piece => piece.map(node => body.mesh.nodes[node]))
}

// The numbers of the pieces that a tap would cut.
fn cut_by_tap(bench: Bench, spot: Point) -> List<Int> {
  var tapped = copy bench
  snip(edit tapped, spot, spot)
  pieces_cut(bench, tapped)
}

fn pieces_cut(bench: Bench, snipped: Bench) -> List<Int> {
  (before, after) = (shapes_of(bench.body), shapes_of(snipped.body))
  List.filled_by(before.size, piece => piece).filter(piece => not after.has(before[piece]))
}

test "a tap beside where two letters touch leaves the other one whole" {
  bench = squeezed("II", :sans)
  expect cut_by_tap(bench, bench.in_sight().middle() - Point(0.05, 0.0)) == [0]
}

test "a tap just inside a hairline notches it" {
  expect cut_by_tap(squeezed("v", :italic), Point(0.5164, -0.4169)) == [0]
}

test "a tap anywhere on any pair of squeezed characters cuts just the piece that's under it" (
  seed: u32,
  face: Typeface,
) {
  set_time_limit(120s)
  var rng = random.new(seed)
  text = any_padded_pair(edit rng)
  bench = squeezed(text, face)
  (body, pieces) = (bench.body, bench.body.mesh.pieces())
  rim = body.rim.map(edge => edge.segment(body.positions))
  for _ in 0..20 {
    triangle = body.mesh.triangles[rng.below(body.mesh.triangles.size)]
    spot = triangle.middle(body.positions)
    cut = cut_by_tap(bench, spot)
    expect (text, spot, cut.size) == (text, spot, 1)

    // Where one piece has sunk into another, the tap is on both.
    expect pieces[cut[0]].has(triangle.a) or winding(rim, spot) > 1
  }
}

// In each of these, one piece's thread runs over another piece.
const stacked: List<Char> = "äëïöüÄÖÜijíéñåčÅÉ!?:;=%йё".chars.list()

fn hung(edit rng: Rng, face: Typeface) -> (Text, Bench) {
  var text = ""
  for _ in 0..2 { text.push_char(stacked[rng.below(stacked.size)]) }
  var bench = Bench(Word.read(padded_at_random(text, edit rng)), face, :threads)
  hold(edit bench, rng.below(101), 200ms)
  (text, bench)
}

fn threads_of(bench: Bench) -> List<Segment> {
  bench.fittings().filter_map(fitting => if fitting is :thread(line) { line } else { none })
}

fn threads_cut(bench: Bench, snipped: Bench) -> List<Segment> {
  hooks = threads_of(snipped).map(thread => thread.from)
  threads_of(bench).filter(thread => not hooks.has(thread.from))
}

fn scatter(edit rng: Rng, width: F64) -> Point { (Point(rng.float(), rng.float()) - 0.5) * width }

// A hand may slide by up to a triangle's side in a tap, and may just miss the piece that it nicks.
test "a tap that notches a piece cuts no other piece's thread" (seed: u32, face: Typeface) {
  set_time_limit(120s)
  var rng = random.new(seed)
  (text, bench) = hung(edit rng, face)
  (body, pieces, threads) = (bench.body, bench.body.mesh.pieces(), threads_of(bench))
  by_threads = body.positions.filter(point => threads.any(line => line.distance_to(point) < 0.04))
  for _ in 0..60 {
    from = by_threads[rng.below(by_threads.size)] + scatter(edit rng, 2.0 * body.grain)
    to = from + scatter(edit rng, if rng.chance(0.3) { 0.0 } else { 1.4 * body.grain })
    var tapped = copy bench
    snip(edit tapped, from, to)
    notched = pieces_cut(bench, tapped)
    for thread in threads_cut(bench, tapped) {
      knot = thread.to.find_nearest(body.positions) else panic("there's rubber")
      is_another = notched.any(piece => not pieces[piece].has(knot))
      expect (text, from, to, is_another) == (text, from, to, false)
    }
  }
}

test "a drawn line cuts every thread that it crosses" (seed: u32, face: Typeface) {
  set_time_limit(120s)
  var rng = random.new(seed)
  (text, bench) = hung(edit rng, face)
  threads = threads_of(bench)
  for _ in 0..20 {
    spot = threads[rng.below(threads.size)].at(0.05 + 0.9 * rng.float())
    way = scatter(edit rng, 1.0).unit() * (0.51 * bench.body.grain + 0.4 * rng.float().powi(3))
    line = Segment { from: spot - way, to: spot + way }
    var snipped = copy bench
    snip(edit snipped, line.from, line.to)
    cut = threads_cut(bench, snipped)
    missed = threads.filter(thread => thread.crossing(line) is not none and not cut.has(thread))
    expect (text, line, missed) == (text, line, [])
  }
}

test "the shortest line cuts a thread over the bare table" {
  var bench = Bench(Word.read("I"), :sans, :threads)
  spot = threads_of(bench)[0].at(0.5)
  snip(edit bench, spot - Point(0.002, 0.0), spot + Point(0.002, 0.0))
  expect threads_of(bench) == []
}
