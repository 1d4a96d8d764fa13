// A tap of the scissors notches the letter that's under it, and no other.
import random
import ../lettering/alphabet
import ../lettering/typeface { Typeface }
import ../plane/point { Point }
import ../plane/ring { winding }
import ../rubber/body { Body }
import ./bench { Bench }
import ./watching { Watch }

fn squeezed(text: Str, face: Typeface) -> Bench {
  var watch = Watch(text, face)
  expect watch.hold(55, 500ms) == []
  watch.bench
}

fn shapes_of(body: Body) -> List<List<Point>> {
  body.mesh.pieces().map(piece => piece.map(node => body.mesh.nodes[node]))
}

// The numbers of the pieces that a tap would cut.
fn cut_by_tap(bench: Bench, spot: Point) -> List<Int> {
  var tapped = copy bench
  tapped.press(1, :snip, spot)
  tapped.lift(1)
  (before, after) = (shapes_of(bench.body), shapes_of(tapped.body))
  List.filled_by(before.size, piece => piece).filter(piece => not after.has(before[piece]))
}

test "a tap beside where two letters touch leaves the other one whole" {
  bench = squeezed("II", :sans)
  expect cut_by_tap(bench, bench.in_sight().middle() - Point(0.05, 0.0)) == [0]
}

test "a tap just inside a hairline notches it" {
  expect cut_by_tap(squeezed("v", :italic), Point(0.5164, -0.4169)) == [0]
}

// Spaces at the end take no room, but give it a longer word's triangles.
test "a tap anywhere on any pair of squeezed characters cuts just the piece that's under it" (
  seed: u32,
  face: Typeface,
) {
  set_time_limit(120s)
  var rng = random.new(seed), text = ""
  for _ in 0..2 {
    text.push_char(alphabet.characters[1 + rng.below(alphabet.characters.size - 1)])
  }

  bench = squeezed(text + " ".repeat([0, 4, 9][rng.below(3)]), face)
  (body, pieces) = (bench.body, bench.body.mesh.pieces())
  rim = body.rim.map(edge => edge.segment(body.positions))
  for _ in 0..20 {
    triangle = body.mesh.triangles[rng.below(body.mesh.triangles.size)]
    spot = triangle.middle(body.positions)
    cut = cut_by_tap(bench, spot)
    expect (text, spot, cut.size) == (text, spot, 1)

    // Where one piece has sunk into another, the tap is on both.
    expect pieces[cut[0]].has(triangle.a) or winding(rim, spot) > 1
  }
}
