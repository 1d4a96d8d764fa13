// A tap of the scissors notches the letter that's under it, and no other.
import ../lettering/typeface { Typeface }
import ../plane/point { Point }
import ../rubber/body { Body }
import ./bench { Bench }
import ./watching { Watch }

fn squeezed(text: Str, face: Typeface) -> Bench {
  var watch = Watch(text, face)
  expect watch.hold(55, 500ms) == []
  watch.bench
}

fn shapes_of(body: Body) -> List<List<Point>> {
  body.mesh.pieces().map(piece => piece.map(node => body.mesh.nodes[node]))
}

// The numbers of the pieces that a tap would cut.
fn cut_by_tap(bench: Bench, spot: Point) -> List<Int> {
  var tapped = copy bench
  tapped.press(1, :snip, spot)
  tapped.lift(1)
  (before, after) = (shapes_of(bench.body), shapes_of(tapped.body))
  List.filled_by(before.size, piece => piece).filter(piece => not after.has(before[piece]))
}

test "a tap beside where two letters touch leaves the other one whole" {
  bench = squeezed("II", :sans)
  expect cut_by_tap(bench, bench.in_sight().middle() - Point(0.05, 0.0)) == [0]
}

test "a tap just inside a hairline notches it" {
  expect cut_by_tap(squeezed("v", :italic), Point(0.5164, -0.4169)) == [0]
}
