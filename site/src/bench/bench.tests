import ../lettering/alphabet
import ../plane/ring { winding }
import ../rubber/element { orders_per_stress }
import ../rubber/shape_helpers { orders_at, peak_orders }
import ./clock_helpers { hold }
import ./snip_helpers { snip }

fn bench_of(text: Str, rig: Rig, face: Typeface = :sans) -> Bench {
  Bench(Word.read(text), face, rig)
}

// Has contact worked out afresh, from how the rubber lies now.
pub fn forget_contacts(edit bench: Bench) {
  bench.contacts.forget()
  bench.wake()
}

// A seat, a pin, a thread, a pair of studs or the hands, with the force that it puts on each node.
pub data Hold { forces: List<Point>, thread: Segment? = none }

// The rubber is first moved a little, so that every one of them has to pull.
pub fn holds_on(bench: Bench) -> List<Hold> {
  places = bench.body.positions.map(point => point + Point(0.01, 0.3))
  moved = Body.posed(bench.body.mesh, places, bench.body.grain)
  var holds = List<Hold>(), seats = copy bench.seats, hands = copy bench.hands
  for edit seat in seats {
    var body = copy moved
    seat.act(edit body, Squeeze {})
    holds.push(Hold { forces: body.forces })
  }

  for carriage in bench.carriages {
    var body = copy moved
    carriage.act(edit body, Squeeze {})
    holds.push(Hold { forces: body.forces })
  }

  for mount in bench.mounts {
    var body = copy moved
    mount.act(edit body)
    thread = if mount.fitting(bench.body) is :thread(line) { some(line) } else { none }
    holds.push(Hold { forces: body.forces, thread })
  }

  var body = copy moved
  hands.act(edit body)
  holds + [Hold { forces: body.forces }]
}

fn peak_by_piece(body: Body) -> List<F64> {
  stresses = body.stresses()
  body.mesh.pieces().map(piece => piece.map(node => stresses[node].orders()).max() else 0.0)
}

// Whether any rubber lies more than half a grain deep in other rubber.
fn is_tangled(body: Body) -> Bool {
  rim = body.rim.map(edge => edge.segment(body.positions))
  body.positions.any(point => {
    winding(rim, point) > 1 and rim.all(edge => edge.distance_to(point) > body.grain / 2.0)
  })
}

test "no rig stresses a word until there's a load" {
  var bench = bench_of("Ti.é", each(Rig.all), each(Typeface.all))
  hold(edit bench, 0, 200ms)
  expect peak_orders(bench.body) < 1e-6
}

// A word's length sets the size of its triangles.
test "no character presses on itself or its neighbor as it's cast" {
  set_time_limit(120s)
  (face, length) = (each(Typeface.all), each(4, 7, 12))
  for characters in alphabet.characters.chunks(length) {
    var bench = Bench(Word { characters: characters.list() }, face, :pins)
    hold(edit bench, 0, 10ms)
    expect (characters, peak_orders(bench.body) < 1e-6) == (characters, true)
  }
}

test "a full load lights every letter, and taking it off leaves them dark" {
  set_time_limit(120s)
  var bench = bench_of("ROW", each(Rig.all))
  hold(edit bench, 100, 1s)
  expect peak_by_piece(bench.body).all(orders => orders > 3.0) and not is_tangled(bench.body)

  // A bench that looked settled too soon would stir again, so the clock is kept going.
  hold(edit bench, 0, 8s, stops_once_settled: false)
  expect bench.is_settled() and peak_orders(bench.body) < 0.0005
}

test "a hanging stem carries the weight of the rubber below" {
  var bench = bench_of("I", :threads)
  hold(edit bench, 100, 5s)

  // The rim's nodes are a little heavier than their share of the area.
  expected = orders_per_stress * Rig.threads.weight(100).y * 0.3
  expect expected < orders_at(bench.body, 0.186, -0.3) < 1.25 * expected
}

test "a letter has a pin for each foot, and a thread for each shoulder" {
  expect ["I", "H", "T", "A", "i"].map(text => bench_of(text, :pins).mounts.size) == [1, 2, 1, 2, 2]
  expect ["I", "H", "T", "A"].map(text => bench_of(text, :threads).mounts.size) == [1, 2, 2, 1]
}

test "stress leaps to the letter that a bent one touches, and to no other" {
  var bench = bench_of("III", :pins)
  top = bench.word_bounds.at(Point(0.5, 0.1))
  bench.press(1, :pinch, top)
  bench.move(1, top + Point(0.2, 0.0))
  hold(edit bench, 0, 1s)
  peaks = peak_by_piece(bench.body)
  expect peaks[0] < 1e-6 and peaks[1] > 3.0 and peaks[2] > 1.0
}

test "a flick sets every letter ringing" {
  var bench = bench_of("LO", each(Rig.all))
  bench.flick()
  hold(edit bench, 0, 50ms)
  expect peak_by_piece(bench.body).all(orders => orders > 1.0)
}

test "a letter that's cut in two keeps its pin, and stays dark" {
  var bench = bench_of("I", :pins)
  word = bench.word_bounds
  snip(edit bench, word.at(Point(-0.5, 0.83)), word.at(Point(1.5, 0.83)))
  hold(edit bench, 0, 200ms)
  expect bench.body.mesh.pieces().size == 2 and bench.mounts.size == 1
  expect peak_orders(bench.body) < 1e-6
}

test "a letter whose thread is cut falls to the foot of the screen" {
  var bench = bench_of("I", :threads)
  word = bench.word_bounds
  snip(edit bench, word.at(Point(-0.5, -0.2)), word.at(Point(1.5, -0.2)))
  hold(edit bench, 50, 3s)
  expect Rect.around(bench.body.positions).bottom.is_near(bench.in_sight().bottom, 0.01)
}

test "a letter that's notched in the vise stays upright and lit" {
  var bench = bench_of("Tip", :vise)
  hold(edit bench, 55, 500ms)
  word = bench.word_bounds
  snip(edit bench, word.at(Point(0.8, 0.1)), word.at(Point(0.8, 0.3)))
  hold(edit bench, 55, 1s)
  expect bench.seats.size == 3 and bench.carriages.size == 3
  expect Rect.around(bench.body.positions).height() > 0.9 * bench.word_bounds.height()
  expect peak_by_piece(bench.body)[3] > 3.0
}

test "a cut thread drops its own letter, and no other" {
  var bench = bench_of("I I", :threads)
  word = bench.word_bounds
  snip(edit bench, word.at(Point(-0.2, -0.2)), word.at(Point(0.4, -0.2)))
  hold(edit bench, 50, 1s)
  drops = bench.body.mesh.pieces().map(piece => {
    bench.body.positions[piece[0]].y - bench.body.mesh.nodes[piece[0]].y
  })

  expect drops[0] > 0.3 and drops[1] < 0.05
}

test "a thread doesn't jump to a part that was cut loose, when a tap takes the rubber at its knot" {
  var bench = bench_of("I", :threads)
  :thread(thread) = bench.mounts[0].fitting(bench.body) else panic("it's hanging")
  (below, above) = (thread.to + Point(0.0, 0.001), thread.to - Point(0.0, 0.014))
  snip(edit bench, below - Point(0.3, 0.0), below + Point(0.3, 0.0))
  snip(edit bench, above, above)
  hold(edit bench, 50, 3s)
  stem = bench.body.mesh.pieces().max_by(piece => piece.size) else panic("there's rubber")
  foot = Rect.around(stem.map(node => bench.body.positions[node])).bottom
  expect foot.is_near(bench.in_sight().bottom, 0.01)
}

test "a hand can carry a hanging letter out of its seat, and it goes back when it's let go" {
  var bench = bench_of("I", :threads)
  middle = bench.word_bounds.middle()
  bench.press(1, :pinch, middle)
  bench.move(1, middle + Point(0.3, -0.3))
  hold(edit bench, 0, 1s)
  expect Rect.around(bench.body.positions).middle().distance_to(middle) > 0.3
  bench.lift(1)
  hold(edit bench, 0, 3s)
  expect Rect.around(bench.body.positions).middle().distance_to(middle) < 0.01
}

test "a poke and a drag each light a letter, in every rig" {
  var bench = bench_of("T", each(Rig.all))

  // The first is on the bare table above the T's arm, and the second is on the arm.
  bench.press(1, :pinch, bench.word_bounds.at(Point(0.1, each(-0.2, 0.1))))
  bench.move(1, bench.word_bounds.at(Point(0.1, 0.8)))
  hold(edit bench, 0, 300ms)
  expect peak_orders(bench.body) > 3.0
}

test "a letter that's held against the next goes on pressing it, however long it's left" {
  var bench = bench_of("II", :pins)
  top = bench.word_bounds.at(Point(0.25, 0.1))
  bench.press(1, :clamp, top)
  bench.move(1, top + Point(0.1, 0.0))
  bench.lift(1)
  hold(edit bench, 0, 3s)
  expect peak_by_piece(bench.body)[1] > 1.0
}
