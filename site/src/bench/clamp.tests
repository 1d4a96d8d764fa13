import math { pi }
import random { Rng }
import ../lettering/typeface { Typeface }
import ../lettering/word { Word }
import ../lettering/word_helpers { any_padded_pair }
import ./bench { Bench }
import ./clock_helpers { hold }
import ./rig { Rig }

fn spans_on(bench: Bench) -> List<Segment> {
  bench.fittings().filter_map(fitting => if fitting is :clamp(span) { span } else { none })
}

// Up to four clamps, close together. They start as pinches, which a thaw can leave in a pile.
fn crowded(edit rng: Rng) -> Bench {
  word = Word.read(any_padded_pair(edit rng))
  var bench = Bench(word, Typeface.all[rng.below(3)], Rig.all[rng.below(3)])
  points = copy bench.body.positions
  heart = points[rng.below(points.size)]
  near = points.filter(point => point.distance_to(heart) < 0.25)
  for finger in 0..=rng.below(4) { bench.press(finger, :pinch, near[rng.below(near.size)]) }
  bench.clamp_pinches()
  hold(edit bench, rng.below(101), 100ms)
  bench
}

// How far a place is along a span from its middle, and how far toward the top of the bow.
fn place_by(span: Segment, offset: Point) -> Point { span.at(0.5) + offset * span.direction() }

// A place on a pad, on the wire, or inside the bow.
fn any_place_on(span: Segment, edit rng: Rng) -> Point {
  (reach, angle, share) = (span.length() / 2.0 + 0.022, pi * rng.float(), 0.999 * rng.float())
  way = Point(angle.cos(), angle.sin())
  place_by(span, match rng.below(4) {
    0 => Point(reach, 0.0) + way * way * (0.022 * share)
    1 => Point(-reach, 0.0) + way * way * (0.022 * share)
    2 => way * (reach - 0.009 + 0.018 * share)
    else => way * (reach * share)
  })
}

fn is_on(span: Segment, place: Point) -> Bool {
  (reach, offset) =
    (span.length() / 2.0 + 0.022, (place - span.at(0.5)) * span.direction().conjugate())
  (offset.y >= 0.0 and offset.length() <= reach + 0.009)
    or (offset.x.abs() <= reach and offset.y.abs() <= 0.022)
    or Point(offset.x.abs() - reach, offset.y).length() <= 0.022
}

fn spans_after_press(bench: Bench, place: Point) -> List<Segment> {
  var pressed = copy bench
  pressed.press(9, :clamp, place)
  pressed.lift(9)
  spans_on(pressed)
}

test "a press takes off just the clamp that it's on, or of several, the one whose middle is nearest" (
  seed: u32,
) {
  set_time_limit(120s)
  var rng = random.new(seed)
  bench = crowded(edit rng)
  spans = spans_on(bench)
  for span in spans {
    for _ in 0..20 {
      place = any_place_on(span, edit rng)
      under = spans.filter(other => is_on(other, place))
      nearest = under.min_by(other => other.at(0.5).distance_to(place)) else panic("it's on one")
      var left = copy spans
      _ = left.remove(spans.find(nearest) else panic("it's one of them"))
      expect spans_after_press(bench, place) == left
    }
  }
}

test "a press on rubber that's well clear of every clamp puts one on, and takes none off" (
  seed: u32,
) {
  set_time_limit(120s)
  var rng = random.new(seed)
  bench = crowded(edit rng)
  (body, spans) = (bench.body, spans_on(bench))
  for _ in 0..10 {
    place = body.mesh.triangles[rng.below(body.mesh.triangles.size)].middle(body.positions)
    if spans.any(span => span.at(0.5).distance_to(place) < span.length() / 2.0 + 0.1) { continue }
    after = spans_after_press(bench, place)
    expect after.size == spans.size + 1 and spans.all(span => after.has(span))
  }
}

fn clamping_i() -> Bench {
  var bench = Bench(Word.read("I"), :sans, :pins)
  bench.press(1, :clamp, Point(0.19, -0.36))
  bench
}

test "a press that just misses a clamp, on either side, still takes it off" {
  var bench = clamping_i()
  bench.lift(1)
  span = spans_on(bench)[0]
  place = place_by(span, Point(0.0, each(-0.08, span.length() / 2.0 + 0.04)))
  expect not is_on(span, place) and spans_after_press(bench, place) == []
}

test "a second finger takes off a clamp that the first is still holding" {
  var bench = clamping_i()
  bench.press(2, :clamp, spans_on(bench)[0].at(0.5))
  for finger in [1, 2] { bench.lift(finger) }
  expect spans_on(bench) == []
}
