// While snagged serifs slip over each other, they overlap. A load or a hand may come back just
// then.
import ../lettering/typeface { Typeface }
import ../plane/point { Point }
import ./bench { Bench }
import ./clock_helpers { hold }
import ./legibility_helpers { Watch }
import ./rig { Percent }
import ./tangle_helpers { deepest_overlap, holes_of }

// A leaning word that's been let go, at each hundredth of a second when its pieces overlap.
fn caught_slipping(text: Str, face: Typeface) -> List<Watch> {
  var watch = Watch(text, face, :pins), moments = List<Watch>()
  expect watch.hold(100, 1s) == [] and watch.hold(0, 1400ms) == []
  for _ in 0..50 {
    hold(edit watch.bench, 0, 10ms)
    if deepest_overlap(watch.bench.body) > 0.3 { moments.push(watch) }
  }

  moments
}

type Interruption = slight_load | full_load | flick | pinch | poke

// Returns the load that there is afterward.
fn interrupt(edit bench: Bench, interruption: Interruption) -> Percent {
  (body, sight) = (bench.body, bench.in_sight())

  // The spot that's farthest from home is in the snag.
  snag = List
      .filled_by(body.positions.size, node => node)
      .max_by(node => body.positions[node].distance_to(body.mesh.nodes[node]))
      .map(node => body.positions[node])
    else panic("there's a word")

  bench.wake()
  match interruption {
    :slight_load => return 10
    :full_load => return 100
    :flick => bench.flick()
    :pinch => bench.press(1, :pinch, snag)
    :poke => {
      bench.press(1, :pinch, Point(snag.x, sight.top))
      bench.move(1, snag)
    }
  }

  0
}

test "a load or a hand that comes back while pieces are slipping leaves none inside another" {
  set_time_limit(120s)
  (text, face) = each(("Wyvern", Typeface.italic), ("aljwwym", :italic), ("aljwwym", :serif))
  interruption = each(Interruption.all)
  moments = caught_slipping(text, face)
  expect moments.any(watch => deepest_overlap(watch.bench.body) > 0.6)
  holes = holes_of(moments[0].bench.body)
  for moment in moments {
    var watch = copy moment
    load = interrupt(edit watch.bench, interruption)
    misreadings = watch.hold(load, 500ms)
    expect deepest_overlap(watch.bench.body) < 0.3
    expect holes.flat_map(hole => hole.faults(watch.bench.body)) == []
    if load > 0 { expect misreadings == [] }
  }
}

test "a word whose slipping was interrupted by a load still comes home" {
  set_time_limit(120s)
  moments = caught_slipping("Wyvern", :italic)
  var watch = copy moments[moments.size / 2]
  expect watch.hold(each(10, 100), 500ms) == [] and watch.hold(0, 10s) == []
  expect watch.is_dark_and_home()
}

test "letters never slip into each other while there's a load, however long it's left" {
  set_time_limit(120s)
  var watch = Watch("burn", each(Typeface.all))
  expect watch.hold(55, 4s) == [] and deepest_overlap(watch.bench.body) < 0.3
  expect watch.loose_letters() == []
}
