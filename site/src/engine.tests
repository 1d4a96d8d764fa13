// Handles words roughly, by the commands that the page sends.
import random { Rng }
import ./bench/fitting { Fitting }
import ./bench/tangle_helpers { Hole, holes_of }
import ./lettering/word_helpers { padded, padded_at_random }
import ./rubber/body { Body }

const canvas_aspect = 2.0

fn engine_of(text: Str, face: Typeface, rig: Rig) -> Engine {
  var engine = start()
  engine.obey(:cast(Order { text, word: Word.read(text), face, rig }, false))
  engine
}

fn Engine.run(edit self, load: Percent, tenths: Int) {
  for _ in 0..tenths { _ = @advance(load, canvas_aspect, 0.1) }
}

// Where a point of the table is on the canvas.
fn Engine.place_of(self, point: Point) -> Point {
  sight = @bench.in_sight()
  Point((point.x - sight.left) / sight.width(), (point.y - sight.top) / sight.height())
}

fn Engine.fingertips(self) -> List<Point> {
  @bench.fittings().filter_map(fitting => if fitting is :fingertip(place) { place } else { none })
}

// Small pieces and serifs are the likeliest to be forced through a wall.
const holed: List<Char> = "ABDOPQRabdegopq04689&@%ØæΘфå".chars.list()
const pointed: List<Char> = "ijlf.,'".chars.list()

// Up to three characters.
fn holed_text(edit rng: Rng) -> Text {
  var characters: List<Char> = [holed[rng.below(holed.size)]], text = ""
  for _ in 0..rng.below(3) {
    choices = if rng.chance(0.5) { holed } else { pointed }
    characters.insert(rng.below(characters.size + 1), choices[rng.below(choices.size)])
  }

  for character in characters { text.push_char(character) }
  padded_at_random(text, edit rng, choices: [0, 4, 9, 9])
}

const pointers = 4

// One thing that a player might do, with any of several fingers. A drag goes across the word or
// anywhere at all, and a poke starts at the canvas's edge, so never in a hole.
fn Engine.gesture(self, edit rng: Rng) -> List<Command> {
  points = @bench.body.positions
  pointer = rng.below(pointers)
  spot = @place_of(points[rng.below(points.size)])
  across = spot + (@place_of(points[rng.below(points.size)]) - spot) * 3.0
  goal = if rng.chance(0.5) { across } else { Point(rng.float(), rng.float()) * 1.4 - 0.2 }
  edge = if rng.chance(0.5) { Point(rng.float(), -0.1) } else { Point(-0.1, rng.float()) }
  match rng.below(10) {
    0..=2 => [:press(pointer, :pinch, spot), :move(pointer, goal)]
    3 | 4 => [:press(pointer, :clamp, spot), :move(pointer, goal), :lift(pointer)]
    5 => [:press(pointer, :pinch, edge), :move(pointer, spot + (spot - edge))]
    6 => [:move(pointer, goal)]
    7 => [:lift(pointer)]
    8 => [:cancel(pointer)]
    else => [:flick]
  }
}

// Two spots are dragged through each other, while up to two more fingers keep their hold.
fn Engine.ram(self, edit rng: Rng) -> List<Command> {
  points = @bench.body.positions
  (one, other) = (points[rng.below(points.size)], points[rng.below(points.size)])
  var commands = List<Command>()
  for (pointer, from, to) in [(0, one, other), (1, other, one)] {
    goal = @place_of(from + (to - from) * 3.0)
    commands.push(:press(pointer + 2 * rng.below(2), :pinch, @place_of(from)))
    commands.extend([:move(pointer, goal), :move(pointer + 2, goal)])
  }

  commands
}

// Lets time pass, and returns what first goes wrong with a hole.
fn Engine.watch(edit self, holes: [Hole], load: Percent, tenths: Int) -> List<Text> {
  for _ in 0..tenths {
    @run(load, 1)
    faults = holes.flat_map(hole => hole.faults(@bench.body, @fingertips()))
    if not faults.is_empty() { return faults }
  }

  []
}

// Returns the word, and what went wrong.
fn manhandled(seed: u32) -> (Text, List<Text>) {
  var rng = random.new(seed), load: Percent = 0
  text = holed_text(edit rng)
  var engine = engine_of(text, Typeface.all[rng.below(3)], Rig.all[rng.below(3)])
  holes = holes_of(engine.bench.body)
  for _ in 0..10 {
    if rng.chance(0.2) { load = rng.below(101) }
    for command in engine.gesture(edit rng) { engine.obey(command) }
    faults = engine.watch(holes, load, 1 + rng.below(3))
    if not faults.is_empty() { return (text, faults) }
  }

  (text, [])
}

// Each has a hairline wall and a serif. At a long word's triangles, those are only two across.
const thin_walled: List<Text> = [
  "pD", "Θ", "oT", "To", "lo", "dl", "ΘΘ", "Eo", "aL", "eF", "Dp", "ob",
]

fn rammed(seed: u32) -> (Text, List<Text>) {
  var rng = random.new(seed)
  text = padded(thin_walled[rng.below(thin_walled.size)], 8)
  var engine = engine_of(text, [Typeface.serif, :italic][rng.below(2)], Rig.all[rng.below(3)])
  holes = holes_of(engine.bench.body)
  for _ in 0..12 {
    for command in engine.ram(edit rng) { engine.obey(command) }
    faults = engine.watch(holes, 0, 2)
    if not faults.is_empty() { return (text, faults) }
  }

  (text, [])
}

test "however a word is handled, no hole is folded over or entered through its wall" (seed: u32) {
  set_time_limit(120s)
  (text, faults) = manhandled(seed)
  expect (text, faults) == (text, [])
}

test "no serif can be rammed through a hairline" (seed: u32) {
  set_time_limit(120s)
  (text, faults) = rammed(seed)
  expect (text, faults) == (text, [])
}

// The first four made a crease pass through itself, and the rest forced a serif through a wall.
test "the handling that once spoiled a hole" {
  set_time_limit(120s)
  expect manhandled(each(791, 942, 1007, 1025, 3109, 3844)).1 == []
}

test "the ramming that once spoiled a hole" {
  set_time_limit(120s)
  expect rammed(each(67, 71, 206, 239, 526, 936, 1403, 1904)).1 == []
}

test "a change of rig forgets whatever was touching" {
  var rng = random.new(each(0..4)), engine = engine_of(padded("eLo", 5), :serif, :threads)
  for _ in 0..6 {
    for command in engine.ram(edit rng) { engine.obey(command) }
    engine.run(0, 2)
  }

  engine.obey(:set_rig(:pins))
  engine.run(0, 1)
  expect engine.bench.body.stresses().all(stress => stress.orders() < 1e-6)
}

// A tap on the rubber, or a line through it.
fn Engine.snip(self, edit rng: Rng) -> List<Command> {
  points = @bench.body.positions
  spot = @place_of(points[rng.below(points.size)])
  way = if rng.chance(0.3) { Point {} } else { (Point(rng.float(), rng.float()) - 0.5) * 0.5 }
  [:press(pointers, :snip, spot - way), :move(pointers, spot + way), :lift(pointers)]
}

// Returns whether the rubber stayed near the screen, and was dark once it was laid out again.
fn is_sound_after_cutting(seed: u32) -> Bool {
  var rng = random.new(seed)
  var engine = engine_of(holed_text(edit rng), Typeface.all[rng.below(3)], Rig.all[rng.below(3)])
  load = rng.below(101)
  for _ in 0..8 {
    if engine.bench.body.positions.is_empty() { break }
    commands = if rng.chance(0.5) { engine.snip(edit rng) } else { engine.gesture(edit rng) }
    for command in commands { engine.obey(command) }
    engine.run(load, 1)
    near = engine.bench.in_sight().grown(0.1, 0.1)
    if not engine.bench.body.positions.all(point => near.nearest_to(point) == point) {
      return false
    }
  }

  engine.obey(:set_rig(Rig.all[rng.below(3)]))
  engine.run(0, 2)
  engine.bench.body.stresses().all(stress => stress.orders() < 0.0005)
}

test "a word that's cut while it's bent stays on the table, and is dark when it's laid out" (
  seed: u32,
) {
  set_time_limit(120s)
  expect is_sound_after_cutting(seed)
}

test "the cutting that once left a sliver to shake by itself" { expect is_sound_after_cutting(685) }

fn Engine.clamp_count(self) -> Int { @bench.fittings().count(fitting => fitting is :clamp(_)) }

// A lone I stands in the middle of the canvas.
const on_top = Point(0.5, 0.35)
const on_foot = Point(0.5, 0.65)

fn Engine.obey_all(edit self, commands: [Command]) {
  for command in commands { @obey(command) }
}

fn drag_of(tool: Tool, from: Point, to: Point) -> List<Command> {
  [:press(1, tool, from), :move(1, to), :lift(1)]
}

test "only a gesture that cuts something, or leaves a clamp, is a step" {
  gestures: List<(List<Command>, Bool)> = [
    (drag_of(:snip, on_top, on_top), true),
    (drag_of(:snip, Point(0.2, 0.15), Point(0.8, 0.15)), true),
    (drag_of(:snip, Point(0.1, 0.3), Point(0.2, 0.7)), false),
    (drag_of(:clamp, on_top, on_foot), true),
    (drag_of(:clamp, Point(0.1, 0.3), on_top), false),
    (drag_of(:pinch, on_top, on_foot), false),
    (drag_of(:pinch, Point(0.1, 0.3), on_top), false),
    ([:press(1, :clamp, on_top), :cancel(1), :lift(1)], false),
    ([:press(1, :snip, on_top), :cancel(1), :lift(1)], false),
    ([:flick], false),
  ]

  (commands, is_step) = each(gestures)
  var engine = engine_of("I", :sans, :threads)
  for command in commands {
    engine.obey(command)
    engine.run(30, 1)
  }

  expect engine.can_undo() == is_step
}

test "undoing a clamp takes back its drag, and taking it off is a step of its own" {
  var engine = engine_of("I", :sans, :pins)
  engine.run(20, 3)
  unclamped = copy engine.bench.body
  engine.obey_all([:press(1, :clamp, on_top), :move(1, on_top + Point(0.02, 0.0))])
  engine.run(20, 3)
  engine.obey(:lift(1))
  clamped = copy engine.bench.body
  engine.obey_all(drag_of(:clamp, on_top, on_top))
  engine.run(20, 3)
  expect engine.clamp_count() == 0 and clamped != unclamped

  _ = engine.undo(Filters {})
  expect engine.clamp_count() == 1 and engine.bench.body == clamped
  _ = engine.undo(Filters {})
  expect engine.clamp_count() == 0 and engine.bench.body == unclamped and not engine.can_undo()
}

test "a cut that one finger makes while another is clamping outlasts the clamp's Undo" {
  var engine = engine_of("I", :sans, :pins)
  whole = copy engine.bench.body.mesh
  engine.obey(:press(2, :clamp, on_top))
  engine.obey_all(drag_of(:snip, on_foot, on_foot))
  engine.obey(:lift(2))
  expect engine.clamp_count() == 1
  _ = engine.undo(Filters {})
  expect engine.clamp_count() == 0 and engine.bench.body.mesh != whole
  _ = engine.undo(Filters {})
  expect engine.clamp_count() == 0 and engine.bench.body.mesh == whole and not engine.can_undo()
}

test "Undo and Redo drop a pinch, and end a snip or a clamp that's under way" {
  var engine = engine_of("I", :sans, :pins)
  tool = each(Tool.all)
  engine.obey(:press(2, :pinch, on_top))
  engine.obey_all(drag_of(:snip, on_foot, on_foot))
  for is_undo in [true, false] {
    engine.obey(:press(3, tool, on_top))
    _ = if is_undo { engine.undo(Filters {}) } else { engine.redo(Filters {}) }
    mesh = copy engine.bench.body.mesh
    expect engine.bench.fittings().all(fitting => fitting is :pin(_))
    engine.obey_all([:lift(2), :lift(3)])
    expect engine.bench.body.mesh == mesh and engine.clamp_count() == 0
    expect engine.can_redo() == is_undo
  }
}

test "the last 30 steps are kept" {
  var engine = engine_of(".", :sans, :vise)
  for step in 1..=35 {
    engine.obey(:cast(Order { text: "{step}", word: no_word, face: :sans, rig: :vise }, true))
  }

  for step in reverse 5..35 { expect engine.undo(Filters {})?.text == "{step}" }
  expect engine.undo(Filters {}) is none and not engine.can_undo()
  for step in 6..=35 { expect engine.redo(Filters {})?.text == "{step}" }
  expect engine.redo(Filters {}) is none and not engine.can_redo()
}

// All that a player can see of a table.
data Sight { text: Text, face: Typeface, load: Percent, body: Body, fittings: List<Fitting> }

fn Engine.sight(self) -> Sight {
  Sight {
    text: @text,
    face: @face,
    load: @bench.load,
    body: @bench.body,
    fittings: @bench.fittings(),
  }
}

// A table that Undo or Redo should bring back.
data Memory { sight: Sight, filters: Filters, is_thaw: Bool = false }

type Move =
  | cast(Typeface)
  | rig(Rig)
  | notch
  | load(Percent)
  | turn(Filters)
  | freeze
  | thaw
  | undo
  | redo

test "Thaw, Undo and Redo, in any order, bring back what a plain model says" (moves: List<Move>) {
  set_time_limit(120s)
  var engine = engine_of("i", :sans, :vise), filters = Filters {}, load: Percent = 40
  var done = List<Memory>(), undone = List<Memory>()
  engine.run(load, 1)
  var file = engine.freeze(filters), frozen = Memory { sight: engine.sight(), filters }
  for number, move in moves {
    now = Memory { sight: engine.sight(), filters }
    var controls: Controls? = none, expected: Memory? = none
    match move {
      :cast(face) => {
        order = Order { text: "{number % 10}", word: Word.read("{number % 10}"), face, rig: :pins }
        engine.obey(:cast(order, true))
      }
      :rig(rig) => engine.obey(:set_rig(rig))
      :notch => {
        points = engine.bench.body.positions
        spot = engine.place_of(points[number % points.size])
        engine.obey_all(drag_of(:snip, spot, spot))
      }
      :load(percent) => load = percent
      :turn(angles) => filters = angles
      :freeze => (file, frozen) = (engine.freeze(filters), now)
      :thaw =>
        (controls, expected) = (engine.thaw(file, filters), Memory { ..frozen, is_thaw: true })
      :undo => (controls, expected) = (engine.undo(filters), done.pop())
      :redo => (controls, expected) = (engine.redo(filters), undone.pop())
    }

    if move is :cast(_) | :rig(_) | :notch | :thaw {
      done.push(Memory { ..now, is_thaw: move == :thaw })
      if done.size > 30 { _ = done.remove(0) }
      undone.clear()
    }

    if expected is some(memory) {
      if move == :undo { undone.push(Memory { ..now, is_thaw: memory.is_thaw }) }
      if move == :redo { done.push(Memory { ..now, is_thaw: memory.is_thaw }) }
      Sight { text, face, .. } = memory.sight
      turned = if memory.is_thaw { some(memory.filters) } else { none }
      load = memory.sight.load
      filters = turned else filters
      expect engine.sight() == memory.sight
      expect controls == Controls { text, face, rig: engine.bench.rig, load, filters: turned }
    } else {
      expect controls is none
    }

    expect (engine.can_undo(), engine.can_redo()) == (done.size > 0, undone.size > 0)
    _ = engine.advance(load, canvas_aspect, 0.01)
  }
}

test "pieces that fell in a tall window come into sight in a wide one" {
  set_time_limit(120s)
  var engine = engine_of("II", :sans, :threads)
  _ = engine.advance(60, 0.5, 0.0)
  engine.obey_all(
    drag_of(:snip, engine.place_of(Point(0.0, -0.9)), engine.place_of(Point(1.0, -0.9)))
  )
  _ = engine.advance(60, 0.5, 4.0)
  file = engine.freeze(Filters {})
  var other = start()
  expect other.thaw(file, Filters {})?.load == 60
  _ = other.advance(60, canvas_aspect, 0.0)
  near = other.bench.in_sight().grown(0.01, 0.01)
  expect other.bench.body.positions.any(point => near.nearest_to(point) != point)
  other.run(60, 20)
  expect other.bench.body.positions.all(point => near.nearest_to(point) == point)
}
