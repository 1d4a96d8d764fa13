// A word on the light table, with everything that's loading it.
import ../lettering/typeface { Typeface }
import ../lettering/typeset { cast_word }
import ../lettering/word { Word }
import ../plane/point { Point }
import ../plane/rect { Rect }
import ../rubber/body { Body, top_speed }
import ../rubber/contact { Contacts, keep_inside, steps_per_search }
import ./fitting { Fitting }
import ./hands { Hands, Tool }
import ./rig { Percent, jaws }

// A tick is one search for contacts, and the steps that follow it.
pub const ticks_per_second = 480

pub type Bench {
  pub readonly body: Body,
  walls: Rect,
  load: Percent = 0,
  aspect: F64 = 2.0,  // The screen's width over its height.
  contacts: Contacts,
  hands: Hands = Hands(),
  word_bounds: Rect,
  slack: F64,
  still_ticks: Int = 0,
}

pub fn Bench.new(word: Word, face: Typeface) -> Bench {
  casting = cast_word(word, face)
  body = Body(casting.mesh, casting.grain)
  word_bounds = Rect.around(body.positions)
  Bench {
    contacts: Contacts(body),
    body,
    walls: jaws(word_bounds, casting.slack, 0),
    word_bounds,
    slack: casting.slack,
  }
}

pub fn Bench.adjust(edit self, load: Percent, aspect: F64) {
  if (load, aspect) == (@load, @aspect) { return }
  @load = load
  @aspect = aspect
  @wake()
}

// Once nothing has moved for a while, there's no need to tick until something changes.
pub fn Bench.is_settled(self) -> Bool { @still_ticks > ticks_per_second }

pub fn Bench.wake(edit self) { @still_ticks = 0 }

// The part of the table that fills the screen.
pub fn Bench.in_sight(self) -> Rect {
  least = @word_bounds.grown(0.22, 0.38)
  spare_width = least.height() * @aspect - least.width()
  least.grown(max(spare_width, 0.0) / 2.0, max(-spare_width / @aspect, 0.0) / 2.0)
}

pub fn Bench.press(edit self, pointer: Int, tool: Tool, place: Point) {
  @hands.press(@body, pointer, tool, place)
}

pub fn Bench.move(edit self, pointer: Int, place: Point) { @hands.move(pointer, place) }
pub fn Bench.lift(edit self, pointer: Int) { @hands.lift(pointer) }
pub fn Bench.cancel(edit self, pointer: Int) { @hands.cancel(pointer) }

pub fn Bench.fittings(self) -> List<Fitting> {
  if @body.positions.is_empty() { return [] }
  [Fitting.vise(@walls)] + @hands.fittings(@body)
}

pub fn Bench.tick(edit self) {
  wall_step = @wall_step()
  @contacts.search(@body)
  for _ in 0..steps_per_search {
    @walls += wall_step
    keep_inside(edit @body, @walls)
    @contacts.push_apart(edit @body)
    @hands.act(edit @body)
    @body.step(Point {})
  }

  @still_ticks = if @body.is_still() { @still_ticks + 1 } else { 0 }
}

// The share of the way to their goal that the walls go in a step, if the rubber can keep ahead.
const wall_easing = 0.002

fn Bench.wall_step(self) -> Rect {
  way = jaws(@word_bounds, @slack, @load) - @walls
  farthest = max(way.left.abs(), way.top.abs())
  way * min(wall_easing, top_speed * @body.grain / 4.0 / farthest)
}
