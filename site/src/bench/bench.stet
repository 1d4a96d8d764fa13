// A word on the light table, with everything that's loading it.
import bytes { Bytes }
import ../lettering/typeface { Typeface }
import ../lettering/typeset { cast_word }
import ../lettering/word { Word }
import ../plane/point { Point, Segment }
import ../plane/rect { Rect }
import ../rubber/blade { Blade }
import ../rubber/body { Body, top_speed }
import ../rubber/contact { Contacts, keep_inside, steps_per_search }
import ../rubber/snip { snipped }
import ./carriage { Carriage, carriages }
import ./fingers { Pinch }
import ./fitting { Fitting }
import ./hand { Tool }
import ./hands { Hands }
import ./mount { Mount, pins, threads }
import ./recovery { Recovery, ticks_before_slipping }
import ./rig { Percent, Rig, Squeeze, jaws }
import ./seat { Seat, seats }

// A tick is one search for contacts, and the steps that follow it.
pub const ticks_per_second = 480

// The threads hang from a rail that's this far above the word.
const rail_height = 0.27

pub type Bench {
  pub readonly body: Body,
  word_bounds: Rect,
  slack: F64,
  contacts: Contacts,
  recovery: Recovery,
  pub readonly rig: Rig = :vise,
  pub readonly load: Percent = 0,
  aspect: F64 = 2.0,  // The screen's width over its height.
  walls: Rect = Rect {},
  mounts: List<Mount> = [],
  carriages: List<Carriage> = [],
  seats: List<Seat> = [],
  hands: Hands = Hands(),
  idle_ticks: Int = 0,  // Since the player last did anything.
  still_ticks: Int = 0,
}

pub Bench is Bytes

pub fn Bench.new(word: Word, face: Typeface, rig: Rig) -> Bench {
  claim identical(result.body.mesh, cast_word(word, face).mesh)

  casting = cast_word(word, face)
  body = Body(casting.mesh, casting.grain)
  var bench = Bench {
    word_bounds: Rect.around(body.positions),
    slack: casting.slack,
    contacts: Contacts(body),
    recovery: Recovery(body),
    body,
  }

  bench.set_rig(rig)
  bench
}

// Lays the pieces out as they were cast, and fixes them in a rig.
pub fn Bench.set_rig(edit self, rig: Rig) {
  claim identical(@body.mesh, old @body.mesh)

  @rig = rig
  @body = Body(@body.mesh, @body.grain)
  @contacts.forget()
  @walls = jaws(@word_bounds, @slack, 0)
  @hands = Hands()
  @seats = seats(@body, rig.play)
  @carriages = if rig == :vise { carriages(@body) } else { [] }
  @mounts = match rig {
    :vise => []
    :pins => pins(@body)
    :threads => threads(@body, @rail_y())
  }

  @restart_recovery()
}

fn Bench.restart_recovery(edit self) {
  @recovery.restart(piece => {
    @seats.any(seat => seat.piece == piece)
      or (@rig == :pins and @mounts.any(mount => mount.is_on(piece)))
  })
}

fn Bench.rail_y(self) -> F64 { @word_bounds.top - rail_height }

pub fn Bench.adjust(edit self, load: Percent, aspect: F64) {
  if (load, aspect) == (@load, @aspect) { return }
  @load = load
  @aspect = aspect
  @wake()
}

// Once nothing has moved for a while, there's no need to tick until something changes. A snag
// is still too, so it's first given time to slip.
pub fn Bench.is_settled(self) -> Bool {
  @still_ticks > ticks_per_second and @idle_ticks > 2 * ticks_before_slipping
}

pub fn Bench.wake(edit self) {
  @idle_ticks = 0
  @still_ticks = 0
}

// The part of the table that fills the screen.
pub fn Bench.in_sight(self) -> Rect {
  least = @word_bounds.grown(0.22, 0.38)
  spare_width = least.height() * @aspect - least.width()
  least.grown(max(spare_width, 0.0) / 2.0, max(-spare_width / @aspect, 0.0) / 2.0)
}

pub spec fn Bench.has_scissors(self, pointer: Int) -> Bool { @hands.has_scissors(pointer) }

pub spec fn Bench.holds(self) -> [(Pinch, Point, Point)] { @hands.holds() }
pub spec fn Bench.is_let_go(self) -> Bool { @hands.are_let_go() }

// The clocks that are left out only say when ticking may stop.
pub spec fn Bench.is_same_but_for_hands(self, other: Bench) -> Bool {
  identical(self, Bench {
    ..other,
    hands: @hands,
    idle_ticks: @idle_ticks,
    still_ticks: @still_ticks,
  })
}

pub fn Bench.press(edit self, pointer: Int, tool: Tool, place: Point) {
  @hands.press(@body, pointer, tool, place)
}

pub fn Bench.move(edit self, pointer: Int, place: Point) { @hands.move(pointer, place) }
pub fn Bench.cancel(edit self, pointer: Int) { @hands.cancel(pointer) }
pub fn Bench.cancel_all(edit self) { @hands.cancel_all() }
pub fn Bench.clamp_pinches(edit self) { @hands.clamp_pinches() }

pub fn Bench.lift(edit self, pointer: Int) {
  if @hands.line_drawn_by(pointer) is some(drawn) {
    @snip(Blade(@body, drawn))
    @restart_recovery()
  }

  @hands.lift(pointer)
}

// A piece that's cut, or whose thread is, comes out of its seat, so that it can gape or fall.
fn Bench.snip(edit self, blade: Blade) {
  claim every other: Int {
    if @has_scissors(other) { (old self).has_scissors(other) }
  }

  for mount in @mounts.filter(mount => mount.is_cut_by(@body, blade)) {
    @seats = @seats.filter(seat => not mount.is_on(seat.piece))
  }

  @mounts = @mounts.filter(mount => not mount.is_cut_by(@body, blade))
  cut = snipped(@body, blade) else return
  @contacts = Contacts(cut.body)
  @mounts = @mounts.filter_map(mount => mount.refitted(cut))
  @carriages = @carriages.filter_map(carriage => carriage.refitted(cut))
  @seats = @seats.filter_map(seat => seat.refitted(cut))
  @recovery = @recovery.refitted(cut)
  @hands.refit(cut)
  @body = cut.body
}

// Whether anything has been cut, or a clamp put on or taken off, since an earlier state.
pub fn Bench.is_reworked_since(self, before: Bench) -> Bool {
  @body.mesh != before.body.mesh
    or @mounts.size != before.mounts.size
    or @hands.clamp_count() != before.hands.clamp_count()
}

// Knocks the top of the word one way and its foot the other.
pub fn Bench.flick(edit self) {
  (bounds, speed) = (@word_bounds, top_speed * @body.grain)
  @body.kick(point => Point(speed * ((bounds.bottom - point.y) / bounds.height() - 0.25), 0.0))
  @recovery.interrupt()
}

pub fn Bench.fittings(self) -> List<Fitting> {
  var fittings = List<Fitting>()
  if @body.positions.is_empty() { return fittings }
  if @rig == :vise { fittings.push(:vise(@walls)) }
  if @rig == :threads { fittings.push(:rail(@rail_y())) }
  for carriage in @carriages { fittings.append(carriage.fittings(@body)) }
  fittings + @mounts.map(mount => mount.fitting(@body)) + @hands.fittings(@body)
}

pub fn Bench.tick(edit self) {
  claim identical(@body.mesh, old @body.mesh)

  wall_step = @wall_step()
  gravity = @body.gravity_for(@rig.weight(@load))
  hands = @hands.places(@body)
  for edit seat in @seats { seat.yield_to(@body, hands) }
  @contacts.search(@body)
  if @load > 0 { @recovery.interrupt() } else { @recovery.tick(@body, hands, edit @contacts) }
  for _ in 0..steps_per_search {
    @walls += wall_step
    keep_inside(edit @body, @walls)
    @contacts.push_apart(edit @body)
    squeeze = if @rig == :vise { Squeeze.between(@walls, @word_bounds) } else { Squeeze {} }
    for edit seat in @seats { seat.act(edit @body, squeeze) }
    @recovery.act(edit @body)
    for carriage in @carriages { carriage.act(edit @body, squeeze) }
    for mount in @mounts { mount.act(edit @body) }
    @hands.act(edit @body)
    @body.step(gravity)
  }

  @idle_ticks += 1
  @still_ticks = if @body.is_still() { @still_ticks + 1 } else { 0 }
}

// The share of the way to their goal that the walls go in a step, if the rubber can keep ahead.
const wall_easing = 0.002

// Without the vise, the walls are the edges of the screen, so that no piece is ever lost.
fn Bench.wall_step(self) -> Rect {
  goal = if @rig == :vise { jaws(@word_bounds, @slack, @load) } else { @in_sight() }
  way = goal - @walls
  farthest = max(way.left.abs(), way.top.abs())
  way * min(wall_easing, top_speed * @body.grain / 4.0 / farthest)
}
