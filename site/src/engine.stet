// The page's way in to the simulation, which runs as Wasm.
import ./bench/bench { Bench, ticks_per_second }
import ./bench/crumbs { crumb_nodes }
import ./bench/frame { Frame, frame_of }
import ./bench/frozen { FrozenTable, Table }
import ./bench/hand { Tool }
import ./bench/print { Print, PrintOffer, print_of }
import ./bench/rig { Percent, Rig }
import ./bench/steps { Comeback, Steps }
import ./lettering/typeface { Typeface }
import ./lettering/typeset { cast_word }
import ./lettering/word { Word, no_word }
import ./light/filters { Filters }
import ./plane/point { Point }

// Being unique, this stays in the Wasm's memory, and the page holds a handle to it. The text and
// typeface are those that the bench's rubber was cast from.
pub unique type Engine {
  bench: Bench,
  text: Text = "",
  face: Typeface = :sans,
  ticks_due: F64 = 0.0,
  steps: Steps = Steps(),

  // For each pointer that's putting a clamp on, the table as it was at the press. It's forgotten if
  // another step comes first, since undoing the clamp mustn't undo that too.
  before_clamps: Map<Int, Table> = Map(),
}

// `word` is what the text was read as, which is nothing if it was refused.
pub data Order { text: Text, word: Word, face: Typeface, rig: Rig }

// Something that the player has done. A place is given as shares of the way across and down the
// canvas. A cast isn't a step if it's the page's first, or if it carries on a run of typing.
pub type Command =
  | cast(order: Order, is_step: Bool)
  | set_rig(Rig)
  | flick
  | press(pointer: Int, tool: Tool, place: Point)
  | move(pointer: Int, place: Point)
  | lift(pointer: Int)
  | cancel(pointer: Int)

export fn start() -> Engine { Engine { bench: Bench(no_word, :sans, :vise) } }

export fn Engine.obey(edit self, command: Command) {
  // The rubber is the word that was cast, joined as it was cast, until scissors are lifted.
  claim match command {
    :cast(order, _) => identical(@bench.body.mesh, cast_word(order.word, order.face).mesh)
    :lift(pointer) if (old @bench).has_scissors(pointer) => true
    else => identical(@bench.body.mesh, old @bench.body.mesh)
  }

  // The text and typeface change along with the rubber, and never by themselves.
  claim match command {
    :cast(order, _) => @text == order.text and @face == order.face
    else => @text == old @text and @face == old @face
  }

  // What a recast or a change of rig sweeps away is kept for Undo. Moving or flicking is no step.
  claim match command {
    :cast(_, true) | :set_rig(_) => identical(@steps, (old @steps).after_step(old @table(), none))
    :press(_, _, _) | :lift(_) => true
    else => identical(@steps, old @steps)
  }

  // A pointer only holds scissors from when it presses with them until it's lifted.
  claim if command is :lift(pointer) | :cancel(pointer) { not @bench.has_scissors(pointer) }
  claim every pointer: Int {
    if @bench.has_scissors(pointer) and not (old @bench).has_scissors(pointer) {
      command is :press(pressed, :snip, _) and pressed == pointer
    }
  }

  match command {
    :cast(order, is_step) => {
      if is_step { @add_step(@table()) }
      bench = Bench(order.word, order.face, order.rig)
      @lay_out(Table { text: order.text, face: order.face, bench })
    }
    :set_rig(rig) => {
      @add_step(@table())
      @bench.set_rig(rig)
    }
    :flick => @bench.flick()
    :press(pointer, tool, place) => @press(pointer, tool, @bench.in_sight().at(place))
    :move(pointer, place) => @bench.move(pointer, @bench.in_sight().at(place))
    :lift(pointer) => @lift(pointer)
    :cancel(pointer) => {
      _ = @before_clamps.swap_remove(pointer)
      @bench.cancel(pointer)
    }
  }

  @bench.wake()
}

// A press takes a clamp off, but one that's being put on may still be given up.
fn Engine.press(edit self, pointer: Int, tool: Tool, place: Point) {
  claim every other: Int {
    if @bench.has_scissors(other) and not (old @bench).has_scissors(other) {
      other == pointer and tool == :snip
    }
  }

  _ = @before_clamps.swap_remove(pointer)
  before = @table()
  @bench.press(pointer, tool, place)
  if @bench.is_reworked_since(before.bench) {
    @add_step(before)
  } else if tool == :clamp {
    @before_clamps[pointer] = before
  }
}

fn Engine.lift(edit self, pointer: Int) {
  before = @before_clamps.swap_remove(pointer) else @table()
  @bench.lift(pointer)
  if @bench.is_reworked_since(before.bench) { @add_step(before) }
}

// Only a thaw gives `filters`, which are the angles from before it.
fn Engine.add_step(edit self, take before: Table, filters: Filters? = none) {
  @steps.add(before, filters)
  @before_clamps.clear()
}

// Lets time pass, and returns whether anything moved.
export fn Engine.advance(edit self, load: Percent, aspect: F64, seconds: F64) -> Bool {
  claim identical(@bench.body.mesh, old @bench.body.mesh)
  claim @text == old @text and @face == old @face
  claim every pointer: Int {
    @bench.has_scissors(pointer) == (old @bench).has_scissors(pointer)
  }

  @bench.adjust(load, aspect)
  if @bench.is_settled() { return false }

  @ticks_due += seconds * F64(ticks_per_second)
  while @ticks_due >= 1.0 {
    @bench.tick()
    @ticks_due -= 1.0
  }

  true
}

export fn Engine.frame(self, filters: Filters, width: Size, height: Size) -> Frame {
  frame_of(@bench, filters, width, height)
}

fn Engine.table(self) -> Table { Table { text: @text, face: @face, bench: @bench } }

fn Engine.lay_out(edit self, take table: Table) {
  Table { text, face, bench } = take table
  @text = text
  @face = face
  @bench = bench
  @before_clamps.clear()
}

// What the controls have to read, once a table has come back. If there are no filters, they're to
// be left alone.
pub data Controls { text: Text, face: Typeface, rig: Rig, load: Percent, filters: Filters? }

// Whether this table is the one that's out, with no pointer down on it and the controls to match.
spec fn Engine.has_back(self, comeback: Comeback, controls: Controls?) -> Bool {
  Table { text, face, bench } = comeback.table
  @text == text
    and @face == face
    and @bench.is_same_but_for_hands(bench)
    and @bench.is_let_go()
    and controls
      == Controls { text, face, rig: bench.rig, load: bench.load, filters: comeback.filters }
}

// Whichever pointers were down then, or are now, none of them holds anything afterward.
fn Engine.bring_back(edit self, take comeback: Comeback) -> Controls {
  Comeback { table, filters } = take comeback
  @lay_out(table)
  @bench.cancel_all()
  @bench.wake()
  Controls { text: @text, face: @face, rig: @bench.rig, load: @bench.load, filters }
}

// Returns the file to keep with a picture.
export fn Engine.freeze(self, filters: Filters) -> List<u8> {
  claim FrozenTable.unpacked(result) is some(frozen)
    and frozen.table.text == @text
    and frozen.table.face == @face
    and identical(frozen.table.bench, @bench)
    and frozen.filters == filters

  FrozenTable { table: @table(), filters }.packed()
}

// Returns none, and does nothing, if the file can't be read. Here and below, `filters` are the
// angles that there are now.
export fn Engine.thaw(edit self, file: [u8], filters: Filters) -> Controls? {
  claim match FrozenTable.unpacked(file) {
    some(kept) => @has_back(Comeback { table: kept.table, filters: kept.filters }, result)
    none => result is none and identical(@table(), old @table())
  }

  claim if result is not none {
    identical(@steps, (old @steps).after_step(old @table(), filters))
  }

  // Each pinch or clamp still has its hold, and there are no others.
  claim if FrozenTable.unpacked(file) is some(kept) {
    identical(@bench.holds(), kept.table.bench.holds())
  }

  var frozen = try FrozenTable.unpacked(file)
  frozen.table.bench.clamp_pinches()
  @add_step(@table(), filters: filters)
  @bring_back(Comeback { table: frozen.table, filters: frozen.filters })
}

export fn Engine.can_undo(self) -> Bool { @steps.can_undo() }
export fn Engine.can_redo(self) -> Bool { @steps.can_redo() }

export fn Engine.undo(edit self, filters: Filters) -> Controls? {
  claim match (old @steps).answer_to_undo(old @table(), filters) {
    some(comeback) => @has_back(comeback, result)
    none => result is none and identical(@table(), old @table())
  }

  @bring_back(try @steps.undo(@table(), filters))
}

export fn Engine.redo(edit self, filters: Filters) -> Controls? {
  claim match (old @steps).answer_to_redo(old @table(), filters) {
    some(comeback) => @has_back(comeback, result)
    none => result is none and identical(@table(), old @table())
  }

  @bring_back(try @steps.redo(@table(), filters))
}

// Returns none if the file can't be read.
export fn print_offer(file: [u8]) -> PrintOffer? {
  table = (try FrozenTable.unpacked(file)).table
  PrintOffer(table.bench.body, crumb_nodes(table))
}

// Returns none if the file can't be read, or has nothing to print.
export fn print(file: [u8], leaves_out_crumbs: Bool) -> Print? {
  claim match FrozenTable.unpacked(file) {
    some(kept) if leaves_out_crumbs => identical(
      result,
      print_of(kept.table.bench.body, kept.filters, left_out: crumb_nodes(kept.table)),
    )
    some(kept) => identical(result, print_of(kept.table.bench.body, kept.filters))
    none => result is none
  }

  // The page offers a print just when there is one.
  claim if print_offer(file) returns found {
    (result is not none) == (found is some(offer) and offer.has(leaves_out_crumbs))
  }

  frozen = try FrozenTable.unpacked(file)
  left_out = if leaves_out_crumbs { crumb_nodes(frozen.table) } else { Set<Int>() }
  print_of(frozen.table.bench.body, frozen.filters, left_out: left_out)
}
