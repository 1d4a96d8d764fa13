// The page's way in to the simulation, which runs as Wasm.
import ./bench/bench { Bench, ticks_per_second }
import ./bench/frame { Frame, frame_of }
import ./bench/frozen { FrozenTable, Table }
import ./bench/hands { Tool }
import ./bench/print { Print, print_of }
import ./bench/rig { Percent, Rig }
import ./lettering/typeface { Typeface }
import ./lettering/typeset { cast_word }
import ./lettering/word { Word, no_word }
import ./light/filters { Filters }
import ./plane/point { Point }

// Being unique, this stays in the Wasm's memory, and the page holds a handle to it.
// The text and typeface are those that the bench's rubber was cast from.
pub unique type Engine {
  bench: Bench,
  text: Text = "",
  face: Typeface = :sans,
  ticks_due: F64 = 0.0,
}

// Something that the player has done since the last frame. A place is given as shares of the way
// across and down the canvas.
pub type Command =
  | cast(text: Text, word: Word, face: Typeface, rig: Rig)
  | set_rig(Rig)
  | flick
  | press(pointer: Int, tool: Tool, place: Point)
  | move(pointer: Int, place: Point)
  | lift(pointer: Int)
  | cancel(pointer: Int)

export fn start() -> Engine { Engine { bench: Bench(no_word, :sans, :vise) } }

export fn Engine.obey(edit self, command: Command) {
  // The rubber is the word that was cast, joined as it was cast, until scissors are lifted.
  claim match command {
    :cast(_, word, face, _) => identical(@bench.body.mesh, cast_word(word, face).mesh)
    :lift(pointer) if (old @bench).has_scissors(pointer) => true
    else => identical(@bench.body.mesh, old @bench.body.mesh)
  }

  // A pointer only holds scissors from when it presses with them until it's lifted.
  claim if command is :lift(pointer) | :cancel(pointer) { not @bench.has_scissors(pointer) }
  claim every pointer: Int {
    if @bench.has_scissors(pointer) and not (old @bench).has_scissors(pointer) {
      command is :press(pressed, :snip, _) and pressed == pointer
    }
  }

  match command {
    :cast(text, word, face, rig) => @lay_out(Table { text, face, bench: Bench(word, face, rig) })
    :set_rig(rig) => @bench.set_rig(rig)
    :flick => @bench.flick()
    :press(pointer, tool, place) => @bench.press(pointer, tool, @bench.in_sight().at(place))
    :move(pointer, place) => @bench.move(pointer, @bench.in_sight().at(place))
    :lift(pointer) => @bench.lift(pointer)
    :cancel(pointer) => @bench.cancel(pointer)
  }

  @bench.wake()
}

// Lets time pass, and returns whether anything moved.
export fn Engine.advance(edit self, load: Percent, aspect: F64, seconds: F64) -> Bool {
  claim identical(@bench.body.mesh, old @bench.body.mesh)
  claim every pointer: Int {
    @bench.has_scissors(pointer) == (old @bench).has_scissors(pointer)
  }

  @bench.adjust(load, aspect)
  if @bench.is_settled() { return false }

  @ticks_due += seconds * F64(ticks_per_second)
  while @ticks_due >= 1.0 {
    @bench.tick()
    @ticks_due -= 1.0
  }

  true
}

export fn Engine.frame(self, filters: Filters, width: Size, height: Size) -> Frame {
  frame_of(@bench, filters, width, height)
}

fn Engine.table(self) -> Table { Table { text: @text, face: @face, bench: @bench } }

fn Engine.lay_out(edit self, take table: Table) {
  Table { text, face, bench } = take table
  @text = text
  @face = face
  @bench = bench
}

// What the controls have to read, once a table has come back.
pub data Controls { text: Text, face: Typeface, rig: Rig, load: Percent, filters: Filters }

// Returns the file to keep with a picture.
export fn Engine.freeze(self, filters: Filters) -> List<u8> {
  FrozenTable { table: @table(), filters }.packed()
}

// Returns none, and does nothing, if the file can't be read.
export fn Engine.thaw(edit self, file: [u8]) -> Controls? {
  FrozenTable { table, filters } = take try FrozenTable.unpacked(file)
  @lay_out(table)
  @bench.clamp_pinches()
  @bench.cancel_all()
  @bench.wake()
  Controls { text: @text, face: @face, rig: @bench.rig, load: @bench.load, filters }
}

// Whether a frozen table has any rubber left, or none if its file can't be read.
export fn has_rubber(file: [u8]) -> Bool? {
  not (try FrozenTable.unpacked(file)).table.bench.body.positions.is_empty()
}

// Returns none if the file can't be read, or has no rubber.
export fn print(file: [u8]) -> Print? {
  frozen = try FrozenTable.unpacked(file)
  print_of(frozen.table.bench.body, frozen.filters)
}
