// The page's way in to the simulation, which runs as Wasm.
import ./bench/bench { Bench, ticks_per_second }
import ./bench/frame { Frame, frame_of }
import ./bench/rig { Percent }
import ./lettering/typeface { Typeface }
import ./lettering/word { Word }
import ./light/filters { Filters }

// Being unique, this stays in the Wasm's memory, and the page holds a handle to it.
pub unique type Engine { bench: Bench, ticks_due: F64 = 0.0 }

export fn start(word: Word, face: Typeface) -> Engine { Engine { bench: Bench(word, face) } }

export fn Engine.advance(edit self, load: Percent, aspect: F64, seconds: F64) {
  @bench.load = load
  @bench.aspect = aspect
  @ticks_due += seconds * F64(ticks_per_second)
  while @ticks_due >= 1.0 {
    @bench.tick()
    @ticks_due -= 1.0
  }
}

export fn Engine.frame(self, filters: Filters, width: Size, height: Size) -> Frame {
  frame_of(@bench, filters, width, height)
}
