// The canvas, and the loop that keeps it moving.
import browser
import ../engine { Controls, Engine }
import ../lettering/word { longest_word }
import ./album
import ./draw { draw }
import ./filter_controls
import ./keys { Aim }
import ./pointers { place_of }
import ./studio { Request }

// Every pixel is worked out by the processor, so a very fine screen gets fewer than it has.
const most_pixels = 1_600_000.0

// On a slow device, time slows down, which is better than falling ever further behind.
const longest_frame_ms = 25.0

fn animate(canvas: HTMLCanvasElement) {
  pen = canvas.get_context("2d", alpha: false) else return
  var simulation = engine.start()
  var drawn_with = (filter_controls.angles, 0, 0)
  var last_frame = await Window.next_frame()
  loop {
    next = await next_frame_or_request()
    (width, height) = fit(canvas)
    aspect = F64(width) / F64(height)
    for request in studio.take_requests() {
      // No time passes, but the table takes on the load and the window that there are now.
      _ = simulation.advance(studio.load, aspect, 0.0)
      serve(request, edit simulation, pen)
    }

    now = next else continue
    seconds = min(now - last_frame, longest_frame_ms) / 1000.0
    last_frame = now
    has_moved = simulation.advance(studio.load, aspect, seconds)
    if has_moved or drawn_with != (filter_controls.angles, width, height) {
      show(simulation, pen)
      drawn_with = (filter_controls.angles, width, height)
    }
  }
}

// Returns the frame's time. A request doesn't wait for one, since the controls might change first.
fn next_frame_or_request() -> F64? {
  await race(
    () => some(await Window.next_frame()),
    () => {
      await until studio.has_requests
      none
    },
  )
}

fn show(simulation: Engine, pen: CanvasRenderingContext2D) {
  draw(pen, simulation.frame(filter_controls.angles, pen.canvas.width, pen.canvas.height))
}

fn serve(request: Request, edit simulation: Engine, pen: CanvasRenderingContext2D) {
  match request {
    :obey(command) => simulation.obey(command)
    :freeze => {
      // The picture has to be of this very table, which may have changed since the last frame.
      show(simulation, pen)
      album.add(pen.canvas, simulation.freeze(filter_controls.angles))
    }
    :thaw(file) => follow(simulation.thaw(file, filter_controls.angles))
    :undo => follow(simulation.undo(filter_controls.angles))
    :redo => follow(simulation.redo(filter_controls.angles))
  }

  studio.follow_steps(simulation.can_undo(), simulation.can_redo())
}

fn follow(brought_back: Controls?) {
  controls = brought_back else return
  pointers.cancel_all()
  studio.follow(controls)
  if controls.filters is some(filters) { filter_controls.stop_at(filters) }
}

// Gives the canvas the right number of pixels for its size on the page, and returns that.
fn fit(canvas: HTMLCanvasElement) -> (Size, Size) {
  (across, down) = (F64(max(canvas.client_width, 1)), F64(max(canvas.client_height, 1)))
  density = min(window.device_pixel_ratio, (most_pixels / (across * down)).sqrt())
  width = (across * density).ceil().to_int_clamped()
  height = (down * density).ceil().to_int_clamped()
  if canvas.width != width { canvas.width = width }
  if canvas.height != height { canvas.height = height }
  (width, height)
}

pub view Stage() {
  live notice = match studio.refusal {
    some(:too_long) => "The table has room for {longest_word} characters. Try a shorter word."
    some(:no_mold(character)) =>
      "There’s no mold for “{character}”. Try Latin, Greek or Cyrillic letters."
    none if studio.text.is_blank() => "Type a word, and it will be cast in rubber."
    none => ""
  }

  <div class="stage">
    <canvas
      id="table"
      tabindex="0"
      role="img"
      aria-label={
        if @notice.is_empty() { "“{studio.text}” in clear rubber" } else { "A bare light table" }
      }
      aria-describedby="keys"
      class="tool-{studio.tool.name}"
      class.pressed={not pointers.pressed.is_empty()}
      on.pointerdown={if event.button == 0 { pointers.press(event.id, place_of(event)) }}
      on.pointermove={pointers.move(event.id, place_of(event))}
      on.pointerup={pointers.lift(event.id)}
      on.pointercancel={pointers.cancel(event.id)}
      on.keydown={keys.obey(event)}
      on.blur={keys.cancel()}
      on.mount={await animate(element)}
    ></canvas>
    <Aim/>
    <p class="notice" role="status">{@notice}</p>
  </div>
}
