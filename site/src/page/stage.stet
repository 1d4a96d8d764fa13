// The canvas, and the loop that keeps it moving.
import browser
import ../engine
import ../lettering/word { longest_word }
import ./album { Album }
import ./draw { draw }
import ./filter_controls
import ./keys { Aim }
import ./pointers { place_of }
import ./studio

// Every pixel is worked out by the processor, so a very fine screen gets fewer than it has.
const most_pixels = 1_600_000.0

// On a slow device, time slows down, which is better than falling ever further behind.
const longest_frame_ms = 25.0

fn animate(canvas: HTMLCanvasElement) {
  pen = canvas.get_context("2d", alpha: false) else return
  var simulation = engine.start()
  var drawn_with = (filter_controls.angles, 0, 0)
  var last_frame = await Window.next_frame()
  loop {
    now = await Window.next_frame()
    seconds = min(now - last_frame, longest_frame_ms) / 1000.0
    last_frame = now
    (width, height) = fit(canvas)
    for command in studio.take_commands() { simulation.obey(command) }
    has_moved = simulation.advance(studio.load, F64(width) / F64(height), seconds)
    if has_moved or drawn_with != (filter_controls.angles, width, height) {
      draw(pen, simulation.frame(filter_controls.angles, width, height))
      drawn_with = (filter_controls.angles, width, height)
    }
  }
}

// Gives the canvas the right number of pixels for its size on the page, and returns that.
fn fit(canvas: HTMLCanvasElement) -> (Size, Size) {
  (across, down) = (F64(max(canvas.client_width, 1)), F64(max(canvas.client_height, 1)))
  density = min(window.device_pixel_ratio, (most_pixels / (across * down)).sqrt())
  width = (across * density).ceil().to_int_clamped()
  height = (down * density).ceil().to_int_clamped()
  if canvas.width != width { canvas.width = width }
  if canvas.height != height { canvas.height = height }
  (width, height)
}

pub view Stage() {
  live notice = match studio.refusal {
    some(:too_long) => "The table has room for {longest_word} characters. Try a shorter word."
    some(:no_mold(character)) =>
      "There’s no mold for “{character}”. Try Latin, Greek or Cyrillic letters."
    none if studio.text.is_blank() => "Type a word, and it will be cast in rubber."
    none => ""
  }

  <div class="stage">
    <canvas
      id="table"
      tabindex="0"
      role="img"
      aria-label={
        if @notice.is_empty() { "“{studio.text}” in clear rubber" } else { "A bare light table" }
      }
      aria-describedby="keys"
      class="tool-{studio.tool.name}"
      class.pressed={not pointers.pressed.is_empty()}
      on.pointerdown={if event.button == 0 { pointers.press(event.id, place_of(event)) }}
      on.pointermove={pointers.move(event.id, place_of(event))}
      on.pointerup={pointers.lift(event.id)}
      on.pointercancel={pointers.cancel(event.id)}
      on.keydown={keys.obey(event)}
      on.blur={keys.cancel()}
      on.mount={await animate(element)}
    ></canvas>
    <Aim/>
    <p class="notice" role="status">{@notice}</p>
    <Album/>
  </div>
}
