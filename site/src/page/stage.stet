// The canvas, and the loop that keeps it moving.
import browser
import ../engine
import ../lettering/word { Word }
import ../light/filters { Filters }
import ./draw { draw }

// Every pixel is worked out by the processor, so a very fine screen gets fewer than it has.
const most_pixels = 1_600_000.0

// On a slow device, time slows down, which is better than falling ever further behind.
const longest_frame_ms = 25.0

fn animate(canvas: HTMLCanvasElement) {
  pen = canvas.get_context("2d", alpha: false) else return
  var running = engine.start(Word { characters: ['P', 'R', 'I', 'S', 'M'] }, :sans)
  var last_frame = await Window.next_frame()
  loop {
    now = await Window.next_frame()
    seconds = min(now - last_frame, longest_frame_ms) / 1000.0
    last_frame = now
    (width, height) = fit(canvas)
    running.advance(50, F64(width) / F64(height), seconds)
    draw(pen, running.frame(Filters {}, width, height))
  }
}

// Gives the canvas the right number of pixels for its size on the page, and returns that.
fn fit(canvas: HTMLCanvasElement) -> (Size, Size) {
  (across, down) = (F64(max(canvas.client_width, 1)), F64(max(canvas.client_height, 1)))
  density = min(window.device_pixel_ratio, (most_pixels / (across * down)).sqrt())
  width = (across * density).ceil().to_int_clamped()
  height = (down * density).ceil().to_int_clamped()
  if canvas.width != width { canvas.width = width }
  if canvas.height != height { canvas.height = height }
  (width, height)
}

pub view Stage() {
  <canvas role="img" aria-label="A word in clear rubber" on.mount={await animate(element)}></canvas>
}
