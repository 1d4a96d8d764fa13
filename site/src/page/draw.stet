// Draws a frame on the canvas. All color is in the frame's picture. What's added here is gray.
import browser
import math { tau }
import ../bench/clamp { Clamp, pad_radius, pads_round, wire_width }
import ../bench/fingers { finger_radius }
import ../bench/fitting { Fitting }
import ../bench/frame { Frame }
import ../bench/print { Print }
import ../light/contrast { gray_to_show }
import ../light/picture { Picture }
import ../plane/point { Point, Segment }
import ../plane/rect { Rect }

type Pen = CanvasRenderingContext2D

fn gray(level: Int) -> Text { "rgb({level} {level} {level})" }

pub fn draw(pen: CanvasRenderingContext2D, frame: Frame) {
  pen.reset_transform()
  pen.fill_style = gray(frame.backdrop)
  pen.fill_rect(0, 0, pen.canvas.width, pen.canvas.height)
  draw_picture(pen, frame.picture)

  scale = F64(pen.canvas.width) / frame.in_sight.width()
  pen.scale(scale, scale)
  pen.translate(-frame.in_sight.left, -frame.in_sight.top)

  // A cut edge scatters a little light, which is how a dark letter can be found.
  draw_lines(pen, frame.rim, frame.hairline, gray(gray_to_show(112, frame.backdrop)))
  for fitting in frame.fittings { draw_fitting(pen, fitting, frame.in_sight, frame.backdrop) }
}

// Returns none if the browser won't draw so large a picture.
pub fn png_of(print: Print) -> Blob? {
  canvas = document.create_element("canvas")
  canvas.width = print.width
  canvas.height = print.height

  // That option keeps it off the GPU, so that its pixels don't depend on what the GPU is doing.
  pen = try canvas.get_context("2d", alpha: false, will_read_frequently: true)

  // At this size, the hairline's strokes would show nicks where they meet.
  pen.line_cap = :round
  draw(pen, print.frame)
  await canvas.blob("image/png")
}

fn draw_picture(pen: Pen, picture: Picture) {
  if picture.pixels.is_empty() { return }
  image = ImageData(Uint8ClampedArray(picture.pixels), picture.width)
  pen.put_image_data(image, picture.left, picture.top)
}

const pin_radius = 0.022

fn draw_fitting(pen: Pen, fitting: Fitting, in_sight: Rect, backdrop: u8) {
  match fitting {
    :vise(jaws) => draw_vise(pen, jaws, in_sight)
    :stud(place) => draw_stud(pen, place)
    :rail(y) => draw_lines(
      pen,
      [Segment { from: Point(in_sight.left, y), to: Point(in_sight.right, y) }],
      0.03,
      gray(gray_to_show(52, backdrop)),
    )
    :thread(line) => draw_thread(pen, line, backdrop)
    :pin(place) => draw_disc(pen, place, pin_radius)
    :blade(line) => draw_blade(pen, line)
    :pinch(span) => draw_pads(pen, span)
    :clamp(span) => draw_clamp(pen, Clamp { span })
    :fingertip(place) => draw_disc(pen, place, finger_radius)
  }
}

fn draw_thread(pen: Pen, line: Segment, backdrop: u8) {
  draw_lines(pen, [line], 0.005, gray(gray_to_show(170, backdrop)))
  draw_disc(pen, line.from, 0.008)
  draw_disc(pen, line.to, 0.014)
}

fn draw_blade(pen: Pen, line: Segment) {
  draw_lines(pen, [line], 0.022, gray(30))
  pen.set_line_dash([0.03, 0.02])
  draw_lines(pen, [line], 0.008, gray(255))
  pen.set_line_dash(List<F64>())
}

fn draw_pads(pen: Pen, span: Segment) {
  pads = pads_round(span)
  draw_disc(pen, pads.from, pad_radius)
  draw_disc(pen, pads.to, pad_radius)
}

fn draw_clamp(pen: Pen, clamp: Clamp) {
  (middle, way) = (clamp.middle(), clamp.span.direction())
  angle = way.y.atan2(way.x)
  pen.begin_path()
  pen.arc(middle.x, middle.y, clamp.bow_radius(), angle, angle + tau / 2.0)
  stroke(pen, wire_width, gray(40))
  stroke(pen, wire_width / 2.0, gray(200))
  draw_pads(pen, clamp.span)
}

fn draw_disc(pen: Pen, middle: Point, radius: F64) {
  pen.begin_path()
  pen.arc(middle.x, middle.y, radius, 0, tau)
  pen.fill_style = gray(70)
  pen.fill()
  stroke(pen, 0.005, gray(200))
}

fn draw_stud(pen: Pen, middle: Point) {
  pen.begin_path()
  pen.arc(middle.x, middle.y, 0.016, 0, tau)
  pen.fill_style = gray(44)
  pen.fill()
  stroke(pen, 0.005, gray(100))
}

const jaw_thickness = 0.05

fn draw_vise(pen: Pen, jaws: Rect, in_sight: Rect) {
  middle = jaws.middle()
  ends = [
    Point(in_sight.left, middle.y),
    Point(in_sight.right, middle.y),
    Point(middle.x, in_sight.top),
    Point(middle.x, in_sight.bottom),
  ]

  screws = ends.map(end => Segment { from: jaws.nearest_to(end), to: end })
  draw_lines(pen, screws, 0.045, gray(34))
  pen.set_line_dash([0.012, 0.014])
  draw_lines(pen, screws, 0.065, gray(52))
  pen.set_line_dash(List<F64>())

  bars = jaws.grown(jaw_thickness / 2.0, jaw_thickness / 2.0)
  pen.line_join = :round
  for (share, level) in [(1.0, 84), (0.8, 44)] {
    pen.line_width = jaw_thickness * share
    pen.stroke_style = gray(level)
    pen.stroke_rect(bars.left, bars.top, bars.width(), bars.height())
  }
}

fn draw_lines(pen: Pen, lines: [Segment], width: F64, style: Str) {
  pen.begin_path()
  for line in lines {
    pen.move_to(line.from.x, line.from.y)
    pen.line_to(line.to.x, line.to.y)
  }

  stroke(pen, width, style)
}

fn stroke(pen: Pen, width: F64, style: Str) {
  pen.line_width = width
  pen.stroke_style = style
  pen.stroke()
}
