// The letters alone, at the size of a poster. Sizes here are in pixels.
import ../light/filters { Filters }
import ../light/picture { is_plain }
import ../light/polariscope { Stress }
import ../plane/rect { Rect }
import ../rubber/body { Body }
import ./frame { Frame, bare_frame }

const longer_side = 3000
const margin = 150
const hairline = 3.0

// Half of the hairline lies outside the rubber, and that has to keep out of the margin too.
const border = F64(margin) + hairline / 2.0

pub data Print { width: Size, height: Size, frame: Frame }

// Returns none if there's no rubber.
pub fn print_of(body: Body, filters: Filters) -> Print? {
  claim (result is none) == body.positions.is_empty()
  claim if result is some(print) {
    max(print.width, print.height) == 3000 and print.frame.fittings.is_empty()
  }

  // Unloaded rubber looks like the table round it, which is black between crossed filters.
  claim if result is some(print) and body.stresses().all(Stress.is_faint) {
    is_plain(print.frame.picture.pixels, print.frame.backdrop)
  }

  claim if result is some(print) and filters.are_crossed() { print.frame.backdrop == 0 }

  if body.positions.is_empty() { return none }
  bounds = Rect.around(body.positions)
  (across, down) = (bounds.width(), bounds.height())
  scale = (F64(longer_side) - 2.0 * border) / max(across, down)
  shorter_side = (min(across, down) * scale + 2.0 * border).ceil().to_int_clamped(0, longer_side)
  (width, height) = if across < down {
    (shorter_side, longer_side)
  } else {
    (longer_side, shorter_side)
  }

  in_sight = bounds.grown((F64(width) / scale - across) / 2.0, (F64(height) / scale - down) / 2.0)
  var frame = bare_frame(body, in_sight, filters, width, height)
  frame.hairline = hairline / scale
  Print { width, height, frame }
}
