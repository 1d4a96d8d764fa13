// The letters alone, at the size of a poster. Sizes here are in pixels.
import ../light/filters { Filters }
import ../light/picture { is_plain }
import ../light/polariscope { Stress }
import ../plane/point { Point }
import ../plane/rect { Rect }
import ../rubber/body { Body }
import ./frame { Frame, bare_frame }

const longer_side = 3000
const margin = 150
const hairline = 3.0

// Half of the hairline lies outside the rubber, and that has to keep out of the margin too.
const border = F64(margin) + hairline / 2.0

pub data Print { width: Size, height: Size, frame: Frame }

// Which prints there are of some rubber.
pub data PrintOffer { with_crumbs: Bool, without_crumbs: Bool }

// `crumbs` has all of the crumbs' nodes.
pub fn PrintOffer.new(body: Body, crumbs: Set<Int>) -> PrintOffer {
  claim result.with_crumbs == (body.positions.size > 0)
  claim result.without_crumbs == any node in 0..body.positions.size { not crumbs.has(node) }

  PrintOffer {
    with_crumbs: not body.positions.is_empty(),
    without_crumbs: not places_left(body, crumbs).is_empty(),
  }
}

pub fn PrintOffer.has(self, leaves_out_crumbs: Bool) -> Bool {
  if leaves_out_crumbs { @without_crumbs } else { @with_crumbs }
}

fn places_left(body: Body, left_out: Set<Int>) -> List<Point> {
  var places = List<Point>()
  for node, place in body.positions {
    if not left_out.has(node) { places.push(place) }
  }

  places
}

// Returns none if there's no rubber to print. `left_out` has all the nodes of any pieces that
// aren't to be printed. The stresses are still those of the whole body, so no other piece's bands
// change.
pub fn print_of(body: Body, filters: Filters, left_out: Set<Int> = Set()) -> Print? {
  claim (result is not none) == any node in 0..body.positions.size { not left_out.has(node) }
  claim if left_out.is_empty() { (result is none) == body.positions.is_empty() }
  claim if result is some(print) {
    max(print.width, print.height) == 3000 and print.frame.fittings.is_empty()
  }

  // The hairline goes round all that's left, where it was frozen, and round nothing else.
  claim if result is some(print) {
    identical(
      print.frame.rim,
      body.rim
        .filter(edge => not left_out.has(edge.from))
        .map(edge => edge.segment(body.positions)),
    )
  }

  // Unloaded rubber looks like the table round it, which is black between crossed filters.
  claim if result is some(print) and body.stresses().all(Stress.is_faint) {
    is_plain(print.frame.picture.pixels, print.frame.backdrop)
  }

  claim if result is some(print) and filters.are_crossed() { print.frame.backdrop == 0 }

  places = places_left(body, left_out)
  if places.is_empty() { return none }
  bounds = Rect.around(places)
  (across, down) = (bounds.width(), bounds.height())
  scale = (F64(longer_side) - 2.0 * border) / max(across, down)
  shorter_side = (min(across, down) * scale + 2.0 * border).ceil().to_int_clamped(0, longer_side)
  (width, height) = if across < down {
    (shorter_side, longer_side)
  } else {
    (longer_side, shorter_side)
  }

  in_sight = bounds.grown((F64(width) / scale - across) / 2.0, (F64(height) / scale - down) / 2.0)
  triangles = body.mesh.triangles.filter(triangle => not left_out.has(triangle.a))
  rim = body.rim.filter(edge => not left_out.has(edge.from))
  var frame = bare_frame(body, triangles, rim, in_sight, filters, width, height)
  frame.hairline = hairline / scale
  Print { width, height, frame }
}
