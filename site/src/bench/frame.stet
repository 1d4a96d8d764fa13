// All that there is to see at one moment.
import ../light/filters { Filters }
import ../light/picture { Picture, is_plain, paint }
import ../light/polariscope { Polariscope, Stress }
import ../plane/point { Point, Segment }
import ../plane/rect { Rect }
import ../rubber/body { Body }
import ../rubber/mesh { Edge, Triangle }
import ./bench { Bench }
import ./fitting { Fitting }

// The picture is in pixels, and the rest is in ems. `backdrop` is a level of gray.
pub data Frame {
  in_sight: Rect,
  backdrop: u8,
  picture: Picture,
  rim: List<Segment>,
  hairline: F64,  // How wide the rim is drawn.
  fittings: List<Fitting>,
}

pub fn frame_of(bench: Bench, filters: Filters, width: Size, height: Size) -> Frame {
  // Unloaded rubber looks like the table round it, which is black between crossed filters.
  claim if bench.body.stresses().all(Stress.is_faint) {
    is_plain(result.picture.pixels, result.backdrop)
  }

  claim if filters.are_crossed() { result.backdrop == 0 }

  (body, in_sight) = (bench.body, bench.in_sight())
  var frame = bare_frame(body, body.mesh.triangles, body.rim, in_sight, filters, width, height)
  frame.fittings = bench.fittings()
  frame
}

// These parts of the rubber alone, with no apparatus or hands.
pub fn bare_frame(
  body: Body,
  triangles: [Triangle],
  rim: [Edge],
  in_sight: Rect,
  filters: Filters,
  width: Size,
  height: Size,
) -> Frame {
  scope = Polariscope(filters)
  scale = F64(width) / in_sight.width()
  points = body.positions.map(point => (point - Point(in_sight.left, in_sight.top)) * scale)
  stresses = body.stresses().map(stress => stress.leveled())
  Frame {
    in_sight,
    backdrop: scope.backdrop.green,
    picture: paint(triangles, points, stresses, scope, width, height),
    rim: rim.map(edge => edge.segment(body.positions)),
    hairline: max(0.004, 1.3 / scale),
    fittings: [],
  }
}
