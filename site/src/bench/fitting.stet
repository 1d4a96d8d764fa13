import ../plane/point { Point, Segment }
import ../plane/rect { Rect }

// Something to draw that isn't rubber.
pub type Fitting =
  | vise(Rect)
  | stud(Point)
  | rail(y: F64)
  | thread(Segment)
  | pin(Point)
  | pinch(Segment)
  | clamp(Segment)
  | fingertip(Point)
  | blade(Segment)
