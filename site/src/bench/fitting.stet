import ../plane/point { Point, Segment }
import ../plane/rect { Rect }

// Something to draw that isn't rubber.
pub type Fitting = vise(Rect) | pinch(Segment) | clamp(Segment) | fingertip(Point)
