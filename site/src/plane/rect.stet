import ./point { Point }

// An upright rectangle.
pub data Rect { left: F64 = 0.0, top: F64 = 0.0, right: F64 = 0.0, bottom: F64 = 0.0 }
pub Rect is vector

// The smallest rectangle that holds the points. If there are none, it's a dot at the origin.
pub fn Rect.around(points: [Point]) -> Rect {
  first = points.first() else return Rect {}
  var rect = Rect { left: first.x, top: first.y, right: first.x, bottom: first.y }
  for point in points {
    rect.left = min(rect.left, point.x)
    rect.top = min(rect.top, point.y)
    rect.right = max(rect.right, point.x)
    rect.bottom = max(rect.bottom, point.y)
  }

  rect
}

pub fn Rect.width(self) -> F64 { @right - @left }
pub fn Rect.height(self) -> F64 { @bottom - @top }
pub fn Rect.middle(self) -> Point { Point(@left + @right, @top + @bottom) / 2.0 }

pub fn Rect.grown(self, across: F64, down: F64) -> Rect {
  Rect { left: @left - across, top: @top - down, right: @right + across, bottom: @bottom + down }
}

pub fn Rect.nearest_to(self, point: Point) -> Point {
  Point(min(max(point.x, @left), @right), min(max(point.y, @top), @bottom))
}

// The point that's these shares of the way across and down.
pub fn Rect.at(self, shares: Point) -> Point {
  Point(@left + @width() * shares.x, @top + @height() * shares.y)
}
