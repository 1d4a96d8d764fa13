// A position or a direction on the light table, in ems, with y pointing down.
pub data Point { x: F64 = 0.0, y: F64 = 0.0 }
pub Point is vector

pub fn Point.new(x: F64, y: F64) -> Point { Point { x, y } }

pub fn Point.dot(self, other: Point) -> F64 { @x * other.x + @y * other.y }

// This is positive if `other` points clockwise from here, as it's seen on the screen.
pub fn Point.cross(self, other: Point) -> F64 { @x * other.y - @y * other.x }

pub fn Point.length_squared(self) -> F64 { @dot(self) }
pub fn Point.length(self) -> F64 { @length_squared().sqrt() }
pub fn Point.distance_to(self, other: Point) -> F64 { (other - self).length() }

// A quarter turn clockwise. Outlines run clockwise, so this turns an edge to face the rubber.
pub fn Point.turned(self) -> Point { Point(-@y, @x) }

// The product and the conjugate of complex numbers, which are the shortest way to write a rotation.
pub fn Point.times(self, other: Point) -> Point {
  Point(@x * other.x - @y * other.y, @x * other.y + @y * other.x)
}

pub fn Point.conjugate(self) -> Point { Point(@x, -@y) }

// Stretched by one factor across, and by another down.
pub fn Point.scaled(self, scale: Point) -> Point { Point(@x * scale.x, @y * scale.y) }

// A vector of zero has no direction, and stays zero.
pub fn Point.unit(self) -> Point {
  length = @length()
  if length == 0.0 { self } else { self / length }
}

pub fn Point.limited_to(self, length: F64) -> Point {
  if @length_squared() <= length * length { self } else { self * (length / @length()) }
}

pub fn Point.find_nearest(self, points: [Point]) -> Int? {
  List.filled_by(points.size, i => i).min_by(i => @distance_to(points[i]))
}

// The line from one point to another.
pub data Segment { from: Point, to: Point }

pub fn Segment.at(self, share: F64) -> Point { @from + (@to - @from) * share }
pub fn Segment.length(self) -> F64 { @from.distance_to(@to) }
pub fn Segment.direction(self) -> Point { (@to - @from).unit() }

// How far along the segment a point lies, from 0 beside its start to 1 beside its end.
pub fn Segment.share_at(self, point: Point) -> F64 {
  along = @to - @from
  if along.length_squared() == 0.0 { return 0.0 }
  (point - @from).dot(along) / along.length_squared()
}

pub fn Segment.nearest_to(self, point: Point) -> Point { @at(@share_at(point).clamp(0.0, 1.0)) }
pub fn Segment.distance_to(self, point: Point) -> F64 { @nearest_to(point).distance_to(point) }

// Twice the area of the triangle that a point makes with the segment. It's positive on the right.
pub fn Segment.side_of(self, point: Point) -> F64 { (@to - @from).cross(point - @from) }

// How far along this segment the other crosses it. Two that only touch don't cross.
pub fn Segment.crossing(self, other: Segment) -> F64? {
  (before, after) = (other.side_of(@from), other.side_of(@to))
  if before * after >= 0.0 or @side_of(other.from) * @side_of(other.to) >= 0.0 { return none }
  before / (before - after)
}
