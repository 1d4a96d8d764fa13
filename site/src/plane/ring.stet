import ./point { Point, Segment }

// A closed line. It runs clockwise round a piece of a letter, and the other way round a hole.
pub data Ring { points: List<Point> }

pub fn Ring.edge(self, index: Int) -> Segment {
  Segment {
    from: @points[index.floor_mod(@points.size)],
    to: @points[(index + 1).floor_mod(@points.size)],
  }
}

pub fn Ring.edges(self) -> List<Segment> { List.filled_by(@points.size, index => @edge(index)) }

// A hole's area is negative.
pub fn Ring.area(self) -> F64 { @edges().sum(edge => edge.from.cross(edge.to)) / 2.0 }

// The angle that the line turns through at one of its points, in radians, whichever way it turns.
pub fn Ring.turn_at(self, index: Int) -> F64 {
  (before, after) = (@edge(index - 1).direction(), @edge(index).direction())
  before.cross(after).atan2(before.dot(after)).abs()
}

// How many times the edges of some rings go clockwise round a point. In a letter it's above zero.
pub fn winding(edges: [Segment], point: Point) -> Int { edges.sum(edge => winding_of(edge, point)) }

// What one edge adds to that count.
pub fn winding_of(edge: Segment, point: Point) -> Int {
  if edge.from.y <= point.y < edge.to.y and edge.side_of(point) > 0.0 { return 1 }
  if edge.to.y <= point.y < edge.from.y and edge.side_of(point) < 0.0 { return -1 }
  0
}
