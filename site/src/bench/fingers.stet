// The two things that fingers do to rubber. They have only so much strength, so however far they're
// moved, they can't tear a letter or force one through another.
import bytes { Bytes }
import math { pi }
import ../plane/point { Point, Segment }
import ../rubber/body { Body, top_speed }
import ../rubber/patch { Patch, Pose }
import ../rubber/snip { Cut }

pub const finger_radius = 0.06

const strength = 0.04
const arm_stiffness = 0.3

fn pull(from: Point, to: Point) -> Point { ((to - from) * arm_stiffness).limited_to(strength) }

// How much rubber a pinch carries by, and how much its finger and its thumb each press on.
const grip_radius = 0.1
const squeeze_radius = 0.035

// A pinch squeezes a thicker stroke harder, up to the width of a stem.
const pinch_pressure = 0.04
const stem_width = 0.2
const steps_to_close = 500.0

// How much a grip resists speed, as a multiple of its firmness.
const grip_damping = 2.5

// A finger and thumb, which squeeze a stroke from both sides and carry it about.
pub type Pinch {
  grip: Patch,
  finger: Patch,
  thumb: Patch,
  turn: Point,
  full_force: F64,
  force: F64 = 0.0,
}

pub Pinch is Bytes

// Returns none if there's no rubber within a finger's reach.
pub fn Pinch.at(body: Body, point: Point) -> Pinch? {
  triangle =
    try body.mesh.triangles.min_by(triangle => triangle.middle(body.positions).distance_to(point))
  inside = triangle.middle(body.positions)
  if inside.distance_to(point) > finger_radius + body.grain { return none }

  (one_side, other_side) = try shortest_chord(body, inside)
  grip = try Patch.around(body, triangle.middle(body.mesh.nodes), grip_radius)
  Pinch {
    turn: grip.pose(body).turn,
    grip,
    finger: try Patch.around(body, one_side, squeeze_radius),
    thumb: try Patch.around(body, other_side, squeeze_radius),
    full_force: pinch_pressure * min(one_side.distance_to(other_side), stem_width),
  }
}

const chord_directions = 24

// The ends of the shortest line across the rubber through a point, in the rubber as it was cast.
fn shortest_chord(body: Body, point: Point) -> (Point, Point)? {
  angles = List.filled_by(chord_directions, i => pi * F64(i) / F64(chord_directions))
  chords = angles.filter_map(angle => chord(body, point, Point(angle.cos(), angle.sin())))
  chords.min_by(((from, to)) => from.distance_to(to))
}

fn chord(body: Body, point: Point, way: Point) -> (Point, Point)? {
  (try way_out(body, point, way), try way_out(body, point, -way))
}

fn way_out(body: Body, from: Point, way: Point) -> Point? {
  ray = Segment { from, to: from + way }
  var exit: Point? = none, least = F64.infinity()
  for edge in body.rim {
    segment = edge.segment(body.positions)
    distance = ray.crossing(segment) else continue
    if distance >= least { continue }
    least = distance
    exit = edge.segment(body.mesh.nodes).at(segment.share_at(ray.at(distance)))
  }

  exit
}

pub fn Pinch.refitted(self, cut: Cut) -> Pinch? {
  Pinch {
    ..self,
    grip: try @grip.refitted(cut),
    finger: try @finger.refitted(cut),
    thumb: try @thumb.refitted(cut),
  }
}

pub fn Pinch.place(self, body: Body) -> Point { @grip.pose(body).place }

// From the finger to the thumb.
pub fn Pinch.span(self, body: Body) -> Segment {
  Segment { from: @finger.pose(body).place, to: @thumb.pose(body).place }
}

pub fn Pinch.act(edit self, edit body: Body, goal: Point) {
  pose = @grip.pose(body)
  steadying = @grip.velocity(body) * (grip_damping * @grip.firmness)
  force = pull(pose.place, goal - steadying / arm_stiffness)
  torque = @grip.torque(pose, Pose { place: goal, turn: @turn }, @grip.firmness / 20.0)
  @grip.load(edit body, pose, force, torque)

  @force = min(@force + @full_force / steps_to_close, @full_force)
  (finger, thumb) = (@finger.pose(body), @thumb.pose(body))
  squeeze = (thumb.place - finger.place).unit() * @force
  @finger.load(edit body, finger, squeeze)
  @thumb.load(edit body, thumb, -squeeze)
}

const finger_stiffness = 2.0
const finger_drag = 16.0

// A round fingertip, which slides over the table and shoves what it meets.
pub data Fingertip { place: Point }

pub fn Fingertip.act(edit self, edit body: Body, goal: Point) {
  var force = pull(@place, goal)
  for edge in body.rim {
    offset = body.foreseen[edge.from] - @place
    if offset.length_squared() >= finger_radius * finger_radius { continue }
    shove = (offset.unit() * finger_radius - offset) * finger_stiffness
    body.forces[edge.from] += shove
    force -= shove
  }

  @place += (force / finger_drag).limited_to(top_speed * body.grain)
}
