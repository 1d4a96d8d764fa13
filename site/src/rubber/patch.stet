// A small round area by which something holds the rubber. A load on a single node would tear it out
// of shape, so a patch shares the load among the nodes round a spot.
import bytes { Bytes }
import ../plane/point { Point }
import ./body { Body }
import ./mesh { Mesh }
import ./snip { Cut }

// `offset` is from the patch's middle, in the rubber as it was cast. The shares add up to 1.
data Member { node: Int, share: F64, offset: Point }

pub type Patch {
  pub readonly spot: Point,    // In the rubber as it was cast.
  pub readonly firmness: F64,  // The stiffest spring that can pull on it without making it shake.
  radius: F64,
  members: List<Member>,
  lever: Point,  // From the middle to the spot.
  spread: F64,   // The mean of the offsets' squares.
}

pub Patch is Bytes

// Where a patch's spot is now, and how it has been turned, as a vector whose length is 1.
pub data Pose { place: Point, turn: Point = Point(1.0, 0.0) }

// Returns none if there's no rubber at the spot.
pub fn Patch.around(body: Body, spot: Point, radius: F64) -> Patch? {
  Patch.grown_from(body, try spot.find_nearest(body.mesh.nodes), spot, radius)
}

fn Patch.grown_from(body: Body, seed: Int, spot: Point, radius: F64) -> Patch? {
  nodes = body.mesh.nodes
  if nodes[seed].distance_to(spot) > body.grain { return none }

  weights = joined_nodes(body.mesh, seed, radius).map(node => {
    (node, (-2.0 * (nodes[node].distance_to(spot) / radius).powi(2)).exp())
  })

  total = weights.sum(((_, weight)) => weight)
  var middle = Point {}
  for (node, weight) in weights { middle += nodes[node] * (weight / total) }
  members = weights.map(((node, weight)) => Member {
    node,
    share: weight / total,
    offset: nodes[node] - middle,
  })

  spread = members.sum(member => member.share * member.offset.length_squared())
  lever = spot - middle
  firmness = total * spread / (spread + lever.length_squared())
  Patch { spot, firmness, radius, members, lever, spread }
}

// The node that it was grown from.
pub fn Patch.seed(self) -> Int { @members[0].node }

// The same patch after a snip, unless its spot was cut away. It keeps to its own piece, though one
// that was cut off earlier may have been cast nearer to the spot.
pub fn Patch.refitted(self, cut: Cut) -> Patch? {
  own = cut.remains_of(@seed()).flat_map(piece => piece.nodes)
  seed = try own.min_by(node => @spot.distance_to(cut.body.mesh.nodes[node]))
  Patch.grown_from(cut.body, seed, @spot, @radius)
}

// Spreads out through the triangles, so that a patch never reaches across a gap.
fn joined_nodes(mesh: Mesh, seed: Int, radius: F64) -> List<Int> {
  near = mesh.triangles.filter(triangle => {
    triangle.corners().any(node => mesh.nodes[node].distance_to(mesh.nodes[seed]) < radius / 2.0)
  })

  var joined: List<Int> = [seed], done = 0
  while done < joined.size {
    for triangle in near.filter(triangle => triangle.corners().has(joined[done])) {
      joined.append(triangle.corners().filter(node => not joined.has(node)))
    }

    done += 1
  }

  joined
}

pub fn Patch.pose(self, body: Body) -> Pose {
  var middle = Point {}, turning = Point {}
  for member in @members {
    weighted = body.foreseen[member.node] * member.share
    middle += weighted
    turning += weighted * member.offset.conjugate()
  }

  turn = turning.unit()
  Pose { place: middle + @lever * turn, turn }
}

pub fn Patch.velocity(self, body: Body) -> Point {
  var velocity = Point {}
  for member in @members { velocity += body.velocities[member.node] * member.share }
  velocity
}

// Applies a force at the spot, and a clockwise torque.
pub fn Patch.load(self, edit body: Body, pose: Pose, force: Point, torque: F64 = 0.0) {
  twist = pose.turn.turned() * ((torque + (@lever * pose.turn).cross(force)) / @spread)
  for member in @members {
    body.forces[member.node] += (force + member.offset * twist) * member.share
  }
}

// The torque with which a spring turns the patch from one pose toward another.
pub fn Patch.torque(self, from: Pose, to: Pose, stiffness: F64) -> F64 {
  from.turn.cross(to.turn) * stiffness * @spread
}
