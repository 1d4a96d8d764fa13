// Rubber in motion. Time is counted in steps, each so short that a wave crosses only half a
// triangle.
import bytes { Bytes }
import ../light/polariscope { Stress }
import ../plane/point { Point }
import ./element { Element }
import ./mesh { Edge, Mesh }

// How hard anything that touches the rim pushes on a node, for each em that they overlap.
pub const contact_stiffness = 4.0

// Forces are worked out where the nodes will be this far through the next step, which damps
// ripples.
const foresight = 0.5

// The share of its speed that the oiled table takes from a node in each step.
const drag = 0.0009

// In grains a step. It keeps a node from jumping through a letter before it's noticed.
pub const top_speed = 0.1

pub type Body {
  pub readonly mesh: Mesh,
  pub readonly grain: F64,
  pub readonly rim: List<Edge>,
  pub readonly positions: List<Point>,
  pub readonly velocities: List<Point>,
  pub readonly foreseen: List<Point>,
  pub forces: List<Point>,  // Whatever touches the rubber adds to these before each step.
  masses: List<F64>,
  elements: List<Element>,
}
  // The outline that's drawn and touched is always that of the triangles.
  claim @rim == @mesh.rim()

pub Body is Bytes

pub fn Body.new(take mesh: Mesh, grain: F64) -> Body {
  positions = copy mesh.nodes
  Body.posed(mesh, positions, grain)
}

// Rubber that starts somewhere other than where it was cast.
pub fn Body.posed(take mesh: Mesh, positions: [Point], grain: F64) -> Body {
  elements = mesh.triangles.map(triangle => Element(triangle, mesh.nodes))
  rim = mesh.rim()
  Body {
    masses: steady_masses(mesh.nodes.size, elements, rim),
    positions,
    foreseen: positions,
    forces: List.filled(mesh.nodes.size, Point {}),
    velocities: List.filled(mesh.nodes.size, Point {}),
    mesh,
    grain,
    rim,
    elements,
  }
}

// What `steady_masses` gives a node among six equilateral triangles.
const inner_mass = 15.6

// A node that's too light for its stiffness overshoots further at every step. So each is made just
// heavy enough, and one thin triangle doesn't slow all the rest.
fn steady_masses(count: Size, elements: [Element], rim: [Edge]) -> List<F64> {
  var stiffnesses = List.filled(count, 0.0)
  for element in elements {
    for i, node in element.triangle.corners() { stiffnesses[node] += element.stiffnesses()[i] }
  }

  for edge in rim { stiffnesses[edge.from] += 4.0 * contact_stiffness }
  stiffnesses.map(stiffness => stiffness * (1.0 + 2.0 * foresight) / 4.0)
}

// The gravity under which a square em of this rubber has a given weight.
pub fn Body.gravity_for(self, weight: Point) -> Point {
  weight * (0.75.sqrt() * @grain * @grain / inner_mass)
}

// Adds to each node's velocity, according to where it is.
pub fn Body.kick(edit self, velocity_at: fn(Point) -> Point) {
  for node, edit velocity in @velocities { velocity += velocity_at(@positions[node]) }
}

// `gravity` is in ems a step, for each step.
pub fn Body.step(edit self, gravity: Point) {
  claim identical(@mesh, old @mesh)

  for element in @elements { element.push_back(@foreseen, edit @forces) }
  for node, edit velocity in @velocities {
    velocity = velocity * (1.0 - drag) + @forces[node] * (1.0 / @masses[node]) + gravity
    velocity = velocity.limited_to(top_speed * @grain)
    @positions[node] += velocity
    @foreseen[node] = @positions[node] + velocity * foresight
  }

  @forces.fill(Point {})
}

// Whether all that's left of the motion is too slow to see, and too slow for its drag to light a
// hairline that's pushing another piece along.
pub fn Body.is_still(self) -> Bool {
  @velocities.all(velocity => velocity.length() < 5e-7 * @grain)
}

// The stress at each node, which is the mean over the rubber round it.
pub fn Body.stresses(self) -> List<Stress> {
  var sums = List.filled(@positions.size, Stress {}), areas = List.filled(@positions.size, 0.0)
  for element in @elements {
    weighted = element.stress(@positions) * element.area
    for node in element.triangle.corners() {
      sums[node] += weighted
      areas[node] += element.area
    }
  }

  List.filled_by(sums.size, node => sums[node] / areas[node])
}
