// How one triangle of rubber pushes back. This is corotated linear elasticity, written with complex
// numbers, in units where the shear modulus is 1.
import bytes { Bytes }
import ../light/polariscope { Stress }
import ../plane/point { Point }
import ./mesh { Triangle }

// A sheet of rubber thickens as it's squeezed, which gives it this resistance to a change of area.
const bulk_modulus = 3.0

// Linear rubber could be squashed flat, and a hard crease would turn inside out. So a triangle
// that's left with less than this share of its area pushes back harder.
const crushed_area = 0.5
const crushing_modulus = 2.0

// The stress-optic constant: the delay, in orders, for each unit of stress.
pub const orders_per_stress = 60.0

// `slope_b` is the gradient of the function that's 1 at corner b and 0 at the others.
pub type Element {
  pub readonly triangle: Triangle,
  pub readonly area: F64,
  slope_b: Point,
  slope_c: Point,
}

pub Element is Bytes

pub fn Element.new(triangle: Triangle, nodes: [Point]) -> Element {
  area = triangle.area(nodes)
  Element {
    triangle,
    area,
    slope_b: (nodes[triangle.a] - nodes[triangle.c]).turned() / (2.0 * area),
    slope_c: (nodes[triangle.b] - nodes[triangle.a]).turned() / (2.0 * area),
  }
}

// Any linear map takes z to `turn × size × z + skew × conjugate(z)`, where `turn` has a length
// of 1.
data Deformation { turn: Point, size: F64, skew: Point }

// As a share of the area that it was cast with.
fn Deformation.area(self) -> F64 { @size * @size - @skew.length_squared() }

inline fn Element.deformation(self, nodes: [Point]) -> Deformation {
  to_b = nodes[@triangle.b] - nodes[@triangle.a]
  to_c = nodes[@triangle.c] - nodes[@triangle.a]
  across = to_b * @slope_b.x + to_c * @slope_c.x
  down = to_b * @slope_b.y + to_c * @slope_c.y
  similar = (across - down.turned()) * 0.5
  size = similar.length()

  // The tiny term only matters for a triangle that's been crushed to a dot.
  Deformation { turn: similar * (1.0 / (size + 1e-30)), size, skew: (across + down.turned()) * 0.5 }
}

pub fn Element.push_back(self, nodes: [Point], edit forces: [Point]) {
  shape = @deformation(nodes)
  var swelling = shape.turn * (bulk_modulus * (shape.size - 1.0)), shearing = shape.skew
  crushing = crushed_area - shape.area()
  if crushing > 0.0 {
    swelling -= shape.turn * (crushing_modulus * crushing * shape.size)
    shearing += shape.skew * (crushing_modulus * crushing)
  }

  across = (swelling + shearing) * (2.0 * @area)
  down = (swelling - shearing).turned() * (2.0 * @area)
  on_b = across * @slope_b.x + down * @slope_b.y
  on_c = across * @slope_c.x + down * @slope_c.y
  forces[@triangle.a] += on_b + on_c
  forces[@triangle.b] -= on_b
  forces[@triangle.c] -= on_c
}

pub fn Element.stress(self, nodes: [Point]) -> Stress {
  shape = @deformation(nodes)
  difference = shape.skew * shape.turn * (4.0 * orders_per_stress)
  Stress { normal: difference.x, shear: difference.y }
}

// A triangle is a sliver if it's more than this many times as long as it's wide.
const sliver_ratio = 5.0

// About the most force that a small move can bring on each corner, for each em that it moves. When
// a sliver's corners shake, that shears it as much as it swells it, which is stiffer.
pub fn Element.stiffnesses(self) -> [F64; 3] {
  slope_a = -@slope_b - @slope_c
  (a, b, c) = (slope_a.length_squared(), @slope_b.length_squared(), @slope_c.length_squared())
  is_sliver = 2.0 * @area * max(a, max(b, c)) > sliver_ratio
  scale = 3.0 * (if is_sliver { bulk_modulus + 1.0 } else { bulk_modulus }) * @area
  [scale * a, scale * b, scale * c]
}
