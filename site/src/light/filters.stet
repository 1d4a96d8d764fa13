// The two polarizing filters, one under the rubber and one over it.

// A filter looks the same after half a turn, so these are all the angles that there are.
pub type Degrees = Int where 0 <= it <= 180

// Each angle is that of the light that the filter passes, clockwise from the horizontal.
pub data Filters { back: Degrees = 45, front: Degrees = 135 }

// How far the front filter is turned past the back one.
pub fn Filters.twist(self) -> Degrees { (@front - @back).floor_mod(180) }

pub fn Filters.are_crossed(self) -> Bool {
  claim result == (@front - @back == 90 or @back - @front == 90)

  @twist() == 90
}

// Turns the back filter to an angle, and carries the front one round with it.
pub fn Filters.turn_both(edit self, back: Degrees) {
  claim @back == back and @twist() == old @twist()

  twist = @twist()
  @back = back
  @set_twist(twist)
}

// Turns the front filter alone.
pub fn Filters.set_twist(edit self, twist: Degrees) {
  claim @back == old @back and @twist() == twist % 180

  @front = (@back + twist) % 180
}
