import math { pi }
import ./filters { Degrees }

fn stress_of(orders: F64, degrees: F64) -> Stress {
  doubled = (2.0 * degrees).to_radians()
  Stress { normal: orders * doubled.cos(), shear: orders * doubled.sin() }
}

test "the bare table follows Malus's law" {
  expect Polariscope(Filters { back: 20, front: 110 }).backdrop == black
  expect Polariscope(Filters { back: 20, front: 20 }).backdrop.green == 255

  // A quarter of the light gets through at 60 degrees, which is 137 in sRGB.
  expect Polariscope(Filters { back: 20, front: 80 }).backdrop.green == 137
}

test "rising stress runs through white, orange, purple and blue, as on a geologist's chart" {
  crossed = Polariscope(Filters {})
  white = crossed.color_of(stress_of(0.5, 0.0))
  expect white.red > 240 and white.green > 240 and white.blue > 240
  orange = crossed.color_of(stress_of(0.8, 0.0))
  expect orange.red > 200 > orange.green > 100 > orange.blue
  purple = crossed.color_of(stress_of(1.0, 0.0))
  expect purple.red > 100 and purple.green < 20 and purple.blue > 100
  blue = crossed.color_of(stress_of(1.17, 0.0))
  expect blue.red < 20 and blue.blue > 200
}

test "a stress that lines up with either crossed filter is dark" {
  expect Polariscope(Filters {}).color_of(stress_of(2.5, each(45.0, 135.0))) == black
}

// Follows a green wave through the back filter, along each axis of the stress, and out of the
// front.
fn traced_light(filters: Filters, orders: F64, degrees: F64) -> F64 {
  entering = (F64(filters.back) - degrees).to_radians()
  leaving = (F64(filters.front) - degrees).to_radians()
  fast = entering.cos() * leaving.cos()
  slow = entering.sin() * leaving.sin()
  delay = 2.0 * pi * orders
  (fast + slow * delay.cos()).powi(2) + (slow * delay.sin()).powi(2)
}

fn light_of(level: u8) -> F64 {
  share = F64(level) / 255.0
  if share <= 0.04045 { share / 12.92 } else { ((share + 0.055) / 1.055).pow(2.4) }
}

// Beyond an order and a half, the width of the lamp's peak starts to matter.
type Hundredths = Int where 0 <= it <= 150

test "green agrees with a wave that's traced through both filters" (
  filters: Filters,
  hundredths: Hundredths,
  degrees: Degrees,
) {
  orders = F64(hundredths) / 100.0
  color = Polariscope(filters).color_of(stress_of(orders, F64(degrees)))
  expect light_of(color.green).is_near(traced_light(filters, orders, F64(degrees)), 0.02)
}

expect Stress {}.leveled() == Stress {}
expect Stress { shear: -12.0 }.leveled() == Stress { shear: -6.0 }
