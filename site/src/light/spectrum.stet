// Stressed rubber splits light into two rays, and delays one of them. The delay is measured in
// orders, where one order is a wavelength of green light. Each wavelength is affected differently
// by the same delay, and that's where the colors come from.
import math { pi }

// Amounts of light, where 1 is all that the lamp sends through two parallel filters.
pub data Rgb { red: F64 = 0.0, green: F64 = 0.0, blue: F64 = 0.0 }
pub Rgb is vector

// Like a screen's backlight, the lamp makes white from three bell-shaped peaks. Its bands stay
// vivid for many more orders than daylight's do. These are in nanometers.
const red_peak = 620.0
const green_peak = 540.0
const blue_peak = 450.0
const peak_spread = 5.0

const steps_per_order = 128
const table_size = 32 * steps_per_order

const turned_by_step: List<Rgb> = List.filled_by(table_size, step => {
  delay = green_peak * F64(step) / F64(steps_per_order)
  Rgb {
    red: turned_share(red_peak, delay),
    green: turned_share(green_peak, delay),
    blue: turned_share(blue_peak, delay),
  }
})

// The mean of sin²(π × delay / wavelength) over one of the lamp's peaks.
fn turned_share(peak: F64, delay: F64) -> F64 {
  var turned = 0.0, total = 0.0
  for sample in -12..=12 {
    spreads = F64(sample) / 4.0
    power = (-spreads * spreads / 2.0).exp()
    turned += power * (pi * delay / (peak + spreads * peak_spread)).sin().powi(2)
    total += power
  }

  turned / total
}

// How much of the lamp's light this delay can turn through a right angle. By the end of the table
// the bands have blurred into gray, and they stay that way.
pub fn turned_light(orders: F64) -> Rgb {
  turned_by_step[(orders * F64(steps_per_order) + 0.5).to_int_clamped(0, table_size - 1)]
}
