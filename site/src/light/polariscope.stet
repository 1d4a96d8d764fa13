// The color of a spot of rubber, worked out from its stress and the filters' angles alone.
import ./filters { Filters }
import ./spectrum

// The part of a stress that light can see, in orders of delay. `normal` is σxx − σyy and `shear` is
// 2σxy. Taken as a vector, its length is the difference between the principal stresses, and its
// angle is twice theirs.
pub data Stress { normal: F64 = 0.0, shear: F64 = 0.0 }
pub Stress is vector

pub fn Stress.orders(self) -> F64 { (@normal * @normal + @shear * @shear).sqrt() }

pub spec fn Stress.is_within(self, limit: F64) -> Bool {
  @normal.abs() <= limit and @shear.abs() <= limit
}

// Rounding leaves a trace of stress even in rubber that has just been cast.
pub spec fn Stress.is_faint(self) -> Bool { @is_within(0.0001) }

// The stress at which this rubber's effect on light has clearly begun to level off.
const leveling_orders = 4.0

// The rubber delays light less and less for each further bit of stress. Without that, a hard bend
// would have bands too fine to see, and look gray.
pub fn Stress.leveled(self) -> Stress {
  claim if @is_faint() { result.is_faint() }

  self / (1.0 + @orders() / leveling_orders).sqrt()
}

// A color as a screen takes it.
pub data Color { red: u8, green: u8, blue: u8 }

pub const black = Color { red: 0, green: 0, blue: 0 }

pub fn Color.is_gray(self) -> Bool { @red == @green and @green == @blue }

// A smaller stress is too faint to see, and has no direction to speak of.
const faintest_orders = 0.001

// The cosine and sine of twice a filter's angle.
data Axis { cos: F64, sin: F64 }

fn Axis.new(degrees: Int) -> Axis {
  doubled = F64(2 * degrees).to_radians()
  Axis { cos: doubled.cos(), sin: doubled.sin() }
}

// The shear along this axis, which is zero where the stress lines up with the filter.
fn Axis.shear_of(self, stress: Stress) -> F64 { @sin * stress.normal - @cos * stress.shear }

// A pair of filters, with all that doesn't depend on the stress worked out in advance.
pub type Polariscope {
  pub readonly filters: Filters,
  pub readonly backdrop: Color,  // What's seen where there's no rubber.
  leak: F64,
  back: Axis,
  front: Axis,
}
  claim @backdrop.is_gray()
  claim if @filters.are_crossed() { @backdrop == black }

pub fn Polariscope.new(filters: Filters) -> Polariscope {
  claim result.filters == filters

  // This is Malus's law. A float's cosine of a right angle isn't quite zero.
  leak = if filters.are_crossed() { 0.0 } else { F64(filters.twist()).to_radians().cos().powi(2) }
  level = screen_level(leak)
  Polariscope {
    filters,
    backdrop: Color { red: level, green: level, blue: level },
    leak,
    back: Axis(filters.back),
    front: Axis(filters.front),
  }
}

// With filters at α and β, a principal stress at θ and a delay of δ radians, the light that gets
// through is cos²(α − β) − sin 2(α − θ) × sin 2(β − θ) × sin²(δ / 2).
pub fn Polariscope.color_of(self, stress: Stress) -> Color {
  spec is_unloaded = stress.is_within(0.0007)
  claim if is_unloaded { result.is_gray() and result == @backdrop }
  claim if is_unloaded and @filters.are_crossed() { result == black }

  squared = stress.normal * stress.normal + stress.shear * stress.shear
  if squared < faintest_orders * faintest_orders { return @backdrop }

  slant = @back.shear_of(stress) * @front.shear_of(stress) / squared
  light = @leak - spectrum.turned_light(squared.sqrt()) * slant
  Color {
    red: screen_level(light.red),
    green: screen_level(light.green),
    blue: screen_level(light.blue),
  }
}

const brightest_step = 4095

// The sRGB curve, which is too slow to work out for each pixel.
const screen_levels: List<u8> = List.filled_by(brightest_step + 1, step => {
  light = F64(step) / F64(brightest_step)
  level = if light <= 0.0031308 { 12.92 * light } else { 1.055 * light.pow(1.0 / 2.4) - 0.055 }
  u8((255.0 * level).round().to_int_clamped(0, 255))
})

fn screen_level(light: F64) -> u8 {
  if light <= 0.0 { return 0 }
  screen_levels[(light * F64(brightest_step) + 0.5).to_int_clamped(0, brightest_step)]
}
