// The Swiss rule of effort kilometres.

// In minutes per effort kilometre.
pub type Pace = Int where 1 <= it <= 120

pub const default_pace: Pace = 15

// What it takes to walk a route, or the first part of one.
pub data Effort {
  distance: Int = 0,         // In quarter metres.
  ascent: Int = 0,           // In half metres.
  steep_descent: Int = 0,    // In half metres.
  is_minimum: Bool = false,  // Whether it leaves out open ground of unknown climb.
}

// With a kilometre in this many parts, every effort is a whole number of them.
const parts_per_km = 12_000

fn Effort.parts(self) -> i128 {
  i128(@distance) * (parts_per_km / (4 * 1000))
    + i128(@ascent) * (parts_per_km / (2 * 100))
    + i128(@steep_descent) * (parts_per_km / (2 * 150))
}

pub fn Effort.tenths_of_km(self) -> i128 {
  (@parts() * 10).div_round(parts_per_km, :half_up) else never
}

pub fn Effort.minutes(self, pace: Pace) -> i128 {
  (@parts() * pace).div_round(parts_per_km, :half_up) else never
}
