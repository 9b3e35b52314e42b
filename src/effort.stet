// The Swiss rule of effort kilometres.
import ./rounding { is_rounded, rounded }
import ./units { HalfMetres, QuarterMetres, halves_per_metre, quarters_per_metre }

// In minutes per effort kilometre.
pub type Pace = Int where 1 <= it <= 120

pub const default_pace: Pace = 15

// What it takes to walk a route, or the first part of one.
pub data Effort {
  distance: QuarterMetres = 0,
  ascent: HalfMetres = 0,
  steep_descent: HalfMetres = 0,
  is_minimum: Bool = false,  // Whether it leaves out open ground of unknown climb.
}

// With a kilometre in this many parts, every effort is a whole number of them.
const parts_per_km = 12_000

fn Effort.parts(self) -> i128 {
  i128(@distance) * (parts_per_km / (quarters_per_metre * 1000))
    + i128(@ascent) * (parts_per_km / (halves_per_metre * 100))
    + i128(@steep_descent) * (parts_per_km / (halves_per_metre * 150))
}

// `whole` is this many times the effort in kilometres, rounded once.
spec fn Effort.rounds_to(self, whole: Int, times: Int) -> Bool {
  // Each of these is one kilometre of effort.
  flat = units.in_quarter_metres(1000)
  (up, down) = (units.in_half_metres(100), units.in_half_metres(150))

  numerator = @distance * up * down + @ascent * flat * down + @steep_descent * flat * up
  is_rounded(whole, numerator * times, flat * up * down)
}

pub fn Effort.tenths_of_km(self) -> i128 {
  claim @rounds_to(result, 10)

  rounded(@parts() * 10, parts_per_km)
}

pub fn Effort.minutes(self, pace: Pace) -> i128 {
  claim @rounds_to(result, pace)

  rounded(@parts() * pace, parts_per_km)
}

pub spec fn Effort.is_within(self, whole: Effort) -> Bool {
  @distance <= whole.distance and @ascent <= whole.ascent and @steep_descent <= whole.steep_descent
}

pub proof fn less_effort_never_takes_longer(less: Effort, more: Effort, pace: Pace) {
  require less.is_within(more)
  claim less.minutes(pace) <= more.minutes(pace)
}
