// The units that a route is measured in. They're chosen so that every amount is a whole number.
import ./grid { points_per_step }

pub type Metres = Int

// Heights along a route, since the ground counts as halfway between its contours. One of these
// times the interval is in half metres.
pub type HalfIntervals = Int

// Climbs, since half of an odd interval isn't a whole metre.
pub type HalfMetres = Int

// Distances, since a route's points are a quarter of a step apart. So a step's length in metres is
// also the distance between two of its points, in quarter metres.
pub type QuarterMetres = Int

pub const halves_per_interval = 2
pub const halves_per_metre = 2
pub const quarters_per_metre = points_per_step

// Claims convert with these instead, so that a wrong constant can't agree with itself.
pub spec fn in_half_metres(metres: Metres) -> HalfMetres { 2 * metres }
pub spec fn in_quarter_metres(metres: Metres) -> QuarterMetres { 4 * metres }
