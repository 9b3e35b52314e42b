// How far a step on the page is on the ground.

// In metres.
pub type StepLength = Int where 1 <= it <= 10_000

pub data Scale { across: StepLength, down: StepLength }

// The hypotenuse, to the nearest metre.
pub fn Scale.diagonal(self) -> Int {
  half_metres = (4 * (@across * @across + @down * @down)).isqrt()
  (half_metres + 1) / 2
}
