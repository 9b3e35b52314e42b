// The key's one way of rounding: to the nearest whole number, with halves away from zero.

pub spec fn is_rounded(whole: Int, numerator: Int, denominator: Int) -> Bool {
  twice_excess = 2 * (whole * denominator - numerator)
  if numerator < 0 {
    -denominator <= twice_excess < denominator
  } else {
    -denominator < twice_excess <= denominator
  }
}

pub fn rounded(numerator: i128, denominator: Int) -> i128 {
  require denominator > 0
  claim is_rounded(result, numerator, denominator)

  numerator.div_round(denominator, :half_up) else never
}
