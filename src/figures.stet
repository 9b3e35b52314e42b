// How the key writes its numbers.

pub fn height_text(height: Int?) -> Text {
  if height is some(metres) { "{metres} m" } else { "unknown" }
}

pub fn half_of(halves: Int) -> Text {
  require halves >= 0

  if halves % 2 == 0 { "{halves / 2}" } else { "{halves / 2}.5" }
}

pub fn rise_text(half_metres: Int) -> Text {
  sign = if half_metres > 0 { "+" } else if half_metres < 0 { "-" } else { "" }
  "{sign}{half_of(half_metres.abs())} m"
}

expect [-25, -1, 0, 40].map(rise_text) == ["-12.5 m", "-0.5 m", "0 m", "+20 m"]
