// How the key writes its numbers.
import ./units { HalfMetres, Metres, QuarterMetres, halves_per_metre, quarters_per_metre }

pub fn height_text(height: Metres?) -> Text {
  if height is some(metres) { "{metres} m" } else { "unknown" }
}

pub fn half_of(halves: Int) -> Text {
  require halves >= 0

  if halves % 2 == 0 { "{halves / 2}" } else { "{halves / 2}.5" }
}

pub fn rise_text(rise: HalfMetres) -> Text {
  sign = if rise > 0 { "+" } else if rise < 0 { "-" } else { "" }
  "{sign}{half_of(rise.abs())} m"
}

// A route only reaches a line at a whole or a half step, so no quarter is left over.
pub fn distance_text(distance: QuarterMetres) -> Text {
  "{half_of(distance / (quarters_per_metre / halves_per_metre))} m"
}

pub fn percent_text(percent: i128) -> Text {
  if percent > 0 { "+{percent}%" } else { "{percent}%" }
}

pub fn time_text(minutes: i128) -> Text { "{minutes / 60}:{Int(minutes % 60).zero_pad(2)}" }

expect [-25, -1, 0, 40].map(rise_text) == ["-12.5 m", "-0.5 m", "0 m", "+20 m"]
expect [0, 50, 400].map(distance_text) == ["0 m", "12.5 m", "100 m"]
expect [-5, 0, 140].map(percent => percent_text(percent)) == ["-5%", "0%", "+140%"]
expect [0, 60, 1505].map(minutes => time_text(minutes)) == ["0:00", "1:00", "25:05"]
