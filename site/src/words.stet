// How figures are written.

// A dash is easier to skim past than a zero, in a long column.
pub fn count_or_dash(count: Int) -> Text {
  if count == 0 { "–" } else { count.with_commas() }
}

pub fn duration(minutes: Int) -> Text {
  if minutes < 60 { return "{minutes} min" }
  if minutes % 60 == 0 { "{minutes / 60} h" } else { "{minutes / 60} h {minutes % 60} min" }
}

expect [0, 59, 60, 135].map(duration) == ["0 min", "59 min", "1 h", "2 h 15 min"]
expect [0, 1250].map(count_or_dash) == ["–", "1,250"]
