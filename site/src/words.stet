// How figures are written.

// A dash is easier to skim past than a zero, in a long column.
pub fn count_or_dash(count: Int) -> Text {
  if count == 0 { "–" } else { count.with_commas() }
}

expect [0, 1250].map(count_or_dash) == ["–", "1,250"]
