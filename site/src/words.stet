// How figures are written.

// A dash is easier to skim past than a zero, in a long column.
pub fn count_or_dash(count: Int) -> Text {
  if count == 0 { "–" } else { count.with_commas() }
}

pub fn duration(minutes: Int) -> Text {
  if minutes < 60 { return "{minutes} min" }
  if minutes % 60 == 0 { "{minutes / 60} h" } else { "{minutes / 60} h {minutes % 60} min" }
}

pub fn signed(count: Int) -> Text { "{sign(count)}{count.abs().with_commas()}" }

// Rounds to the nearest dollar, but keeps the sign of a smaller amount.
pub fn signed_dollars(cents: Int) -> Text {
  "{sign(cents)}${((cents.abs() + 50) / 100).with_commas()}"
}

pub fn dollars(cents: Int) -> Text { signed_dollars(cents).replace("+", "") }

pub fn exact_dollars(cents: Int) -> Text {
  "{sign(cents)}${(cents.abs() / 100).with_commas()}.{(cents.abs() % 100).zero_pad(2)}"
}

// This is terser than `duration`, to fit a narrow column.
pub fn signed_duration(minutes: Int) -> Text {
  (hours, rest) = (minutes.abs() / 60, minutes.abs() % 60)
  if hours == 0 { "{sign(minutes)}{rest}m" } else { "{sign(minutes)}{hours}h {rest.zero_pad(2)}m" }
}

fn sign(amount: Int) -> Str {
  if amount > 0 { "+" } else if amount < 0 { "−" } else { "" }
}

pub fn listed(items: [Text]) -> Text {
  if items.size < 2 { return items.join("") }
  "{items[..items.size - 1].join(", ")} and {items[items.size - 1]}"
}

// The class that colors an amount, where more is better.
pub fn tone(amount: Int) -> Literal {
  if amount > 0 { "gain" } else if amount < 0 { "loss" } else { "even" }
}

expect [0, 1250, -3].map(signed) == ["0", "+1,250", "−3"]
expect [0, 1250, -2330, -20].map(signed_dollars) == ["$0", "+$13", "−$23", "−$0"]
expect [0, 59, 60, 135].map(duration) == ["0 min", "59 min", "1 h", "2 h 15 min"]
expect [0, 1250].map(count_or_dash) == ["–", "1,250"]
expect [5, -123_450].map(exact_dollars) == ["+$0.05", "−$1,234.50"]
expect [0, 25, 125].map(signed_duration) == ["0m", "+25m", "+2h 05m"]
expect listed(["a"]) == "a" and listed(["a", "b", "c"]) == "a, b and c"
