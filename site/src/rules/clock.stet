// The office's one clock, and the fixed times of its day.

// A time of day, in whole minutes since midnight.
pub type Minute = Int

pub const day_starts = at(5, 0)
pub const day_ends = at(19, 0)

// No van is held past this, whatever is still missing.
pub const last_call = at(12, 0)

// A carrier who is still out after this is on overtime.
pub const shift_ends = at(16, 0)

// Collected mail has to be back at the office by now to travel tonight.
pub const evening_truck = at(17, 15)

// Carriers stop delivering, and bring back what's left.
pub const dusk = at(18, 0)

pub fn at(hour: Int, minute: Int) -> Minute { hour * 60 + minute }

pub fn time_text(time: Minute) -> Text { "{(time / 60).zero_pad(2)}:{(time % 60).zero_pad(2)}" }

// Reads a time on the 24-hour clock. The colon can be left out, since a phone's keypad has none.
pub fn read_time(text: Str) -> Minute? {
  (before, after) = text.trim().cut(':')
  if after is some(minutes) and minutes.size != 2 { return none }
  digits = before + (after else "")
  if not 3 <= digits.size <= 4 { return none }
  number = try digits.parse_digits(10)
  if number / 100 < 24 and number % 100 < 60 { at(number / 100, number % 100) } else { none }
}

expect ["09:05", "9:05", " 905 ", "0905"].all(text => read_time(text) == at(9, 5))

expect ["", "9", "09:5", ":905", "9:60", "24:00", "-905", "09:05:30", "9:05 pm"].all(
  text => read_time(text) is none
)

expect time_text(at(8, 5)) == "08:05"
expect time_text(day_ends) == "19:00"
