// The office's one clock, and the fixed times of its day.

// A time of day, in whole minutes since midnight.
pub type Minute = Int

pub const day_starts = at(5, 0)
pub const day_ends = at(19, 0)

// No van is held past this, whatever is still missing.
pub const last_call = at(12, 0)

// A carrier who is still out after this is on overtime.
pub const shift_ends = at(16, 0)

// Collected mail has to be back at the office by now to travel tonight.
pub const evening_truck = at(17, 15)

// Carriers stop delivering, and bring back what's left.
pub const dusk = at(18, 0)

pub fn at(hour: Int, minute: Int) -> Minute { hour * 60 + minute }

pub fn time_text(time: Minute) -> Text { "{(time / 60).zero_pad(2)}:{(time % 60).zero_pad(2)}" }

expect time_text(at(8, 5)) == "08:05"
expect time_text(day_ends) == "19:00"
