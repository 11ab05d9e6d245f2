// The page's state, and the days that follow from it.
import ./rules/days
import ./rules/mornings { week }
import ./rules/replay { Replay }

// The morning that's showing, as its place in the week. Each one keeps its own clock and holds.
pub var weekday = 0
var replays = week.map(each_morning => Replay(each_morning.opens))

pub live morning = week[@weekday]
pub live current = @replays[@weekday]
pub live now = @current.now

// What happened. It depends on the morning alone.
pub live recorded = days.record(@morning)

// What the office expects, going by the news so far. It's the same as the record up to now.
pub live known = @morning.known_at(@now)
pub live forecast = days.record(@known)

pub fn choose_morning(index: Int) { @weekday = index }
