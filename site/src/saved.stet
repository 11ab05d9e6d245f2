// What the user has chosen is saved in her browser, and shared by its tabs.
import storage

import ./rules/clock { Minute }
import ./rules/holds { Holds }
import ./rules/mornings { week }
import ./rules/replay { Replay }
import ./rules/worth { Prices }

// The holds are filed by the name of their weekday.
live holds_slot = storage.slot("holds", Map<Text, Holds>())
live prices_slot = storage.slot("prices", Prices {})

pub live prices = @prices_slot.value

pub fn set_prices(chosen: Prices) { @prices_slot.set(chosen) }

// `weekday` is a morning's place in the week.
pub fn holds_on(weekday: Int) -> Holds { @holds_slot.value.get(week[weekday].weekday) else Map() }

// Changes a morning's newest holds as of `now`, even those that this tab hasn't yet heard of.
pub fn change_holds<R: Owned>(weekday: Int, now: Minute, change: pure fn(edit Replay) -> R) -> R {
  name = week[weekday].weekday
  @holds_slot.change(filed => {
    var changed = Replay(now, decided: copy filed.get(name) else Map())
    outcome = change(edit changed)
    filed[name] = changed.holds
    outcome
  })
}
