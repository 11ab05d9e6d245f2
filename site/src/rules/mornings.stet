// A week of mornings that each go wrong in their own way.
import ./clock { Minute, at }
import ./setbacks { Setback }

// `seed` decides what's in the trays, and `volume` is a percentage of an ordinary day's mail. The
// replay opens at `opens`, when there's a decision to make.
pub data Morning {
  weekday: Text,
  title: Text,
  seed: Int,
  volume: Int = 100,
  opens: Minute = at(8, 10),
  setbacks: List<Setback>,
}

// The morning as the office expects it at `now`, which is with no trouble that it hasn't heard of.
pub fn Morning.known_at(self, now: Minute) -> Morning {
  claim identical(result, Morning { ..self, setbacks: result.setbacks })
  claim every setback in result.setbacks { setback.from <= now and @setbacks.has(setback) }
  claim every setback in @setbacks {
    if setback.from <= now { result.setbacks.has(setback) }
  }

  Morning { ..self, setbacks: setbacks.known_at(@setbacks, now) }
}

// Whatever else goes wrong later, the office expects the very same morning now.
pub proof fn later_news_is_unknown(
  morning: Morning,
  worse: Morning,
  later: [Setback],
  now: Minute,
) {
  require identical(worse, Morning { ..morning, setbacks: worse.setbacks })
  require identical(worse.setbacks, morning.setbacks + later)
  require every setback in later { now < setback.from }
  claim if morning.known_at(now) returns a and worse.known_at(now) returns b { identical(a, b) }
}

pub const week: List<Morning> = [flat_tire, sorter_jam, breakdown, stray_cage, snow, short_handed]

const flat_tire = Morning {
  weekday: "Monday",
  title: "Flat tire",
  seed: 1,
  setbacks: [
    Setback {
      from: at(7, 34),
      until: at(8, 54),
      stage: :road,
      trucks: [:last],
      news: "The last truck has a flat tire on the bypass. A fitter is on the way.",
    },
  ],
}

const sorter_jam = Morning {
  weekday: "Tuesday",
  title: "Sorter jam",
  seed: 2,
  setbacks: [
    Setback {
      from: at(6, 5),
      until: at(7, 55),
      stage: :plant_sort,
      news: "A belt has snapped on the plant's sorter. Three trucks can't leave until it's mended.",
    },
  ],
}

const breakdown = Morning {
  weekday: "Wednesday",
  title: "Nearly there",
  seed: 3,
  setbacks: [
    Setback {
      from: at(7, 12),
      until: at(8, 30),
      stage: :road,
      trucks: [:valley],
      news: "The valley truck has overheated, eight minutes away. The driver is letting it cool.",
    },
    Setback {
      from: at(8, 30),
      until: at(9, 5),
      stage: :road,
      trucks: [:valley],
      news: "The valley truck won't start. The mechanic says that it's only a hose.",
    },
    Setback {
      from: at(9, 5),
      until: at(9, 45),
      stage: :road,
      trucks: [:valley],
      news: "It wasn't the hose. Somebody has gone for a water pump.",
    },
    Setback {
      from: at(9, 45),
      until: at(10, 30),
      stage: :road,
      trucks: [:valley],
      news: "The pump doesn't fit. The valley truck will be towed in.",
    },
  ],
}

const stray_cage = Morning {
  weekday: "Thursday",
  title: "Stray cage",
  seed: 4,
  setbacks: [
    Setback {
      from: at(6, 50),
      until: at(9, 5),
      stage: :road,
      trucks: [:coast],
      districts: [:old_town, :harbor],
      news: "A cage for Old Town and Harbor was dropped at the wrong office. A van has gone to get it.",
    },
  ],
}

const snow = Morning {
  weekday: "Friday",
  title: "Snow",
  seed: 5,
  setbacks: [
    Setback {
      from: at(6, 40),
      until: at(9, 30),
      stage: :road,
      speed: 35,
      news: "It's snowing on the plant road, and the trucks are crawling behind the plow.",
    },
    Setback {
      from: at(10, 30),
      until: at(19, 0),
      stage: :streets,
      speed: 72,
      districts: [:orchards, :uplands],
      news: "The snow has reached the Orchards and the Uplands. It's slow going on every path.",
    },
    Setback {
      from: at(12, 45),
      until: at(19, 0),
      stage: :streets,
      speed: 85,
      news: "Now the sidewalks are icing over all across town.",
    },
  ],
}

const short_handed = Morning {
  weekday: "Saturday",
  title: "Short-handed",
  seed: 6,
  volume: 130,
  setbacks: [
    Setback {
      from: at(6, 0),
      until: at(11, 0),
      stage: :office_sort,
      speed: 50,
      districts: [:harbor, :dunes, :millbrook],
      news: "It's catalog day, and three clerks are off sick. Their benches are at half speed.",
    },
    Setback {
      from: at(7, 5),
      until: at(7, 50),
      stage: :loading,
      trucks: [:last],
      news: "It's catalog day, three clerks are off sick, and now so is the last truck's driver.",
    },
  ],
}
