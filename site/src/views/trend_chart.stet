// The worth of a trial's deliveries against its costs: solid up to now, and dashed as projected.
import ../desk
import ../rules/clock { Minute, at, day_ends, day_starts, time_text }
import ../rules/trend { Reading }
import ../words { dollars }

// The edges of the plot, in the drawing's units.
const left = 4.0
const right = 284.0
const top = 6.0
const bottom = 86.0

data Scale { least: Int, most: Int }

// It always takes in zero, and a little above, so that a flat trial has something to stand on.
fn Scale.fitting(readings: [Reading]) -> Scale {
  var scale = Scale { least: 0, most: 10_00 }
  for reading in readings {
    scale.least = min(scale.least, min(reading.gain, reading.cost))
    scale.most = max(scale.most, max(reading.gain, reading.cost))
  }

  scale
}

fn Scale.y(self, cents: Int) -> F64 {
  bottom - (bottom - top) * F64(cents - @least) / F64(@most - @least)
}

fn x(time: Minute) -> F64 {
  left + (right - left) * F64(time - day_starts) / F64(day_ends - day_starts)
}

pub view TrendChart() {
  live readings = trend.readings(desk.forecast, desk.trial_forecast, desk.prices)
  live latest = trend.reading(desk.recorded, desk.trial, desk.prices, desk.now)
  live scale = Scale.fitting(@readings)
  live so_far = @readings.filter(reading => reading.time < desk.now) + [@latest]

  <figure>
    <svg viewBox="0 0 288 102" role="img" aria-label="The trial's gain and cost through the day">
      <line class="zero" x1={left} x2={right} y1={@scale.y(0)} y2={@scale.y(0)}/>
      <text x={left} y={@scale.y(0) + 11.0}>"$0"</text>
      for hour in 8..=17 by 3 {
        <text x={x(at(hour, 0))} y="100" text-anchor="middle">{time_text(at(hour, 0))}</text>
      }
      <g class="projected"><Lines readings={@readings} scale={@scale}/></g>
      <g class="so-far"><Lines readings={@so_far} scale={@scale}/></g>
      <circle class="loss" cx={x(desk.now)} cy={@scale.y(@latest.cost)} r="3"/>
      <circle class="gain" cx={x(desk.now)} cy={@scale.y(@latest.gain)} r="3"/>
    </svg>
    <figcaption>
      <span class="gain">"Pieces {dollars(@latest.gain)}"</span>
      <span class="loss">"Overtime and collections {dollars(@latest.cost)}"</span>
    </figcaption>
  </figure>
}

view Lines(readings: [Reading], scale: Scale) {
  <polyline class="loss" points={points(readings, reading => scale.y(reading.cost))}/>
  <polyline class="gain" points={points(readings, reading => scale.y(reading.gain))}/>
}

fn points(readings: [Reading], y: fn(Reading) -> F64) -> Text {
  readings.map(reading => "{x(reading.time).to_fixed(1)},{y(reading).to_fixed(1)}").join(" ")
}
