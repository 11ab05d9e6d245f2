import ../desk
import ../rules/clock { day_ends, day_starts, time_text }
import ./lane { across }

// The hours of the day, over a slider whose thumb lines up with them.
pub view Scrubber(label: Str) {
  <div class="scrubber">
    for hour in day_starts..day_ends by 60 {
      <span class="hour" aria-hidden="true" style.left="{across(hour)}%">
        {(hour / 60).zero_pad(2)}
      </span>
    }
    <input
      type="range"
      aria-label={label}
      aria-valuetext={time_text(desk.now)}
      min={day_starts}
      max={day_ends}
      value={desk.now}
      on.input={desk.jump_to(value)}
    />
  </div>
}
