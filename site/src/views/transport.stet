import icons { Icon }
import ../desk
import ../player { Speed }
import ../rules/clock { day_ends, time_text }

// The clock, and the buttons that run it.
pub view Transport() {
  live rewind = "Back to the decision at {time_text(desk.morning.opens)}"

  <div class="transport">
    <span class="clock" role="timer">{time_text(desk.now)}</span>
    <button
      class="ghost icon"
      aria-label={@rewind}
      data-tip={@rewind}
      on.click={desk.jump_to(desk.morning.opens)}
    >
      <Icon name={icons.skip_back}/>
    </button>
    <button
      class="play icon"
      aria-label={if desk.is_playing { "Pause" } else { "Play" }}
      on.click={player.play_or_pause()}
    >
      <Icon name={if desk.is_playing { icons.pause } else { icons.play }}/>
    </button>
    <button
      class="ghost icon"
      aria-label="Skip to the end"
      data-tip="Skip to the end"
      on.click={desk.jump_to(day_ends)}
    >
      <Icon name={icons.skip_forward}/>
    </button>
    <select aria-label="Speed" value={player.speed} on.change={player.set_speed(value)}>
      for speed in Speed.all { <option value={speed.name}>{speed.label}</option> }
    </select>
  </div>
}
