// Plays the desk's clock.
import ./desk
import ./rules/clock { day_ends, day_starts }

pub table Speed | label: Str | minutes_a_second: F64 {
  slow          | "Slow"     | 2.0
  steady        | "Steady"   | 10.0
  fast          | "Fast"     | 40.0
}

pub var speed = Speed.steady

pub fn set_speed(chosen: Speed) { @speed = chosen }

pub fn play_or_pause() {
  if desk.now == day_ends { desk.jump_to(day_starts) }
  if desk.is_playing { desk.pause() } else { desk.play() }
}

// The clock only ever moves by whole minutes, so the frame rate has no effect on any figure.
task play {
  run while desk.is_playing

  var last_frame = await Window.next_frame(), owed = 0.0
  loop {
    frame = await Window.next_frame()

    // A hidden tab gets no frames, and the day shouldn't leap ahead when it comes back.
    owed += min(frame - last_frame, 250.0) / 1000.0 * @speed.minutes_a_second
    last_frame = frame
    minutes = owed.floor().to_int_clamped(0, day_ends)
    owed -= F64(minutes)
    if minutes > 0 { desk.seek(desk.now + minutes) }
    if desk.now == day_ends { desk.pause() }
  }
}
