// The keyboard's shortcuts.
import widgets/shortcuts { Command }

import ./desk
import ./player
import ./rules/clock { day_ends }

pub type Shortcut = play | step(Int) | rewind | finish | help

pub const for_the_clock: List<Command<Shortcut>> = [
  Command { id: Shortcut.play, label: "Play or pause", keys: "k" },
  Command { id: Shortcut.step(-15), label: "Back 15 minutes", keys: "j" },
  Command { id: Shortcut.step(15), label: "On 15 minutes", keys: "l" },
  Command { id: Shortcut.step(-1), label: "Back a minute", keys: "," },
  Command { id: Shortcut.step(1), label: "On a minute", keys: "." },
  Command { id: Shortcut.rewind, label: "Back to the decision", keys: "d" },
  Command { id: Shortcut.finish, label: "Skip to the end", keys: "e" },
]

pub const all: List<Command<Shortcut>> =
  for_the_clock + [Command { id: Shortcut.help, label: "Show this help", keys: "?" }]

pub var shows_help = false

pub fn run(shortcut: Shortcut) {
  match shortcut {
    :play => player.play_or_pause()
    :step(minutes) => desk.jump_to(desk.now + minutes)
    :rewind => desk.jump_to(desk.morning.opens)
    :finish => desk.jump_to(day_ends)
    :help => @shows_help = true
  }
}

pub fn close_help() { @shows_help = false }
