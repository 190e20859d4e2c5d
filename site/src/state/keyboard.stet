// The keys that work anywhere in a room: the shortcuts, and the digits that hold the faders.
import widgets/shortcuts { Command }

import ../rules/wiring { Gene }
import ./desk
import ./music
import ./performance
import ./place

pub type Shortcut = play | step | rewind | erase | perform | switch_loop | first_beat | mute | help

const anywhere: List<Command<Shortcut>> = [
  Command { id: :mute, label: "Mute", keys: "m" },
  Command { id: :help, label: "How it works", keys: "?" },
]

const desk_only: List<Command<Shortcut>> = [
  Command { id: :play, label: "Play or pause", keys: "p" },
  Command { id: :step, label: "Step one beat", keys: "s" },
  Command { id: :rewind, label: "Rewind", keys: "r" },
  Command { id: :erase, label: "Erase touches", keys: "e" },
]

pub const stage_only: List<Command<Shortcut>> = [
  Command { id: :perform, label: "Play or stop the piece", keys: "p" },
  Command { id: :switch_loop, label: "Switch Loop on or off", keys: "l" },
  Command { id: :first_beat, label: "Rewind the piece", keys: "r" },
]

pub const at_the_desk = desk_only + anywhere
const on_the_stage = stage_only + anywhere

var listener = shortcuts.Listener()

// The digits are found by their place, since some layouts need Shift to type them.
fn fader_of(key: KeyEvent) -> Gene? {
  digit = try (key.code.strip_prefix("Digit") else key.key[..]).parse_digits(10)
  Gene.of(Int(digit) - 1)
}

pub fn shortcut_of(key: KeyEvent) -> Shortcut? {
  commands = match place.current {
    :desk => at_the_desk
    :nest => anywhere
    :stage => on_the_stage
  }

  // Some layouts type ? with AltGr, which Windows may report as Ctrl and Alt.
  if key.key == "?" and key.ctrl and key.alt and not key.in_text_field { return :help }
  @listener.press(key, commands)
}

fn hold_fader(key: KeyEvent) {
  if place.current != :desk or key.repeat or key.ctrl or key.alt or key.meta { return }
  if fader_of(key) is some(gene) { desk.grab(gene, :digit) }
}

// A shortcut comes first, since some layouts type ? with a digit's key.
pub fn key_down(key: KeyEvent) {
  shortcut = shortcut_of(key) else {
    hold_fader(key)
    return
  }

  if key.repeat and shortcut != :step { return }
  match shortcut {
    :play => desk.toggle_playing()
    :step => music.step_desk()
    :rewind => desk.seek(0)
    :erase => desk.erase_touches()
    :perform => performance.toggle_playing()
    :switch_loop => performance.toggle_looping()
    :first_beat => performance.seek(1)
    :mute => music.toggle_mute()
    :help => place.open_help()
  }
}

pub fn key_up(key: KeyEvent) {
  if fader_of(key) is some(gene) { desk.lift(gene, :digit) }
}
