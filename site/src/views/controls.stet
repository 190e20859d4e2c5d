// The keyboard, and the sheet that explains the page.
import widgets/dialog
import widgets/shortcuts { Command }

import ../rules/wiring { Gene }
import ../state/desk
import ../state/music
import ../state/performance
import ../state/place

pub type Shortcut = play | step | rewind | erase | perform | repeat | first_beat | mute | help

const anywhere: List<Command<Shortcut>> = [
  Command { id: :mute, label: "Mute", keys: "m" },
  Command { id: :help, label: "How it works", keys: "?" },
]

const desk_only: List<Command<Shortcut>> = [
  Command { id: :play, label: "Play or pause", keys: "p" },
  Command { id: :step, label: "Step one beat", keys: "s" },
  Command { id: :rewind, label: "Rewind", keys: "r" },
  Command { id: :erase, label: "Erase touches", keys: "e" },
]

const stage_only: List<Command<Shortcut>> = [
  Command { id: :perform, label: "Play or stop the piece", keys: "p" },
  Command { id: :repeat, label: "Switch Loop on or off", keys: "l" },
  Command { id: :first_beat, label: "Rewind the piece", keys: "r" },
]

const at_the_desk = desk_only + anywhere
const on_the_stage = stage_only + anywhere

var listener = shortcuts.Listener()
pub var shows_help = false

pub fn open_help() {
  desk.lift_all()
  @shows_help = true
}

// The digits are found by their place, since some layouts need Shift to type them.
fn fader_of(key: KeyEvent) -> Gene? {
  digit = try (key.code.strip_prefix("Digit") else key.key[..]).parse_digits(10)
  Gene.of(Int(digit) - 1)
}

pub fn shortcut_of(key: KeyEvent) -> Shortcut? {
  commands = match place.current {
    :desk => at_the_desk
    :nest => anywhere
    :stage => on_the_stage
  }

  // Some layouts type ? with AltGr, which Windows may report as Ctrl and Alt.
  if key.key == "?" and key.ctrl and key.alt and not key.in_text_field { return :help }
  @listener.press(key, commands)
}

fn hold_fader(key: KeyEvent) {
  if place.current != :desk or key.repeat or key.ctrl or key.alt or key.meta { return }
  if fader_of(key) is some(gene) { desk.grab(gene, :digit) }
}

// A shortcut comes first, since some layouts type ? with a digit's key.
pub fn key_down(key: KeyEvent) {
  shortcut = shortcut_of(key) else {
    hold_fader(key)
    return
  }

  if key.repeat and shortcut != :step { return }
  match shortcut {
    :play => desk.toggle_playing()
    :step => music.step_desk()
    :rewind => desk.seek(0)
    :erase => desk.erase_touches()
    :perform => performance.toggle_playing()
    :repeat => performance.toggle_looping()
    :first_beat => performance.seek(1)
    :mute => music.toggle_mute()
    :help => open_help()
  }
}

pub fn key_up(key: KeyEvent) {
  if fader_of(key) is some(gene) { desk.lift(gene, :digit) }
}

pub view Help() {
  <dialog.Dialog class="help" aria-label="How it works" on.close={@shows_help = false}>
    <h2 tabindex="-1" autofocus>"How it works"</h2>
    <ol>
      <li>
        <b>"Listen. "</b>
        "Each fader is a gene, and plays one voice. On every beat, the cables push it one notch up "
        "or down. Once the whole mix repeats by itself, the creature is adult, and that's its song."
      </li>
      <li>
        <b>"Touch. "</b>
        "Press a fader to hold it still, or drag it. When its lamp is lit, a hold of four beats "
        "tips the creature into another song. You can pause, rewind and try again."
      </li>
      <li>
        <b>"Tend. "</b>
        "Keep adults in the nest, and feed them. They rest only when nothing is playing, and they "
        "hear the desk even if you mute it. Neglect silences them, but never harms them."
      </li>
      <li>
        <b>"Cross. "</b>
        "Two fed and rested adults can lay an egg. It inherits their cables, and none of your touches."
      </li>
      <li>
        <b>"Compose. "</b>
        "On the Stage, make a piece and give up to six creatures a row each. Switch bars and voices "
        "on and off, or drag across the bars. A creature starts its song afresh with each run of "
        "bars. Pieces are saved as you go, and download as sound for free."
      </li>
      <li>
        <b>"Perform. "</b>
        "Play starts from the playhead, if every singer has the food and rest that its row needs. "
        "That's enough to leave it 10% of each after its last bar. You can edit as it plays, but it "
        "stops if that leaves anyone short. A shorter part or a faster tempo needs less."
      </li>
      <li>
        <b>"Loop. "</b>
        "With Loop on, a piece goes back to beat 1 after its last beat, and plays on until you stop "
        "it, or a singer lacks what another time round needs. A download is still once through."
      </li>
    </ol>
    <h3 class="caps">"Keys"</h3>
    <p>
      "Hold " <kbd>"1"</kbd> " to " <kbd>"8"</kbd> " to hold the faders. "
      <kbd>"↑"</kbd> " and " <kbd>"↓"</kbd> " move the one that has the focus."
    </p>
    <shortcuts.Sheet commands={at_the_desk}/>
    <h3 class="caps">"Keys on the Stage"</h3>
    <p>
      <kbd>"←"</kbd> " and " <kbd>"→"</kbd> " go along a row's bars, and " <kbd>"Space"</kbd>
      " switches one. Hold " <kbd>"Shift"</kbd> " as you go, to make the next bars like it."
    </p>
    <shortcuts.Sheet commands={stage_only}/>
    <footer><button class="primary" on.click={@shows_help = false}>"Close"</button></footer>
  </dialog.Dialog>
}
