// The buttons that run the desk.
import icons { Icon }

import ../state/clock
import ../state/desk
import ../state/music
import ./sharing { Sharing }

pub view Transport() {
  <div class="transport">
    <button
      class="primary play"
      disabled={desk.session.is_out_of_tape()}
      on.click={desk.toggle_playing()}
    >
      if desk.is_playing {
        <Icon name={icons.pause}/>"Pause"
      } else {
        <Icon name={icons.play}/>"Play"
      }
    </button>
    <button
      class="icon"
      aria-label="Step one beat"
      data-tip="Step one beat"
      disabled={desk.session.is_out_of_tape()}
      on.click={music.step_desk()}
    >
      <Icon name={icons.step_forward}/>
    </button>
    <button
      class="icon"
      aria-label="Rewind"
      data-tip="Rewind, and keep the touches"
      disabled={desk.session.beat == 0}
      on.click={desk.seek(0)}
    >
      <Icon name={icons.skip_back}/>
    </button>
    <button
      class="erase"
      aria-label="Erase touches"
      disabled={desk.life.touches.is_empty()}
      on.click={desk.erase_touches()}
    >
      <Icon name={icons.eraser}/><span class="wide-only">"Erase touches"</span>
    </button>
    <p class="counter">"Beat " <b>"{desk.life.position(desk.session.beat)}"</b></p>
    <label class="tempo">
      "Tempo"
      <input
        type="range"
        min="50"
        max="240"
        step="10"
        value={clock.tempo}
        on.input={clock.set_tempo(value)}
      />
    </label>
    <Sharing/>
  </div>
}
