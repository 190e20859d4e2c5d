// The buttons that run a piece.
import icons { Icon }

import ../rules/tempo { Tempo }
import ../state/downloads
import ../state/performance
import ../state/pieces

pub view StageTransport(id: Text, tempo: Tempo) {
  live beat = performance.playhead.beat

  <div class="transport">
    <button
      class="primary play"
      disabled={performance.length == 0}
      on.click={performance.toggle_playing()}
    >
      if performance.is_playing {
        <Icon name={icons.square}/>"Stop"
      } else {
        <Icon name={icons.play}/>"Play"
      }
    </button>
    <label class="loop">
      <input
        type="checkbox"
        role="switch"
        checked={performance.is_looping}
        on.change={performance.toggle_looping()}
      />
      "Loop"
    </label>
    <button
      class="icon"
      aria-label="Rewind"
      data-tip="Rewind"
      disabled={@beat == 1}
      on.click={performance.seek(1)}
    >
      <Icon name={icons.skip_back}/>
    </button>
    <button
      class="icon"
      aria-label="Back one beat"
      data-tip="Back one beat"
      disabled={@beat == 1}
      on.click={performance.seek(@beat - 1)}
    >
      <Icon name={icons.chevron_left}/>
    </button>
    <button
      class="icon"
      aria-label="Forward one beat"
      data-tip="Forward one beat"
      disabled={@beat >= performance.length}
      on.click={performance.seek(@beat + 1)}
    >
      <Icon name={icons.chevron_right}/>
    </button>
    <p class="counter">"Beat " <b>"{@beat}"</b></p>
    <div class="tempo">
      <label>
        "Tempo"
        <input
          type="range"
          min="50"
          max="240"
          value={tempo}
          on.input={pieces.set_tempo(id, value)}
        />
      </label>
      <input
        inputmode="numeric"
        aria-label="Beats a minute"
        value={tempo}
        on.change={pieces.set_tempo(id, value)}
      />
    </div>
    <button
      class="icon download"
      aria-label="Download as sound"
      data-tip="Download this piece as a WAV file"
      aria-busy={downloads.save_piece.running_for(id)}
      disabled={performance.length == 0}
      on.click={downloads.save_piece(id)}
    >
      <Icon name={icons.download}/>
    </button>
  </div>
}
