// The buttons that run a piece.
import ../rules/tempo { Tempo }
import ../state/pieces

pub view StageTransport(id: Text, tempo: Tempo) {
  <div class="transport">
    <div class="tempo">
      <label>
        "Tempo"
        <input type="range" min="50" max="240" value={tempo} on.input={pieces.set_tempo(id, value)}/>
      </label>
      <input
        inputmode="numeric"
        aria-label="Beats a minute"
        value={tempo}
        on.change={pieces.set_tempo(id, value)}
      />
    </div>
  </div>
}
