// The slider that moves a piece's playhead. On a wide screen it lies along the rows' bars.
import ../rules/piece { max_beats }
import ../state/performance

pub view Ruler() {
  live last = max(performance.length, 1)

  <div class="ruler">
    <p>
      if performance.length == 0 { "No bar is on yet" } else { "{performance.length} beats" }
    </p>
    <div class="track">
      <input
        type="range"
        aria-label="Playhead"
        min="1"
        max={@last}
        disabled={performance.length == 0}
        style.--share={F64(@last) / F64(max_beats)}
        value={performance.playhead.beat}
        on.input={performance.seek(value)}
      />
    </div>
  </div>
}
