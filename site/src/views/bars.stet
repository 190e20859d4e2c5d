// A row's bars. Each one that's on has a picture of what's sung in it.
import ../rules/cast { Performer }
import ../rules/piece { Bar, bar_count, beats_in_a_bar }
import ../state/pieces
import ./plot

pub view Bars(piece_id: Text, performer: Performer) {
  fn switch(bar: Bar) {
    pieces.set_bars(piece_id, performer.row.singer, bar, bar, not performer.row.bars[bar])
  }

  <div class="bars" role="toolbar" aria-label="{performer.name}'s bars">
    for bar in 0..bar_count {
      is_on = performer.row.bars[bar]
      <button
        class="plain cell"
        aria-label="{performer.name}, bar {bar + 1}"
        aria-pressed={is_on}
        on.click={switch(bar)}
      >
        if is_on { <Picture performer={performer} bar={bar}/> } else { "{bar + 1}" }
      </button>
    }
  </div>
}

view Picture(performer: Performer, bar: Bar) {
  live mixes = List.filled_by(beats_in_a_bar, at => performer.levels_at(bar * beats_in_a_bar + at + 1))

  <svg viewBox="0 0 {beats_in_a_bar} {plot.height}" preserveAspectRatio="none" aria-hidden="true">
    <plot.Lanes mixes={@mixes}/>
  </svg>
}
