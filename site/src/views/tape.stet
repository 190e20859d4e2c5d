// The tape shows the whole growth: what's been played, and what will follow if it's left alone.
import ../rules/parts { Part }
import ../rules/wiring { gene_count }
import ../state/desk
import ./plot

// The tape's scale changes in large steps, so that it seldom shifts under a hand.
const beats_to_a_page = 64

live span = (desk.life.last_beat() / beats_to_a_page + 1) * beats_to_a_page
live playhead = desk.life.position(desk.session.beat)

// An adult's song goes on to the edge. A growth that ran out of tape just stops.
live mixes = if desk.life.song_start is none {
  desk.life.mixes
} else {
  List.filled_by(@span, beat => desk.life.mix_at(beat))
}

fn percent(beats: Int) -> F64 { F64(beats) * 100.0 / F64(@span) }

pub view Tape() {
  <div class="tape">
    <ul class="names" aria-hidden="true">
      for part in Part.all { <li style.color={part.color}>{part.label}</li> }
    </ul>
    <div class="reel">
      <SongBracket/>
      <svg
        viewBox="0 0 {@span} {plot.height}"
        preserveAspectRatio="none"
        role="img"
        aria-label="The levels of each gene, beat by beat"
      >
        <plot.Lanes mixes={@mixes}/>
        <rect class="future" x={@playhead + 1} width={@span} height={plot.height}/>
        <Touches/>
        <Moments/>
        <rect class="playhead" x={@playhead} width="1" height={plot.height}/>
      </svg>
      <input
        type="range"
        aria-label="Playhead"
        min="0"
        max={desk.life.last_beat()}
        style.width="{percent(desk.life.last_beat() + 1)}%"
        style.--beat="{100.0 / F64(desk.life.last_beat() + 1)}%"
        value={@playhead}
        on.input={desk.seek(value)}
      />
    </div>
    <p class="legend">
      <span class="moment">"Sensitive moment"</span>
      <span class="touch">"Your touch"</span>
    </p>
  </div>
}

view SongBracket() {
  start = desk.life.song_start else return
  beats = desk.life.last_beat() - start

  <p class="bracket" style.left="{percent(start)}%" style.width="{percent(beats)}%">
    <span>
      if beats == 1 { "holds" } else { "repeats" }
    </span>
  </p>
}

// A touch on one beat sets the level of the next, so that's where it's drawn.
view Touches() {
  for beat, hands in desk.life.touches key beat {
    for gene in 0..gene_count {
      level = hands[gene] else continue
      <rect class="touch" x={beat + 1} y={plot.level_y(gene, level) - 2} width="1" height="2"/>
    }
  }
}

view Moments() {
  for tip in desk.tips key "{tip.beat} {tip.gene}" {
    <rect
      class="moment"
      x={tip.beat}
      y={plot.lane_top(tip.gene) + 1}
      width="1"
      height={plot.lane_height - 1}
    />
  }
}
