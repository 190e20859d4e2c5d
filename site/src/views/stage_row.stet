// One creature's row in a piece.
import icons { Icon }

import ../rules/cast { Performer }
import ../rules/needs
import ../rules/parts { Part }
import ../rules/tempo { Tempo }
import ../rules/wiring { Mix }
import ../state/feeding
import ../state/home
import ../state/performance
import ../state/pieces
import ../state/songbook
import ./bars { Bars }
import ./body { Body }
import ./gauge { Gauge }

pub view StageRow(piece_id: Text, performer: Performer, place: Size, tempo: Tempo) {
  live adult = performer.adult
  live title = songbook.title_of(@adult)
  live song = @adult.song()
  live is_on = performer.row.sings_on(performance.playhead.beat)
  live is_eating = feeding.is_eating(performer.row.singer.id)
  live levels = performer.levels_at(performance.playhead.beat)

  <article
    class="stage-row"
    class.lit={@is_on}
    aria-label="{performer.name}'s row"
    style.--hue={body.hue(@adult.wiring)}
  >
    <svg class="spot" viewBox="-105 -100 210 190" aria-hidden="true">
      <path class="beam" d="M-22-112H22L82 70H-82z"/>
      <ellipse class="boards" cy="70" rx="78" ry="14"/>
      <Body
        wiring={@adult.wiring}
        mix={if @is_on { @levels } else { body.pose(@song.mixes[0], @is_eating) }}
        face={:awake}
      />
    </svg>
    <div class="about">
      <header>
        <h3>{performer.name}</h3>
        <p class="title">{@title}</p>
        <button
          class="ghost small icon"
          aria-label="Remove {performer.name}'s row"
          data-tip="Remove this row"
          on.click={pieces.remove_row(piece_id, performer, place)}
        >
          <Icon name={icons.x}/>
        </button>
      </header>
      <Upkeep performer={performer} tempo={tempo}/>
    </div>
    <div class="arrangement">
      <Bars piece_id={piece_id} performer={performer}/>
      <Voices piece_id={piece_id} performer={performer} levels={@levels}/>
    </div>
  </article>
}

// A beat is paid for as it starts, so while it sounds, the need counts from the one after it.
view Upkeep(performer: Performer, tempo: Tempo) {
  live need = needs.of(performer.row, tempo, performance.next_beat)

  creature = home.creature(performer.row.singer.id) else return

  <div class="meters">
    <div>
      <Gauge label="Food" meter={creature.care.food} wanted={@need.food}/>
      <Gauge label="Rest" meter={creature.care.rest} wanted={@need.rest}/>
    </div>
    <button
      class="small"
      aria-label="Feed {creature.name}"
      disabled={creature.care.is_full()}
      on.click={feeding.feed(creature.id)}
    >
      "Feed"
    </button>
  </div>
  <div class="needs" class.short={not @need.is_met_by(creature.care)}>
    <p class="need">
      if @need == needs.Need {} {
        "Needs nothing"
      } else {
        "Needs {needs.percent(@need.food)}% food and {needs.percent(@need.rest)}% rest"
      }
    </p>
    if @need.is_beyond_anyone() { <p class="advice">{needs.advice}</p> }
  </div>
}

// The last voice keeps the focus, so it isn't disabled outright.
view Voices(piece_id: Text, performer: Performer, levels: Mix) {
  <div class="voices" role="group" aria-label="{performer.name}'s voices">
    for part in Part.all {
      is_only = performer.row.is_only_voice(part.gene())
      <button
        class="plain voice"
        style.color={part.color}
        style.--level={levels[part.gene()]}
        aria-label="{performer.name}'s {part.label}"
        aria-description="Level {levels[part.gene()]}"
        aria-pressed={performer.row.voices[part.gene()]}
        aria-disabled={is_only}
        data-tip={if is_only { "At least one voice stays on" } else { "The {part.voice}" }}
        on.click={pieces.edit_row(piece_id, performer.row.singer, :switch_voice(part.gene()))}
      >
        <span class="label">{part.label}</span>
        <span class="level">"{levels[part.gene()]}"</span>
      </button>
    }
  </div>
}
