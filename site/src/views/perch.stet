// One grown creature, with its needs and what can be done for it.
import icons { Icon }
import widgets/dialog

import ../rules/care
import ../rules/names
import ../rules/nest { Creature }
import ../rules/wiring { Mix }
import ../state/choir
import ../state/desk
import ../state/feeding
import ../state/home
import ../state/music
import ../state/performance
import ../state/pieces
import ../state/place
import ../state/songbook
import ./body { Body }
import ./gauge { Gauge }
import ./plot

fn in_pieces(count: Size) -> Text {
  match count {
    0 => "It's in no pieces."
    1 => "It's in 1 piece, and its row goes too."
    else => "It's in {count} pieces, and its rows go too."
  }
}

action release(creature: Creature) {
  skip if running

  parts = in_pieces(pieces.count_with(creature.tag()))
  detail = "It leaves the nest for good. Its children stay. {parts}"
  if await dialog.confirm(
    "Release {creature.name}?",
    detail: detail,
    accept: "Release",
    is_destructive: true,
  ) {
    home.release(creature.id)
    pieces.remove_rows_of(creature.tag())
  }
}

// Its egg goes back on the tray if it had been discarded.
fn replay(creature: Creature) {
  desk.replay(home.add_egg(creature.adult.wiring, creature.lineage), creature.adult.touches)
  place.go(:desk)
}

pub view Perch(creature: Creature) {
  live adult = creature.adult
  live life = @adult.life()
  live title = songbook.title_of(@adult)
  live in_choir = choir.mix_of(creature.id)
  live singing: Mix? = if @in_choir is none { performance.mix_of(creature.id) } else { @in_choir }
  live is_eating = feeding.is_eating(creature.id)
  live face: body.Face = if @singing is not none or @is_eating {
    :awake
  } else if music.is_quiet and creature.care.rest < care.full {
    :asleep
  } else if creature.care.can_cross() {
    :awake
  } else {
    :weary
  }

  song = @life.song() else panic("an adult has a song")

  <article class="perch" class.singing={@singing is not none} style.--hue={body.hue(@adult.wiring)}>
    <svg viewBox="-125 -100 250 190" aria-hidden="true">
      <ellipse class="cushion" cy="70" rx="72" ry="13"/>
      <Body
        wiring={@adult.wiring}
        mix={@singing else body.pose(song.mixes[0], @is_eating)}
        face={@face}
      />
      if @face == :asleep { <text class="snore" x="58" y="-54">"z z z"</text> }
      if @is_eating { <text class="morsel">"♪"</text> }
    </svg>
    <h2>{creature.name}</h2>
    <p class="muted">{names.descent(creature.lineage)}</p>
    <div class="song">
      <span><plot.Thumbnail song={song}/></span>
      <p><b>{@title}</b><small>{names.song_shape(song)}</small></p>
    </div>
    <Gauge label="Food" meter={creature.care.food} wanted={care.enough_to_cross}/>
    <Gauge label="Rest" meter={creature.care.rest} wanted={care.enough_to_cross}/>
    <p class="condition" class.ready={creature.care.can_cross()}>
      {names.condition(creature.care)}
    </p>
    <Buttons creature={creature} is_singing={@in_choir is not none}/>
  </article>
}

view Buttons(creature: Creature, is_singing: Bool) {
  verb = if is_singing { "Stop" } else { "Sing" }

  <footer>
    <button
      aria-label="Feed {creature.name}"
      disabled={creature.care.is_full()}
      on.click={feeding.feed(creature.id)}
    >
      "Feed"
    </button>
    <button
      aria-label="{verb}, {creature.name}"
      disabled={not is_singing and not creature.care.can_start_singing()}
      on.click={if is_singing { choir.stop(creature.id) } else { choir.start(creature) }}
    >
      <Icon name={if is_singing { icons.square } else { icons.music }}/>{verb}
    </button>
    <button
      class="ghost icon end"
      aria-label="Replay {creature.name}'s growth"
      data-tip="Replay its growth on the desk"
      on.click={replay(creature)}
    >
      <Icon name={icons.sliders_vertical}/>
    </button>
    <button
      class="ghost icon"
      aria-label="Release {creature.name}"
      data-tip="Release it"
      on.click={release(creature)}
    >
      <Icon name={icons.door_open}/>
    </button>
  </footer>
}
