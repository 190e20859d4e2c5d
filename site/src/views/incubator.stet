// The egg that's on the desk, held up to the light, and a few words on how it's doing.
import ../rules/breeding { Adult }
import ../rules/names
import ../state/desk
import ../state/home
import ../state/place
import ../state/songbook
import ./body { Body }

// The shell is in two halves, which meet along a crack.
const shell_top = "M-99 10C-96-56-54-122 0-122S96-56 99 10L70-4L44 16L14-4L-14 16L-44-4L-70 16z"

const shell_bottom =
  "M-99 10C-103 76-60 118 0 118S103 76 99 10L70-4L44 16L14-4L-14 16L-44-4L-70 16z"

// An embryo grows quickly at first, and never quite fills its shell.
fn embryo_size(beat: Size) -> F64 { 0.42 + 0.56 * F64(beat) / (F64(beat) + 14.0) }

pub view Incubator() {
  live is_adult = desk.session.is_adult()
  live name = desk.egg.name

  <section class="incubator" aria-label="The incubator">
    <svg
      viewBox="-170 -135 340 270"
      role="img"
      aria-label={if @is_adult { "{@name}, hatched" } else { "{@name}, in the egg" }}
      class.hatched={@is_adult}
      style.--hue={body.hue(desk.life.wiring)}
      style.--loudness={F64(desk.session.mix().sum(level => Int(level))) / 56.0}
    >
      <radialGradient id="halo">
        <stop offset="0.35"/>
        <stop offset="1" stop-opacity="0"/>
      </radialGradient>
      <circle class="halo" r="150" fill="url(#halo)"/>
      <g class="embryo" style.--size={if @is_adult { 1.3 } else { embryo_size(desk.session.beat) }}>
        <Body
          wiring={desk.life.wiring}
          mix={desk.session.mix()}
          face={if @is_adult { :awake } else { :asleep }}
        />
      </g>
      <path class="shell upper" d={shell_top}/>
      <path class="shell lower" d={shell_bottom}/>
      <g class="gloss">
        <path d="M-99 10C-96-56-54-122 0-122S96-56 99 10C103 76 60 118 0 118S-103 76-99 10"/>
        <path class="shine" d="M-72-30C-64-62-48-86-26-98"/>
      </g>
    </svg>
    <div class="words">
      <h2>{@name}</h2>
      <p class="lineage">{names.descent(desk.egg.lineage)}</p>
      <Report/>
      <Keep/>
    </div>
  </section>
}

fn keep() {
  desk.pause()

  // If another tab kept it first, it's in the nest all the same.
  _ = home.keep(desk.egg, desk.session) catch refusal {
    if refusal != :already_kept { panic("only an adult has this button") }
  }

  place.go(:nest)
}

view Keep() {
  live twin =
    Adult.of(desk.wiring, desk.life.touches).map(adult => home.twin_of(adult)?.name) else none

  <div class="keep">
    if desk.session.is_adult() {
      if @twin is some(name) {
        <button on.click={place.go(:nest)}>"Visit {name} in the nest"</button>
      } else {
        <button class="primary" on.click={keep()}>"Keep in the nest"</button>
      }
    }
  </div>
}

view Report() {
  <div
    class="report"
    class.tipped={desk.is_tipped}
    class.ran-out={desk.session.is_out_of_tape()}
    role="status"
  >
    <p class="outlook">{outlook_words()}</p>
    <p class="advice">{advice()}</p>
  </div>
}

fn outlook_words() -> Text {
  outlook = desk.outlook else return "No song before the tape runs out"
  song = "{songbook.title_on_desk(outlook)}, {names.song_shape(outlook)}"
  if desk.session.is_adult() { return "Sings {song}" }
  if desk.session.is_held() { "Let go now for {song}" } else { "Heading for {song}" }
}

fn advice() -> Text {
  session = desk.session
  if session.is_adult() {
    start = desk.life.song_start else panic("an adult has a song")
    return "Adult, since beat {desk.life.last_beat()} repeated beat {start}. Rewind to try again."
  }

  if session.is_out_of_tape() {
    return "The tape ran out before a mix repeated with no touch in between. Rewind and try another touch."
  }

  if session.is_held() and not (desk.is_playing or desk.is_tipped) {
    return "Play or step, to record this hold."
  }

  if session.is_replaying() and not desk.is_playing {
    return "Press Play to hear its recorded touches."
  }

  if session.is_replaying() {
    return "Replaying its touches. Hold a fader to record over them."
  }

  if desk.is_tipped {
    return "Tipped! That's not the song it would have grown alone."
  }

  if session.is_held() { return "No change yet. Keep holding, or slide the fader." }
  if session.beat == 0 and not desk.is_playing { return "Press Play, and listen to it grow." }
  if desk.tips.any(tip => tip.beat >= session.beat) {
    "When a fader's lamp lights, hold it for four beats to tip the song."
  } else {
    "No sensitive moment is ahead, but sliding a fader may still tip it."
  }
}
