// The nest, where grown creatures sing, eat and sleep.
import icons { Icon }

import ../state/choir
import ../state/desk
import ../state/feeding
import ../state/home
import ../state/music
import ../state/performance
import ../state/place
import ./crossing { Crossing }
import ./perch { Perch }

live with_appetite = home.creatures.filter(it => not it.care.is_full())
live with_voice = home.creatures.filter(it => it.care.can_start_singing())

fn noise() -> Text {
  if performance.is_playing { return "A piece is being performed, so nobody can rest." }
  singers = choir.singers.size.with_noun("creature is", "creatures are")
  match (desk.is_playing, choir.singers.is_empty()) {
    (false, true) => "All is quiet, so everyone can rest."
    (true, true) => "The desk is playing, so nobody can rest."
    (false, false) => "{singers} singing, so nobody can rest."
    (true, false) => "The desk is playing and {singers} singing, so nobody can rest."
  }
}

pub view NestRoom() {
  var is_crossing = false

  if home.creatures.is_empty() {
    <div class="empty">
      <Icon name={icons.egg}/>
      <h2>"Nobody lives here yet"</h2>
      <p>
        "Grow an egg until its mix repeats, and then keep the creature. With two, you can breed."
      </p>
      <button class="primary" on.click={place.go(:desk)}>"Go to the desk"</button>
    </div>
    return
  }

  <header>
    <p class="noise" role="status">
      <Icon name={if music.is_quiet { icons.moon } else { icons.audio_lines }}/>{noise()}
    </p>
    if home.creatures.size > 1 {
      <button
        disabled={@with_appetite.is_empty()}
        on.click={for it in @with_appetite { feeding.feed(it.id) }}
      >
        "Feed all"
      </button>
      <button
        disabled={@with_voice.is_empty()}
        on.click={for it in @with_voice { choir.start(it) }}
      >
        "All sing"
      </button>
    }
    <button disabled={music.is_quiet} on.click={music.hush()}>"Hush"</button>
    if home.creatures.size > 1 {
      <button class="primary" on.click={@is_crossing = true}>
        <Icon name={icons.egg}/>"Cross two creatures"
      </button>
    }
  </header>
  if @is_crossing { <Crossing on.close={@is_crossing = false}/> }
  <div class="perches" tabindex="-1">
    for creature in home.creatures { <Perch creature={creature}/> }
    <button class="plain vacancy" on.click={place.go(:desk)}>
      <Icon name={icons.egg}/>
      if home.creatures.size == 1 { "Grow a mate from another egg" } else { "Grow another" }
    </button>
  </div>
}
