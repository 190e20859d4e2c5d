// The dialog in which two creatures are crossed, gene by gene.
import icons { Icon }
import widgets/dialog
import widgets/toasts

import ../rules/breeding { Parent, Picks }
import ../rules/growth
import ../rules/moments
import ../rules/names
import ../rules/nest { CrossRefusal }
import ../rules/parts { Part }
import ../rules/wiring { Mix, Wiring }
import ../state/desk
import ../state/home
import ../state/music
import ../state/place
import ./body { Body }
import ./cables
import ./plot

// Every part is shown at its fullest, so that it's easy to see whose it is.
const portrait: Mix = [4, 4, 6, 6, 2, 7, 6, 6]

// A shuffle takes four genes from each parent.
fn shuffled() -> Picks {
  var picks: Picks = [:first, :first, :first, :first, :second, :second, :second, :second]
  for index in 1..picks.size { picks.swap(index, Random.below(index + 1)) }
  picks
}

// The dialog opens on the best of a few shuffles, since a quick, still chord is a poor first child.
fn suggested_picks() -> Picks {
  first = home.creature(suggested_parent(0)) else return shuffled()
  second = home.creature(suggested_parent(1)) else return shuffled()
  tries = List.filled_by(8, _ => shuffled())
  tries.max_by(picks => promise(breeding.cross(first.adult, second.adult, picks))) else shuffled()
}

fn promise(wiring: Wiring) -> (Int, Int) {
  (min(moments.repertoire(wiring).size, 3), min(growth.grow(wiring, []).last_beat(), 40))
}

// Those that are ready to cross come first.
fn suggested_parent(place_in_line: Size) -> Int {
  home.creatures.sorted_by(it => not it.care.can_cross()).get(place_in_line)?.id else 0
}

table explain(refusal: CrossRefusal) -> Str {
  :same_creature => "Choose two different creatures."
  :needs_care    => "Both parents need their food and rest at least half full."
  :same_egg      => "You already have the egg that these genes make."
  :gone          => "One of them has left the nest."
}

pub view Crossing(on.close) {
  var first_id = suggested_parent(0)
  var second_id = suggested_parent(1)
  var picks = suggested_picks()

  live first_adult = home.creature(@first_id)?.adult
  live second_adult = home.creature(@second_id)?.adult
  live refusal = home.refusal_to_cross(@first_id, @second_id, @picks)

  fn lay_egg() {
    egg = home.cross(@first_id, @second_id, @picks) catch refused {
      toasts.show(explain(refused), kind: :error)
      return
    }

    music.hush()
    desk.load(egg, [])
    place.go(:desk)
  }

  <dialog.Dialog class="crossing" aria-label="Cross two creatures" on.close={on.close()}>
    <h2>"Cross two creatures"</h2>
    <p class="muted">
      "The child gets each gene's connections from one parent, and none of your touches."
    </p>
    <div class="family">
      <ParentChoice label="First parent" id={edit @first_id}/>
      if @first_adult is some(first) and @second_adult is some(second) {
        <Child wiring={breeding.cross(first, second, @picks)}/>
      }
      <ParentChoice label="Second parent" id={edit @second_id}/>
    </div>
    if @first_adult is some(first) and @second_adult is some(second) {
      <div class="genes">
        for part in Part.all {
          <Choice part={part} parent={:first} wiring={first.wiring} picks={edit @picks}/>
          <b style.color={part.color}>{part.label}</b>
          <Choice part={part} parent={:second} wiring={second.wiring} picks={edit @picks}/>
        }
      </div>
    }
    <footer>
      <p role="status">
        if @refusal is some(refusal) { {explain(refusal)} }
      </p>
      if @refusal == :needs_care and not music.is_quiet {
        <button on.click={music.hush()}>"Hush the room"</button>
      }
      <button on.click={@picks = shuffled()}><Icon name={icons.shuffle}/>"Shuffle"</button>
      <button on.click={on.close()}>"Cancel"</button>
      <button class="primary" disabled={@refusal is not none} on.click={lay_egg()}>
        "Lay the egg"
      </button>
    </footer>
  </dialog.Dialog>
}

view Portrait(wiring: Wiring) {
  <svg class="portrait" viewBox="-100 -92 200 170" aria-hidden="true">
    <Body wiring={wiring} mix={portrait} face={:awake}/>
  </svg>
}

view ParentChoice(label: Str, edit id: Int) {
  <div class="member">
    if home.creature(@id) is some(parent) { <Portrait wiring={parent.adult.wiring}/> }
    <select aria-label={label} value={edit @id}>
      if home.creature(@id) is none { <option value="{@id}">"Choose another"</option> }
      for creature in home.creatures { <option value="{creature.id}">{creature.name}</option> }
    </select>
    if home.creature(@id) is some(parent) {
      <small class="need" class.ready={parent.care.can_cross()}>
        {names.condition(parent.care)}
      </small>
    }
  </div>
}

view Child(wiring: Wiring) {
  live songs = moments.repertoire(wiring)

  <div class="member child">
    <Portrait wiring={wiring}/>
    if @songs.first() is some(song) {
      <span class="preview"><plot.Thumbnail song={song}/></span>
      <small>"Alone, {names.song_shape(song)}"</small>
      <small>"{(@songs.size - 1).with_noun("other song", "other songs")} to find"</small>
    } else {
      <small>"Alone, it won't settle in {growth.tape_length} beats"</small>
    }
  </div>
}

// One parent's copy of a gene, drawn as the plugs that go into it.
view Choice(part: Part, parent: Parent, wiring: Wiring, edit picks: Picks) {
  weights = wiring.genes[part.gene()].weights

  <button
    class="small"
    aria-label="{part.label} from the {parent.name} parent"
    data-tip={cables.describe(wiring, part)}
    aria-pressed={@picks[part.gene()] == parent}
    on.click={@picks[part.gene()] = parent}
  >
    for source in Part.all {
      weight = weights[source.gene()]
      if weight == 0 { continue }
      <span style.color={source.color}>
        {(if weight > 0 { "+" } else { "−" }).repeat(weight.abs())}
        <span class="source">{source.label}</span>
      </span>
    }
  </button>
}
