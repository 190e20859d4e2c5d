// The creatures in the nest that are singing.
import ../rules/growth { Life }
import ../rules/nest { Creature }
import ../rules/wiring { Mix }
import ../sound/score { Note }
import ./home

// `joined` is the choir's beat when this singer came in.
pub data Singer { id: Int, life: Life, joined: Size }

pub var singers = List<Singer>()
var beat: Size = 0

// A singer picks up from the beat at which it became adult.
fn Singer.beat_of_life(self, choir_beat: Size) -> Size { @life.last_beat() + choir_beat - @joined }

// What a creature is singing now, or none if it isn't.
pub fn mix_of(id: Int) -> Mix? {
  singer = try @singers.first_where(it => it.id == id)
  singer.life.mix_at(singer.beat_of_life(@beat))
}

pub fn start(creature: Creature) {
  if mix_of(creature.id) is none and creature.care.can_start_singing() {
    @singers.push(Singer { id: creature.id, life: creature.adult.life(), joined: @beat })
  }
}

pub fn stop(id: Int) { @singers.retain(singer => singer.id != id) }

pub fn stop_all() { @singers.clear() }

// Moves on one beat, and returns each singer's notes.
pub fn next_notes() -> List<List<Note>> {
  @beat += 1
  @singers.map(singer => score.notes_at(singer.life, singer.beat_of_life(@beat)))
}

fn can_go_on(singer: Singer) -> Bool {
  home.creature(singer.id) is some(it) and not it.care.is_spent()
}

// A singer stops when it runs out of food or rest, or has been released.
task stop_those_who_cant_sing {
  restart on @singers.count(singer => not can_go_on(singer))

  @singers = @singers.filter(singer => can_go_on(singer))
}
