// A creature's meal, in the nest or on the stage.
import ../sound/score
import ../sound/speaker { Speaker }
import ./home
import ./music

// The meal counts at once, and the creature is then shown eating for a moment.
pub action feed(id: Int) {
  restart if running for id

  home.feed(id)
  thank()
  await sleep(700ms)
}

pub fn is_eating(id: Int) -> Bool { feed.running_for(id) }

// However many are fed at once, they give thanks once.
action thank() {
  skip if running

  if music.is_quiet { Speaker.play(score.thanks(), 0.5) }
  await sleep(200ms)
}
