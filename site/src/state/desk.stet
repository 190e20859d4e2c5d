// The egg that's on the desk, and the listener's hands on it.
import router
import widgets/toasts

import ../rules/breeding { Egg }
import ../rules/growth
import ../rules/moments
import ../rules/session { Holder, Session }
import ../rules/wiring { Gene, Hands, Level }
import ./home
import ./songbook

pub var egg = home.eggs[0]
pub var session = Session(home.eggs[0].wiring, [])
pub var is_playing = false

pub live life = @session.life
pub live tips = moments.tips(@life)

pub live wiring = @life.wiring
live untouched_song = growth.grow(@wiring, []).song()
pub live outlook = @session.outlook()

// Whether the touches have led to some song other than the one that the egg grows alone.
pub live is_tipped = @outlook is not none and @outlook != @untouched_song

// A moment is judged with the other faders free, so none is offered while one is held.
pub fn is_sensitive(gene: Gene) -> Bool {
  not @session.is_held() and @tips.any(tip => tip.beat == @session.beat and tip.gene == gene)
}

// Touches are saved only with a creature, or with a song that they were the first to find.
live has_unsaved_touches = not @life.touches.is_empty()
  and not songbook.entries.any(entry => entry.touches == @life.touches)
  and not home.creatures.any(it => it.adult.wiring == @wiring and it.adult.touches == @life.touches)

// Puts an egg on the desk, with any touches that are to be played back.
pub fn load(egg: Egg, touches: [Hands]) {
  start_over(egg, touches)
  pause()
}

fn start_over(egg: Egg, touches: [Hands]) {
  if @has_unsaved_touches { offer_undo(copy @egg, copy @session) }
  @egg = egg
  @session = Session(egg.wiring, touches)
}

// The egg goes back on the tray if it had been discarded.
action offer_undo(egg: Egg, session: Session) {
  overlap if running

  if await toasts.show_with_button("Your touches on {egg.name} were taken off the desk.", "Undo") {
    load(home.add_egg(egg.wiring, egg.lineage), session.life.touches)
    seek(session.beat)
  }
}

pub fn replay(egg: Egg, touches: [Hands]) {
  load(egg, touches)
  @is_playing = true
}

pub fn toggle_playing() {
  @is_playing = not @is_playing and not @session.is_out_of_tape()
}

pub fn pause() { @is_playing = false }

pub fn advance() { @session.advance() }

pub fn seek(beat: Size) { @session.seek(beat) }

pub fn erase_touches() { start_over(copy @egg, []) }

pub fn grab(gene: Gene, holder: Holder) { @session.grab(gene, holder) }

pub fn slide(gene: Gene, level: Level) { @session.slide(gene, level) }

pub fn nudge(gene: Gene, notches: i8) { @session.nudge(gene, notches) }

pub fn lift(gene: Gene, holder: Holder) { @session.lift(gene, holder) }

pub fn lift_all() { @session.lift_all() }

pub fn toggle_latch(gene: Gene) { @session.toggle_latch(gene) }

// A link's egg is here before it's on the tray, which by then may have it already, or another of
// its name.
task follow_the_tray {
  run while home.egg(@wiring) is some(egg)

  @egg = egg
}

// A key or a button that's let go in another window is never reported.
task lift_fingers_on_leaving {
  loop {
    await Window.wait_for(["blur"])
    lift_all()
  }
}

task stop_at_end_of_tape {
  run while @session.is_out_of_tape()

  pause()
}

task guard_unsaved_touches {
  run while @has_unsaved_touches

  await router.ask_before_leaving("Leave, and lose the touches on the desk?")
}
