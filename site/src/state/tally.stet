// What time and noise have done to the creatures since the nest was last saved.
//
// A browser has no lock on its storage, so of two tabs' saves at one moment, one is lost. Only a
// press or a link saves the nest, then, and what happens by itself goes in this save of its own.
import storage

import ../rules/nest { Nest, Sound, Tally, Time, latest_time }
import ./saves

live saved = storage.slot("tally", Tally {}, on.outside_change: count_again())
pub live latest = @saved.value

pub var now = time_now()

// This tab's latest beat.
var sounding: Sound? = none

// The nest as of the latest sound, in any tab.
live counted = caught_up(saves.nest.value, @latest)

// The nest as it is now. Quiet is worked out from the clock, so nothing has to be saved while the
// creatures rest.
pub live present = rested(@counted, @now)

fn time_now() -> Time { Clock.now().ms().clamp(0, latest_time) }

fn caught_up(take home: Nest, tally: Tally) -> Nest {
  home.catch_up(tally)
  home
}

fn rested(take home: Nest, time: Time) -> Nest {
  home.rest_until(time)
  home
}

fn save(later: Nest) {
  @saved.set(Tally { from: saves.nest.value.ledger(), to: later.ledger() })
}

pub fn read_the_clock() { @now = time_now() }

// If the clock has been set back, counting starts again from there.
task watch_the_clock {
  loop {
    await sleep(500ms)
    read_the_clock()
    if @counted.is_ahead_of(@now) { save(@present) }
  }
}

// A beat that's late is counted from when it was due, so that the wait for it isn't taken for
// quiet.
pub fn hear(length: Duration, singers: [Int], lateness: Duration) {
  if @present.creatures.is_empty() { return }
  read_the_clock()
  sound = Sound { start: @now - lateness.ms(), milliseconds: u16(length.ms()), singers }
  @sounding = sound
  save(@counted.after(sound))
}

// Two tabs that play in step save at the same moments, so one may lose every beat. Counting a beat
// again changes nothing unless it was lost.
fn count_again() {
  sound = @sounding else return
  is_sounding = sound.start <= time_now() < sound.end()
  if not is_sounding or @counted.is_ahead_of(sound.start) { return }
  later = @counted.after(sound)
  if later.ledger() != @counted.ledger() { save(later) }
}
