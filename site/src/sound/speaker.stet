// Plays notes as they come. It's behind a port, so that a page test can listen in.
import browser

import ./score { Note }
import ./synth

pub port Speaker {
  play(notes: List<Note>, beat_seconds: F64)
  set_volume(volume: F64)
}

data Output { context: AudioContext, master: GainNode, room: AudioNode }

var output: Output? = none
var loudness = 1.0
var next_beat = 0.0

// Notes are scheduled this many seconds ahead, which leaves room for a timer to be late.
const lead = 0.05

pub data WebAudio {}

pub WebAudio is Speaker {
  fn play(self, notes: List<Note>, beat_seconds: F64) { schedule(notes, beat_seconds) }
  fn set_volume(self, volume: F64) { fade_to(volume) }
}

fn schedule(notes: [Note], beat_seconds: F64) {
  // A browser allows sound only after a click or a key press, so this waits for the first note.
  if @output is none and window.supports("AudioContext") { @output = open(@loudness) }
  opened = @output else return
  if opened.context.state != :running {
    wake(opened.context)

    // Its clock is standing still, so more beats would all sound with the one that's waiting.
    if @next_beat > opened.context.current_time { return }
  }

  time = beat_time(opened.context.current_time, @next_beat)
  @next_beat = time + beat_seconds
  synth.play(opened.room, notes, time, beat_seconds)
}

fn fade_to(volume: F64) {
  @loudness = volume
  opened = @output else return
  opened.master.gain.set_target_at_time(volume, opened.context.current_time, 0.02)
}

fn open(volume: F64) -> Output {
  context = AudioContext()
  master = GainNode(context, gain: volume)
  master.connect(context.destination)
  Output { context, master, room: synth.connect_room(context, master) }
}

// A phone suspends the sound for a call. If it won't resume yet, the next beat asks again.
action wake(context: AudioContext) {
  restart if running

  await context.resume() catch _ {}
}

// Timers jitter and the audio's clock doesn't, so a beat that's about on time is played exactly so.
fn beat_time(now: F64, expected: F64) -> F64 {
  if now + 0.005 <= expected <= now + lead * 2.5 { expected } else { now + lead }
}

expect beat_time(10.0, 10.02) == 10.02
expect beat_time(10.0, 3.0) == 10.0 + lead and beat_time(10.0, 10.4) == 10.0 + lead
