// The eight instruments, built from oscillators, and the room that they play in.
import browser
import random

import ../rules/parts { Part }
import ./score { Note }

// One oscillator. `ratio` multiplies the note's frequency, and `ring` is how many seconds a struck
// layer takes to fall to about a third. A layer that doesn't ring is held for the note's length.
data Layer { wave: Wave = :sine, ratio: F64 = 1.0, gain: F64, ring: F64? = none }
type Wave = sine | triangle | saw

// `swoop` is how far above its pitch a note starts, as a drum's does.
data Instrument {
  layers: List<Layer>,
  attack: F64 = 0.004,
  cutoff: F64 = 9000.0,
  swoop: F64 = 1.0,
  vibrato: F64 = 0.0,
  pan: F64 = 0.0,
}

fn instrument(part: Part) -> Instrument {
  match part {
    :belly => Instrument {
      layers: [Layer { gain: 0.26, ring: 0.34 }, Layer { wave: :saw, gain: 0.12, ring: 0.2 }],
      attack: 0.01,
      cutoff: 620.0,
    }
    :feet => Instrument {
      layers: [Layer { ratio: 0.5, gain: 0.3, ring: 0.08 }, Layer { gain: 0.13, ring: 0.04 }],
      swoop: 2.6,
    }
    :tail => Instrument {
      layers: [Layer { gain: 0.24, ring: 0.16 }, Layer { ratio: 4.0, gain: 0.07, ring: 0.03 }],
      pan: -0.5,
    }
    :wings => Instrument {
      layers: [
        Layer { wave: :saw, ratio: 0.997, gain: 0.045 },
        Layer { wave: :saw, ratio: 1.003, gain: 0.045 },
      ],
      attack: 0.16,
      cutoff: 1300.0,
      pan: 0.35,
    }
    :throat => Instrument {
      layers: [Layer { wave: :triangle, gain: 0.08 }, Layer { ratio: 2.0, gain: 0.035 }],
      attack: 0.11,
      cutoff: 1500.0,
      vibrato: 14.0,
      pan: -0.25,
    }
    :ears => Instrument {
      layers: [
        Layer { wave: :triangle, gain: 0.15, ring: 0.3 },
        Layer { wave: :saw, gain: 0.035, ring: 0.07 },
      ],
      cutoff: 3200.0,
      pan: 0.55,
    }
    :crest => Instrument {
      layers: [Layer { gain: 0.075 }, Layer { ratio: 3.0, gain: 0.008 }],
      attack: 0.05,
      vibrato: 9.0,
      pan: 0.15,
    }
    :lantern => Instrument {
      layers: [
        Layer { gain: 0.09, ring: 0.55 },
        Layer { ratio: 2.76, gain: 0.025, ring: 0.18 },
        Layer { ratio: 5.4, gain: 0.01, ring: 0.06 },
      ],
      pan: -0.6,
    }
  }
}

pub const echo_seconds = 2.0

// After this many seconds, even the bell is too faint to hear.
pub const longest_ring = 3.0
const release_seconds = 0.09

// Builds the room, and returns the node that the instruments play into.
pub fn connect_room(context: BaseAudioContext, output: AudioNode) -> AudioNode {
  input = GainNode(context, gain: 0.7)
  limiter = DynamicsCompressorNode(context, threshold: -10.0, knee: 8.0, ratio: 12.0, attack: 0.002)
  input.connect(limiter).connect(output)
  input
    .connect(ConvolverNode(context, buffer: echo(context)))
    .connect(GainNode(context, gain: 0.4))
    .connect(limiter)
  input
}

// A hall's echo is close to noise that dies away. Smoothing the noise makes it a warmer hall.
fn echo(context: BaseAudioContext) -> AudioBuffer {
  length = (context.sample_rate * echo_seconds).to_int_clamped(1, 1_000_000)
  buffer = context.create_buffer(2, length, context.sample_rate)
  var rng = random.new(1)
  for channel in 0..2 {
    var samples = List<F32>(), noise = 0.0
    for index in 0..length {
      noise += (rng.float() * 2.0 - 1.0 - noise) * 0.3
      left = 1.0 - F64(index) / F64(length)
      samples.push(F32(noise * left * left * left))
    }

    buffer.copy_to_channel(samples, channel)
  }

  buffer
}

// Schedules the notes of a beat that starts at `time`, on the audio's clock.
pub fn play(room: AudioNode, notes: [Note], time: F64, beat_seconds: F64) {
  for note in notes {
    play_note(room, note, time + note.start * beat_seconds, note.length * beat_seconds)
  }
}

fn play_note(room: AudioNode, note: Note, start: F64, seconds: F64) {
  context = room.context
  played = instrument(note.part)
  filter = BiquadFilterNode(context, type: :lowpass, frequency: played.cutoff)
  filter.connect(StereoPannerNode(context, pan: played.pan)).connect(room)
  for layer in played.layers {
    envelope = GainNode(context, gain: 0.0)
    envelope.gain.set_value_at_time(0.0, start)
    envelope.gain.linear_ramp_to_value_at_time(layer.gain * note.loudness, start + played.attack)
    fade_start = start
      + if layer.ring is none { max(seconds * 0.9, played.attack) } else { played.attack }
    fade = layer.ring else release_seconds
    envelope.gain.set_target_at_time(0.0, fade_start, fade)

    end = fade_start + fade * 7.0
    tone = oscillator(context, layer.wave, score.frequency(note.pitch) * layer.ratio)
    bend(tone, played, start, end)
    tone.connect(envelope).connect(filter)
    tone.start(start)
    tone.stop(end)
  }
}

fn oscillator(context: BaseAudioContext, wave: Wave, frequency: F64) -> OscillatorNode {
  match wave {
    :sine => OscillatorNode(context, frequency: frequency, type: :sine)
    :triangle => OscillatorNode(context, frequency: frequency, type: :triangle)
    :saw => OscillatorNode(context, frequency: frequency, type: :sawtooth)
  }
}

// Adds the instrument's swoop and vibrato to a tone.
fn bend(tone: OscillatorNode, played: Instrument, start: F64, end: F64) {
  if played.swoop > 1.0 {
    frequency = tone.frequency.value
    tone.frequency.set_value_at_time(frequency * played.swoop, start)
    tone.frequency.exponential_ramp_to_value_at_time(frequency, start + 0.04)
  }

  if played.vibrato > 0.0 {
    wobble = OscillatorNode(tone.context, frequency: 5.2)
    wobble.connect(GainNode(tone.context, gain: played.vibrato)).connect(tone.detune)
    wobble.start(start)
    wobble.stop(end)
  }
}
