// Records a growth or a piece as a WAV file, with the same instruments that play it on the page.
import browser

import ../rules/cast { Performer }
import ../rules/growth { Life }
import ./score { Note }
import ./synth

const sample_rate = 32_000

// The recording goes on for this many beats after the creature is adult.
const encore_beats = 16

// The browser works on every note that's scheduled, even before it sounds. So a long recording is
// made in takes of this many beats, which are added together and then played into the room.
const take_beats = 4

fn samples_in(seconds: F64) -> Size { (seconds * F64(sample_rate)).to_int_clamped(0, 1 << 30) }

pub fn of_growth(life: Life) -> List<List<Note>> {
  beats = life.last_beat() + if life.song_start is none { 0 } else { encore_beats }
  List.filled_by(beats, at => score.notes_at(life, at + 1))
}

pub fn of_piece(performers: [Performer]) -> List<List<Note>> {
  // It has every beat of the piece, with the notes that a performance plays.
  claim result.size == cast.length(performers)
  claim every at, notes in result { identical(notes, score.piece_notes(performers, at + 1)) }

  List.filled_by(cast.length(performers), at => score.piece_notes(performers, at + 1))
}

// `beats` has each beat's notes.
pub fn record(beats: [List<Note>], beat_seconds: F64) -> List<u8> {
  length = samples_in(F64(beats.size + 1) * beat_seconds + synth.echo_seconds)
  var channels = List.filled(2, List.filled(length, F32(0.0)))
  for first in 0..beats.size by take_beats {
    sound = await record_take(beats[first..min(first + take_beats, beats.size)], beat_seconds)
    start = samples_in(F64(first) * beat_seconds)
    for channel, edit samples in channels {
      for index, sample in sound.get_channel_data(channel).list() {
        if start + index < length { samples[start + index] += sample }
      }
    }
  }

  sound = await play_into_room(channels, length)
  wav(sound.get_channel_data(0).list(), sound.get_channel_data(1).list())
}

// Records a few beats' notes, and lets the last of them ring out.
fn record_take(beats: [List<Note>], beat_seconds: F64) -> AudioBuffer {
  seconds = F64(beats.size + 1) * beat_seconds + synth.longest_ring
  context = OfflineAudioContext(2, samples_in(seconds), sample_rate)
  for beat, notes in beats {
    synth.play(context.destination, notes, F64(beat) * beat_seconds, beat_seconds)
  }

  await context.start_rendering()
}

fn play_into_room(channels: [List<F32>], length: Size) -> AudioBuffer {
  context = OfflineAudioContext(2, length, sample_rate)
  buffer = context.create_buffer(2, length, sample_rate)
  for channel, samples in channels { buffer.copy_to_channel(samples, channel) }
  player = AudioBufferSourceNode(context, buffer: buffer)
  player.connect(synth.connect_room(context, context.destination))
  player.start()
  await context.start_rendering()
}

// A stereo WAV file of 16-bit samples.
fn wav(left: [F32], right: [F32]) -> List<u8> {
  data_size = u32(left.size * 4)
  var file = List<u8>()
  file.extend("RIFF")
  file.put_le32(36 + data_size)
  file.extend("WAVEfmt ")
  file.put_le32(16)  // The size of this description
  file.put_le16(1)   // Plain samples
  file.put_le16(2)   // Channels
  file.put_le32(sample_rate)
  file.put_le32(sample_rate * 4)  // Bytes a second
  file.put_le16(4)                // Bytes for both channels' samples
  file.put_le16(16)               // Bits in a sample
  file.extend("data")
  file.put_le32(data_size)
  for index, sample in left {
    file.put_le16(sample_bits(sample))
    file.put_le16(sample_bits(right[index]))
  }

  file
}

fn sample_bits(sample: F32) -> u16 {
  u16.wrap((F64(sample) * 32767.0).to_int_clamped(-32767, 32767))
}

expect wav([1.0], [-2.0])[40..] == [4, 0, 0, 0, 0xff, 0x7f, 0x01, 0x80]
