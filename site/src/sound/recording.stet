// Records a growth as a WAV file, with the same instruments that play it on the desk.
import browser

import ../rules/growth { Life }
import ./score
import ./synth

const sample_rate = 32_000

// The recording goes on for this many beats after the creature is adult.
const encore_beats = 16

pub fn record(life: Life, beat_seconds: F64) -> List<u8> {
  beats = life.last_beat() + if life.song_start is none { 0 } else { encore_beats }
  seconds = F64(beats + 1) * beat_seconds + synth.echo_seconds
  length = (seconds * F64(sample_rate)).to_int_clamped(1, Int.max_value())
  context = OfflineAudioContext(2, length, sample_rate)
  room = synth.connect_room(context, context.destination)
  for beat in 1..=beats {
    synth.play(room, score.notes_at(life, beat), F64(beat - 1) * beat_seconds, beat_seconds)
  }

  sound = await context.start_rendering()
  wav(sound.get_channel_data(0).list(), sound.get_channel_data(1).list())
}

// A stereo WAV file of 16-bit samples.
fn wav(left: [F32], right: [F32]) -> List<u8> {
  data_size = u32(left.size * 4)
  var file = List<u8>()
  file.extend("RIFF")
  file.put_le32(36 + data_size)
  file.extend("WAVEfmt ")
  file.put_le32(16)  // The size of this description
  file.put_le16(1)   // Plain samples
  file.put_le16(2)   // Channels
  file.put_le32(sample_rate)
  file.put_le32(sample_rate * 4)  // Bytes a second
  file.put_le16(4)                // Bytes for both channels' samples
  file.put_le16(16)               // Bits in a sample
  file.extend("data")
  file.put_le32(data_size)
  for index, sample in left {
    file.put_le16(sample_bits(sample))
    file.put_le16(sample_bits(right[index]))
  }

  file
}

fn sample_bits(sample: F32) -> u16 {
  u16.wrap((F64(sample) * 32767.0).to_int_clamped(-32767, 32767))
}

expect wav([1.0], [-2.0])[40..] == [4, 0, 0, 0, 0xff, 0x7f, 0x01, 0x80]
