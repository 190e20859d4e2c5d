// How fast the beats come, on the desk or in a piece.

// This is in beats a minute.
pub type Tempo = Int where 50 <= it <= 240

// This is a beat at the slowest tempo.
pub const longest_beat_ms = 1200

pub fn beat_length(tempo: Tempo) -> Duration {
  claim result.ms() <= longest_beat_ms

  // Noise is counted in whole milliseconds, and never for more than the beat lasts.
  claim result.ms() * tempo <= 60_000 < (result.ms() + 1) * tempo

  1m / tempo
}

pub fn beat_seconds(tempo: Tempo) -> F64 { 60.0 / F64(tempo) }
