// These listen to downloads. test/listen.py checks that the desk sounds just like a download.
import math { tau }
import random
import test_tabs { BrowserTab, becomes_true, css, open_tab, wait }

import ../rules/parts { Part }
import ../rules/samples { given, holding, jumble, miki, wired }
import ../rules/wiring { Gene, Hands, Level }
import ../state/metronome { Timekeeper }
import ../steps { NoWorker, add_row, make_piece, open_egg, open_with_three_creatures }

with test_tabs, Timekeeper = NoWorker {}

fn download(tab: BrowserTab, limit: Duration = 6h) -> List<u8> {
  earlier = tab.downloads().size
  tab.click("Download as sound")

  // The test's clock runs far ahead of the real time that the browser needs for this.
  expect becomes_true(limit, () => tab.downloads().size == earlier + 1)
  tab.downloads()[earlier].body
}

// A stretch of one channel of a WAV file, from -1 to 1. The times are in seconds.
fn excerpt(file: [u8], channel: Int, from: F64, to: F64) -> List<F64> {
  (first, last) = (44 + samples_in(from) * 4, 44 + samples_in(to) * 4)
  file[first..last].chunks(4).map(frame => F64(i16.wrap(frame.le16(channel * 2) else 0)) / 32767.0)
}

fn loudness(sound: [F64]) -> F64 {
  (sound.sum(sample => sample * sample) / F64(sound.size)).sqrt()
}

// How strongly a frequency sounds. The ends are faded, so that a loud neighbor doesn't leak in.
fn strength(sound: [F64], frequency: F64) -> F64 {
  var along = 0.0, across = 0.0
  for index, sample in sound {
    faded = sample * (1.0 - (tau * F64(index) / F64(sound.size)).cos())
    angle = tau * frequency * F64(index) / 32_000.0
    along += faded * angle.cos()
    across += faded * angle.sin()
  }

  along.hypot(across) / F64(sound.size)
}

// What each fader should sound like. `pitches` are in hertz, for levels 1, 4 and 7, and the voice
// comes in `delay` seconds into a beat. No two have the same `character`.
data Voice { pitches: [F64; 3], delay: F64 = 0.0, character: Str }

table voice(part: Part) -> Voice {
  :belly   => Voice { pitches: [73.4, 98.0, 146.8], character: "struck, middle, 2.00" }
  :feet    => Voice { pitches: [110.0, 164.8, 246.9], character: "struck, middle, 0.50" }
  :tail    => Voice { pitches: [220.0, 329.6, 493.9], delay: 0.25, character: "struck, left, 4.00" }
  :wings   => Voice { pitches: [164.8, 246.9, 370.0], character: "held, right, 2.00" }
  :throat  => Voice { pitches: [185.0, 293.7, 440.0], character: "held, left, 2.00" }
  :ears    => Voice { pitches: [293.7, 440.0, 659.3], delay: 0.125, character: "struck, right, 3.00" }
  :crest   => Voice { pitches: [329.6, 493.9, 740.0], character: "held, right, 3.00" }
  :lantern => Voice { pitches: [493.9, 740.0, 1174.7], delay: 0.375, character: "struck, left, 2.76" }
}

// Whether the note at `start` lasts, which side it's on, and which multiple of its pitch colors it.
fn character(file: [u8], start: F64, pitch: F64) -> Text {
  // In its first instant, a held note has hardly begun, and the room's echo hasn't blurred its
  // side.
  (left, right) = (excerpt(file, 0, start, start + 0.02), excerpt(file, 1, start, start + 0.02))
  is_held = loudness(excerpt(file, 0, start + 0.1, start + 0.4)) > 3.0 * loudness(left)
  balance = loudness(left) / loudness(right)
  side = if balance > 1.1 { "left" } else if balance < 0.9 { "right" } else { "middle" }
  onset = excerpt(file, 0, start, start + 0.1)
  overtone = [0.5, 2.0, 2.76, 3.0, 4.0].max_by(
    ratio => (strength(onset, pitch * ratio) * 1e6).to_int() else 0
  )
  "{if is_held { "held" } else { "struck" }}, {side}, {(overtone else 0.0).to_fixed(2)}"
}

test "a growth's download is its own music, and is neither faint nor clipped" {
  set_time_limit(2m)
  tab = open_tab("/")
  tab.type("Tempo", "240")
  file = download(tab, limit: 15m)
  expect tab.downloads()[0].name == "Miki.wav" and file.starts_with("RIFF")

  // That's 43 beats of growth, 16 of song and one to spare, and then two seconds of echo.
  expect file.size == 44 + 17 * 32_000 * 4
  sound = excerpt(file, 0, 0.0, 17.0)
  expect 0.3 < (sound.max() else 0.0) < 0.99 and (sound.min() else 0.0) > -0.99

  // The Belly fader is at 1 on the first beat, which is a low D, and at 5 on the fifth, an A.
  (first, fifth) = (excerpt(file, 0, 0.0, 0.25), excerpt(file, 0, 1.0, 1.25))
  expect strength(first, 73.42) > 12.0 * strength(first, 110.0)
  expect strength(fifth, 110.0) > 12.0 * strength(fifth, 73.42)
}

test "each fader is heard as its own voice, higher and louder as it rises, and silent at 0" {
  set_time_limit(3m)

  // Every three seconds, one fader goes up for one beat. That lasts for 145 beats.
  levels: [Level; 3] = [1, 4, 7]
  var touches: List<Hands> = [holding(0, 0)]
  for part in Part.all {
    for level in levels {
      touches += [holding(part.gene(), level)] + List.filled(5, holding(part.gene(), 0))
    }
  }

  file = download(open_egg(wired([], []), touches))
  for part in Part.all {
    var quietest = 0.002
    for rung, pitch in voice(part).pitches {
      start = 0.5 + F64(part.gene() * levels.size + rung) * 3.0 + voice(part).delay
      expect loudness(excerpt(file, 0, start - 0.2, start)) < 0.001
      expect (part, rung, character(file, start, pitch)) == (part, rung, voice(part).character)

      // By now the drum has swooped down, and only its lower octave is still ringing.
      ringing = if part == :feet { pitch / 2.0 } else { pitch }
      sound = excerpt(file, 0, start + 0.05, start + 0.35)
      expect loudness(sound) > quietest
      quietest = loudness(sound)
      semitone = 1.0595
      expect strength(sound, ringing)
        > max(strength(sound, ringing / semitone), strength(sound, ringing * semitone))
    }
  }
}

test "a download goes on into the adult's song, with all of a chord's voices at once" {
  set_time_limit(2m)

  // The Wings, the Throat and the Crest settle at 1, 4 and 7. It's adult at beat 8, after 4
  // seconds.
  file = download(open_egg(wired([0, 0, 0, 1, 4, 0, 7], []), []))
  last_beats =
    List.filled_by(4, beat => excerpt(file, 0, 10.0 + F64(beat) * 0.5, 10.5 + F64(beat) * 0.5))
  heard = [164.8, 220.0, 293.7, 392.0, 740.0].filter(
    pitch => last_beats.any(beat => strength(beat, pitch) > 0.001)
  )
  expect heard == [164.8, 293.7, 740.0]
}

test "a download has every beat of a whole tape, in order" {
  set_time_limit(3m)

  // The marimba moves among levels 4 to 7 on every beat, in a tune that doesn't repeat.
  var rng = random.new(1), tune: List<Size> = [0]
  for at in 1..400 { tune.push((tune[at - 1] + rng.between(1, 3)) % 4) }
  tab = open_egg(wired([], []), tune.map(rung => holding(Part.tail.gene(), 4 + rung)))
  tab.type("Tempo", "240")
  file = download(tab)
  for at, rung in tune {
    start = (F64(at) + 0.5) * 0.25
    sound = excerpt(file, 0, start, start + 0.06)
    strengths = [329.6, 370.0, 440.0, 493.9].map(pitch => strength(sound, pitch))
    expect strengths.all(other => other <= strengths[rung]) and strengths[rung] > 0.01
  }
}

fn leave_on(tab: BrowserTab, name: Str, voice: Part) {
  for part in Part.all {
    if part != voice { tab.click("{name}'s {part.label}") }
  }
}

test "a piece downloads whole and under its name, for nothing, however hungry its singer is" {
  set_time_limit(3m)
  tab = open_with_three_creatures()
  make_piece(tab, "Lullaby")
  add_row(tab, "Zubo", [2, 3])
  leave_on(tab, "Zubo", :lantern)
  tab.type("Playhead", "20")
  expect steps.row_levels(tab) == ["0 0 0 0 0 0 0 7"]
  wait(20m)
  expect steps.meters(tab) == "0% 100%"
  saved = steps.all_stored(tab)
  file = download(tab)
  expect tab.downloads()[0].name == "Lullaby.wav" and steps.all_stored(tab) == saved
  expect steps.meters(tab) == "0% 100%" and steps.beat(tab) == "20"

  // The bell rings as it comes in, and then on the second and the sixth beat of each bar.
  expect file[44..44 + samples_in(4.0) * 4].all(byte => byte == 0)
  for beat in [9, 10, 14, 18, 22] {
    start = F64(beat - 1) * 0.5 + voice(:lantern).delay
    sound = excerpt(file, 0, start, start + 0.3)
    others = Part.all.flat_map(part => voice(part).pitches).filter(pitch => pitch != 1174.7)
    expect others.all(pitch => strength(sound, pitch) * 20.0 < strength(sound, 1174.7))
  }
}

test "a piece downloads under its name, or the start of it, or as Untitled, and keeps its own" {
  set_time_limit(3m)
  tab = open_with_three_creatures()
  make_piece(tab, "Duet")
  add_row(tab, "Zubo", [1])
  names: List<(Text, Text)> = [
    ("Duet", "Duet"),
    ("...", "Untitled"),
    ("歌".repeat(90), "歌".repeat(66)),
    ("x".repeat(300), "x".repeat(200)),
  ]
  for (name, stem) in names {
    tab.type("Name of the piece", name)
    _ = download(tab)
    expect tab.downloads().last()?.name == "{stem}.wav" and tab.texts(css(".ticket")) == [name]
  }
}

test "a download is the piece once through, with Loop on as with it off" {
  set_time_limit(3m)
  tab = open_with_three_creatures()
  make_piece(tab, "Solo")
  add_row(tab, "Zubo", [2])
  plain = download(tab)
  tab.click("Loop")
  looped = download(tab)
  expect looped.size == plain.size and plain.size == 44 + samples_in(8.5 + synth.echo_seconds) * 4

  // The browser adds up voices in no fixed order, so a sample may be rounded the other way.
  (one, other) = (excerpt(plain, 0, 0.0, 9.0), excerpt(looped, 0, 0.0, 9.0))
  expect loudness(one) > 0.01
  for at, sample in one { expect (sample - other[at]).abs() * 32767.0 < 1.5 }
}

test "a piece's download has each row's notes on their beats, at the piece's own tempo" {
  set_time_limit(3m)
  tab = open_with_three_creatures()
  make_piece(tab, "Duet")
  tab.type("Tempo", "60")
  add_row(tab, "Miki", [1, 3])
  add_row(tab, "Jumble", [2])
  for name in ["Miki", "Jumble"] { leave_on(tab, name, :belly) }
  file = download(tab)
  expect file.size == 44 + samples_in(25.0 + synth.echo_seconds) * 4
  others: List<Gene> = [1, 2, 3, 4, 5, 6, 7]
  performers = [given(miki(), [1, 3], without: others), given(jumble(), [2], without: others)]
  for at in 0..24 {
    sound = excerpt(file, 0, F64(at), F64(at) + 0.4)
    loudest = [38, 40, 42, 43, 45, 47, 50].max_by(
      pitch => (strength(sound, score.frequency(pitch)) * 1e6).to_int() else 0
    )
    heard = if loudness(sound) > 0.03 { loudest } else { none }
    expect (at, heard) == (at, score.piece_notes(performers, at + 1).first()?.pitch)
  }
}
