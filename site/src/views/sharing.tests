import math { tau }
import test_tabs { becomes_true, open_tab }

import ../state/metronome { Timekeeper }
import ../steps { NoWorker }

with test_tabs, Timekeeper = NoWorker {}

const rate = 32_000

// The left channel of a WAV file, from -1 to 1.
fn samples(file: [u8]) -> List<F64> {
  file[44..].chunks(4).map(frame => F64(i16.wrap(frame.le16(0) else 0)) / 32767.0)
}

// How strongly a frequency sounds in some samples.
fn strength(sound: [F64], frequency: F64) -> F64 {
  var along = 0.0, across = 0.0
  for index, sample in sound {
    angle = tau * frequency * F64(index) / F64(rate)
    along += sample * angle.cos()
    across += sample * angle.sin()
  }

  (along * along + across * across).sqrt() / F64(sound.size)
}

test "the download is the growth's own music, and is neither faint nor clipped" {
  set_time_limit(2m)
  tab = open_tab("/")
  tab.type("Tempo", "240")
  tab.click("Download as sound")

  // The test's clock runs far ahead of the real time that the browser needs for this.
  expect becomes_true(15m, () => tab.downloads().size == 1)
  file = tab.downloads()[0]
  expect file.name == "Miki.wav" and file.body.starts_with("RIFF")

  // That's 43 beats of growth, 16 of song and one to spare, and then two seconds of echo.
  sound = samples(file.body)
  expect sound.size == 17 * rate
  expect 0.3 < (sound.max() else 0.0) < 0.99 and (sound.min() else 0.0) > -0.99

  // The Belly fader is at 1 on the first beat, which is a low D, and at 5 on the fifth, an A.
  (first, fifth) = (sound[..rate / 4], sound[rate..rate + rate / 4])
  expect strength(first, 73.42) > 4.0 * strength(first, 110.0)
  expect strength(fifth, 110.0) > 4.0 * strength(fifth, 73.42)
}
