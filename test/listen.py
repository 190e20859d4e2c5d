#!/usr/bin/env python3
"""Listens to what the built page sends to the loudspeaker.

A page test can see the notes that the Speaker is given, but not the sound that comes of them. So
this drives Chromium itself, and taps the audio context's destination.
"""
import array
import base64
import contextlib
import itertools
import math
import os
import wave

from support.chromium import Tab, new_browser, serve_site, until
from support.probes import TAP

VOICES = ["bass", "drum", "marimba", "strings", "choir", "harp", "flute", "bell"]
RATE = 32_000  # A download's samples a second
BEAT_SECONDS = 0.5

# Chromium makes sound in blocks, and the phase of the drum's swoop depends on where in one it
# starts. With the speaker's lead, this puts the desk's beats a whole number of blocks late.
BLOCK = 128
CLOCK_START = 0.002

# The page's context is one that records, on a clock that's set by hand, so a busy machine can't
# change a sample.
RECORDER = f"""
  window.now = 0;
  window.soundState = "running";
  window.AudioContext = class extends OfflineAudioContext {{
    constructor() {{ super(2, {RATE} * 30, {RATE}); window.recorder = this; }}
    get state() {{ return soundState; }}
    get currentTime() {{ return now; }}
  }};
  window.recorded = async () => {{
    const sound = await recorder.startRendering();
    return [0, 1].map(side => Array.from(sound.getChannelData(side), it => Math.round(it * 32767)));
  }};
"""

COUNTER = """
  window.tones = 0;
  const start = OscillatorNode.prototype.start;
  OscillatorNode.prototype.start = function (time) { tones += 1; start.call(this, time); };
"""


def step(tab, beats):
    for beat in range(tab.beat() + 1, tab.beat() + beats + 1):
        tab.click("Step one beat")
        until(f"beat {beat}", lambda: tab.beat() == beat)


def expect_sound(tab, when):
    until(f"sound {when}", lambda: tab.run("peak()") > 0.05)


def expect_silence(tab, when):
    """The desk has to play three more beats without a sound."""
    first = tab.beat()

    def has_played():
        assert tab.run("peak()") < 0.0001, f"expected silence {when}"
        return tab.beat() >= first + 3

    until(f"the desk to go on playing {when}", has_played)


def play_is_heard_unless_muted(browser, site):
    with contextlib.closing(Tab(browser, site, TAP)) as tab:
        tab.click("Play")
        expect_sound(tab, "after Play")
        tab.click("Mute")
        until("Mute to fade the sound out", lambda: tab.run("peak()") < 0.0001)
        expect_silence(tab, "while it's muted")
        tab.click("Mute")
        expect_sound(tab, "after Mute is pressed again")

        # A phone does this for a call.
        tab.run("tap.context.suspend()")
        until("the sound to resume", lambda: tab.run("tap.context.state") == "running")


def mute_holds_from_the_first_note(browser, site):
    with contextlib.closing(Tab(browser, site, TAP)) as tab:
        tab.click("Mute")
        tab.click("Play")
        expect_silence(tab, "when it's muted before Play")
        tab.click("Mute")
        expect_sound(tab, "after Mute is pressed again")


def solos_link():
    """An egg with no wiring, whose faders each go up to 4 for one beat, three seconds apart."""
    egg = bytearray([100] * 72)
    for beat in range(1, 49):
        gene, is_up = (beat - 1) // 6, beat % 6 == 1
        egg += (beat * 64 + gene * 8 + (4 if is_up else 0)).to_bytes(2, "big")

    # The first beat is held at 0, or the egg would hatch at once.
    return "?egg=" + base64.urlsafe_b64encode(egg + bytes(2)).decode().rstrip("=")


def loudness(samples):
    return math.sqrt(sum(sample * sample for sample in samples) / len(samples)) / 32767


def onset(samples):
    return next((at for at, sample in enumerate(samples) if abs(sample) > 300), 0)


def each_voice_is_as_in_a_download(browser, site):
    """sound/recording.tests checks that a download has the right voice for each fader."""
    with contextlib.closing(Tab(browser, site + solos_link(), RECORDER)) as tab:
        until("the link's egg", lambda: tab.run("document.querySelectorAll('rect.touch').length"))
        for beat in range(49):
            tab.run(f"now = {beat * BEAT_SECONDS + CLOCK_START}")
            step(tab, 1)

        desk = tab.run("recorded()")
        path = tab.download()
        assert os.path.basename(path) == tab.texts(".incubator h2")[0] + ".wav"

    with wave.open(path) as file:
        frames = array.array("h", file.readframes(file.getnframes()))
    download = [frames[0::2], frames[1::2]]

    # The desk plays a little late, to leave room for its timers.
    lag = onset(desk[0]) - onset(download[0])
    assert 0 <= lag < RATE / 10, "expected the desk's first note, within a tenth of a second"
    assert lag % BLOCK == 0, "if the speaker's lead has changed, change CLOCK_START to match"
    for gene, voice in enumerate(VOICES):
        start = round((1 + gene * 6) * BEAT_SECONDS * RATE)
        for heard, recorded in zip(desk, download):
            heard, recorded = heard[start + lag:][:RATE], recorded[start:][:RATE]
            assert loudness(heard) > 0.002, f"expected to hear the {voice} on the desk"
            difference = loudness([one - other for one, other in zip(heard, recorded)])
            assert difference < 0.05 * loudness(recorded), f"the {voice} differs from a download's"


def a_call_ends_without_a_blast(browser, site):
    with contextlib.closing(Tab(browser, site, RECORDER)) as tab:
        tab.run("soundState = 'suspended'")
        step(tab, 40)
        peak = max(abs(sample) for side in tab.run("recorded()") for sample in side) / 32767
        assert 0.05 < peak < 0.6, f"expected one beat's loudness after a call, and not {peak:.2f}"


def beats_never_pile_up(browser, site):
    """However and whenever the sound is stopped, notes stop being queued, until it's back."""
    for state, beats_before in itertools.product(["suspended", "interrupted"], [0, 3]):
        with contextlib.closing(Tab(browser, site, RECORDER + COUNTER)) as tab:
            for _ in range(beats_before):
                step(tab, 1)
                tab.run(f"now += {BEAT_SECONDS}")
            tab.run(f"soundState = '{state}'")
            step(tab, 1)
            queued = tab.run("tones")
            assert queued > 0, "expected the first beat to wait for the sound to start"
            step(tab, 5)
            assert tab.run("tones") == queued, f"expected no more notes while the sound is {state}"
            tab.run(f"soundState = 'running'; now += {BEAT_SECONDS}")
            step(tab, 1)
            assert tab.run("tones") > queued, f"expected notes once it's no longer {state}"


def main():
    site = serve_site()
    with new_browser() as browser:
        play_is_heard_unless_muted(browser, site)
        mute_holds_from_the_first_note(browser, site)
        beats_never_pile_up(browser, site)
        a_call_ends_without_a_blast(browser, site)

    # This one leaves another egg on the desk.
    with new_browser() as browser:
        each_voice_is_as_in_a_download(browser, site)


main()
