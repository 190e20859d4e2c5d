#!/usr/bin/env python3
"""Performs on the built page with late timers and then a long stall, and downloads the largest
piece. A page test's timers are never late."""
import os
import time
import wave

from support.chromium import Tab, new_browser, serve_site, until
from support.clocks import HAND_CLOCK
from support.creatures import keep_full_cast, meters


def a_late_beat_is_no_rest(tab, singer):
    # These 32 beats take 10.7 points of rest. Taking the waits for quiet would save 3.7.
    tab.make_piece("Late", 120, {singer: range(1, 6)})
    tab.click("Play")
    tab.run("pass(15_800)")
    assert (tab.beat(), meters(tab)[1]) == (32, 89), f"{meters(tab)} on beat {tab.beat()}"
    tab.click("Stop")


def nor_is_it_in_the_choir(tab, singer):
    tab.run("pass(10_000)")
    tab.click("Nest (6)")
    tab.click(f"Sing, {singer}")
    tab.run("pass(15_800)")
    assert meters(tab)[1::2] == [89] + [94] * 5, meters(tab)
    tab.click("Hush")


def a_stall_stops_a_singer_that_it_has_starved(tab, singer):
    tab.make_piece("Stalled", 120, {singer: range(1, 33)})
    tab.run("pass(10_000)")
    tab.click("Play")
    tab.run("pass(1000)")
    tab.run("stall(12 * 60_000)")
    until("it to stop", lambda: "stopped" in "".join(tab.texts(".toast")))
    assert f"{singer} lacks food" in tab.texts(".toast")[0] and meters(tab)[0] > 30


def the_largest_piece_downloads(tab, singers):
    tab.make_piece("Largest", 50, {singer: range(1, 33) for singer in singers})
    began = time.monotonic()
    path = tab.download(seconds=300)
    print(f"The largest piece took {time.monotonic() - began:.0f} s to record.")
    assert os.path.basename(path) == "Largest.wav"
    with wave.open(path) as file:
        assert round(file.getnframes() / file.getframerate(), 1) == 310.4
        file.setpos(306 * file.getframerate())
        assert any(file.readframes(file.getframerate())), "expected to hear its last beat"


def main():
    site = serve_site()
    with new_browser() as browser:
        tab = Tab(browser, site, HAND_CLOCK)
        singers = keep_full_cast(tab)
        a_late_beat_is_no_rest(tab, singers[0])
        nor_is_it_in_the_choir(tab, singers[0])
        a_stall_stops_a_singer_that_it_has_starved(tab, singers[1])
        the_largest_piece_downloads(tab, singers)


main()
