#!/usr/bin/env python3
"""Stalls a performance on the built page until its singer starves, and downloads the largest piece."""
import os
import time
import wave

from support.chromium import Tab, new_browser, serve_site, until
from support.clocks import HAND_CLOCK
from support.creatures import keep_full_cast, meters


def a_stall_stops_a_singer_that_it_has_starved(tab, singer):
    tab.make_piece("Stalled", 120, {singer: range(1, 33)})
    tab.run("pass(10_000)")
    tab.click("Play")
    tab.run("pass(1000)")
    tab.run("stall(12 * 60_000)")
    until("it to stop", lambda: "stopped" in "".join(tab.texts(".toast")))
    assert f"{singer} lacks food" in tab.texts(".toast")[0] and meters(tab)[0] > 30


def the_largest_piece_downloads(tab, singers):
    tab.make_piece("Largest", 50, {singer: range(1, 33) for singer in singers})
    began = time.monotonic()
    path = tab.download(seconds=300)
    print(f"The largest piece took {time.monotonic() - began:.0f} s to record.")
    assert os.path.basename(path) == "Largest.wav"
    with wave.open(path) as file:
        assert round(file.getnframes() / file.getframerate(), 1) == 310.4
        file.setpos(306 * file.getframerate())
        assert any(file.readframes(file.getframerate())), "expected to hear its last beat"


def main():
    site = serve_site()
    with new_browser() as browser:
        tab = Tab(browser, site, HAND_CLOCK)
        singers = keep_full_cast(tab)
        a_stall_stops_a_singer_that_it_has_starved(tab, singers[0])
        the_largest_piece_downloads(tab, singers)


main()
