#!/usr/bin/env python3
"""Plays music in a hidden tab, in real time. The browser slows such a tab's timers once it's silent,
which a page test's browser never does."""
import contextlib
import statistics
import time

from support.chromium import Tab, new_browser, serve_site, until
from support.clocks import CALENDAR
from support.creatures import keep_starters, meters_of, refresh
from support.probes import STOPWATCH

# However far a browser slows a hidden tab's timers and frames, it can do no worse than this.
NO_TIMERS = """
  for (const name of ["setTimeout", "setInterval", "requestAnimationFrame"]) {
    const set = window[name];
    window[name] = (run, ...rest) => set((...given) => document.hidden || run(...given), ...rest);
  }
"""


def a_muted_piece_keeps_time_and_is_paid_for(site):
    with new_browser() as browser:
        tab = Tab(browser, site, CALENDAR)
        keep_starters(tab)
        tab.make_piece("Solo", 120, {"Zubo": range(1, 25)})
        tab.click("Mute")
        tab.click("Play")
        began = time.monotonic()
        tab.hide()
        time.sleep(24)
        beat, (_, rest), seconds = tab.beat(), meters_of(tab, "Zubo"), time.monotonic() - began
        assert abs(beat - 1 - seconds * 2) <= 2, f"it's on beat {beat} after {seconds:.1f} s"
        assert abs(100 - rest - seconds * 2 / 3) <= 2, f"{rest}% rest after {seconds:.1f} s"


def start_desk(tab):
    tab.click("Desk")
    tab.click("Miki's egg")
    tab.click("Play")


def start_choir(tab):
    tab.click("All sing")


def start_empty_bars(tab):
    tab.make_piece("Late", 120, {"Zubo": [9]})
    tab.click("Play")


def start_loop(tab):
    tab.make_piece("Round", 120, {"Zubo": [1]})
    tab.switch_loop()
    tab.click("Play")


def no_music_needs_the_tabs_timers(site):
    # Each has what its beats are seen by, and the points of rest that a minute of it costs Zubo.
    kinds = [(start_desk, "beats", 20), (start_choir, "sounds", 40),
             (start_empty_bars, "beats", 20), (start_loop, "sounds", 40)]
    with new_browser() as browser:
        with contextlib.closing(Tab(browser, site, CALENDAR)) as tab:
            keep_starters(tab)

        for start, signs, cost in kinds:
            with contextlib.closing(Tab(browser, site, CALENDAR + STOPWATCH + NO_TIMERS)) as tab:
                refresh(tab)
                start(tab)
                tab.hide()
                until(f"13 beats after {start.__name__}", lambda: len(tab.run(signs)) >= 13, 15)
                times = [it["at"] for it in tab.run(signs)]
                gaps = [later - earlier for earlier, later in zip(times, times[1:])]
                assert abs(statistics.median(gaps) - 0.5) < 0.02, f"{start.__name__}: {gaps}"
                tab.visit_nest()
                _, rest = meters_of(tab, "Zubo")
                assert abs(100 - rest - cost * len(times) / 120) <= 1, start.__name__


def main():
    site = serve_site()
    no_music_needs_the_tabs_timers(site)
    a_muted_piece_keeps_time_and_is_paid_for(site)


main()
