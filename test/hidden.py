#!/usr/bin/env python3
"""Plays music in a hidden tab, in real time. The browser slows such a tab's timers once it's silent,
which a page test's browser never does."""
import time

from support.chromium import Tab, new_browser, serve_site
from support.trio import CALENDAR, keep_three, zubo


def a_muted_piece_keeps_time_and_is_paid_for(site):
    with new_browser() as (browser, _):
        tab = Tab(browser, site, CALENDAR)
        keep_three(tab)
        tab.make_piece("Solo", 120, {"Zubo": range(1, 25)})
        tab.click("Mute")
        tab.click("Play")
        began = time.monotonic()
        tab.hide()
        time.sleep(24)
        (beat, rest), seconds = (tab.beat(), zubo(tab)[1]), time.monotonic() - began
        assert abs(beat - 1 - seconds * 2) <= 2, f"it's on beat {beat} after {seconds:.1f} s"
        assert abs(100 - rest - seconds * 2 / 3) <= 2, f"{rest}% rest after {seconds:.1f} s"


def main():
    site = serve_site()
    a_muted_piece_keeps_time_and_is_paid_for(site)


main()
