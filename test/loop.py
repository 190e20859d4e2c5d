#!/usr/bin/env python3
"""Loops the largest piece on the built page, with late timers, until its singers tire."""
from support.chromium import Tab, new_browser, serve_site, until
from support.clocks import HAND_CLOCK
from support.creatures import keep_full_cast, meters


def main():
    site = serve_site()
    with new_browser() as browser:
        tab = Tab(browser, site, HAND_CLOCK)
        tab.make_piece("Largest", 240, {singer: range(1, 33) for singer in keep_full_cast(tab)})
        tab.switch_loop()
        tab.click("Play")

        # Each time round takes 64 seconds and 42.7 points of rest, so there's no third.
        for milliseconds, beat in [(63_900, 256), (250, 1), (250, 2), (63_500, 256)]:
            tab.run(f"pass({milliseconds})")
            assert tab.beat() == beat, f"expected beat {beat}, and not {tab.beat()}"
        assert meters(tab)[1::2] == [14] * 6, meters(tab)

        tab.run("pass(250)")
        until("it to stop", lambda: tab.texts(".play") == ["Play"])
        assert tab.beat() == 1 and tab.texts(".toast")[0].count("lacks rest") == 6


main()
