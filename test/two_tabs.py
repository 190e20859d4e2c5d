#!/usr/bin/env python3
"""Plays a piece in one tab and the desk in another, in real time, with their beats in step. The two
then save at the same moments, and the browser keeps only one save of each pair."""
import contextlib
import time

from support.chromium import Tab, new_browser, serve_site, until
from support.clocks import CALENDAR
from support.creatures import keep_starters, meters_of, refresh


def play_at(tab, moment):
    """A hidden tab's timers aren't exact enough for this."""
    tab.run(f"""{{
      const channel = new MessageChannel();
      channel.port1.onmessage = () => {{
        while (Date.now() < {moment});
        document.querySelector(".play").click();
      }};
      channel.port2.postMessage(0);
    }}""", is_gesture=True)


def main():
    site = serve_site()
    with new_browser() as browser:
        stage = Tab(browser, site, CALENDAR)
        keep_starters(stage)
        stage.make_piece("Solo", 120, {"Zubo": [1, 2, 3]})
        for lag in [0, 1, 2]:
            refresh(stage)
            stage.click("Stage")
            with contextlib.closing(Tab(browser, site, CALENDAR)) as desk:
                moment = stage.run("Date.now()") + 500
                play_at(stage, moment)
                play_at(desk, moment + lag)
                time.sleep(12)
                until("the piece to end", lambda: stage.texts(".play") == ["Play"])
                stage.visit_nest()

                # Twelve seconds of singing take four more points of rest than listening does. The
                # first beat is counted once the sound has started, and the meters round down.
                extra = meters_of(stage, "Miki")[1] - meters_of(stage, "Zubo")[1]
                assert extra in [3, 4], f"with a lag of {lag} ms, singing cost {extra} more"


main()
