#!/usr/bin/env python3
"""Serves the built page without its worker's script, so that its own timers have to keep the beat."""
import glob
import os
import shutil
import tempfile

from support.chromium import Tab, new_browser, serve_site
from support.clocks import HAND_CLOCK


def main():
    with new_browser() as browser, tempfile.TemporaryDirectory() as site:
        shutil.copytree(os.environ["SITE"], site, dirs_exist_ok=True)
        [worker] = glob.glob(f"{site}/assets/*worker*.js")
        os.remove(worker)

        tab = Tab(browser, serve_site(site), HAND_CLOCK)
        tab.click("Zubo's egg")
        tab.keep()
        tab.make_piece("Solo", 120, {"Zubo": [1, 2]})
        tab.click("Play")
        for milliseconds, beat, button in [(4200, 9, "Stop"), (3700, 16, "Stop"), (100, 1, "Play")]:
            tab.run(f"pass({milliseconds})")
            assert (tab.beat(), tab.texts(".play")) == (beat, [button]), f"it's on beat {tab.beat()}"
        assert not tab.texts(".toast, [role=alert]:not(:empty)"), "expected no warning"


main()
