#!/usr/bin/env python3
"""Kills the browser soon after a creature is kept, and looks for it in the next visit."""
import contextlib
import tempfile
import time

from support.chromium import Chromium, Tab, serve_site, until

# Chromium writes its local storage to disk 5 seconds after the first change, and then seldom.
SETTLING_SECONDS = 7


def belongings(tab):
    return tab.run("""[...document.querySelectorAll("[role=tab], .songs button, .tray button")]
      .map(it => it.textContent)""")


def raise_wild_egg(tab):
    tab.click("Find a wild egg")
    until("a new egg", lambda: tab.beat() == 0)
    tab.run("""{
      const playhead = document.querySelector("[aria-label=Playhead]");
      playhead.value = playhead.max;
      playhead.dispatchEvent(new Event("input", { bubbles: true }));
    }""")
    until("it to hatch", lambda: tab.run("!!document.querySelector('.hatched')"))
    tab.click("Keep in the nest")
    until("the nest", lambda: tab.run("!!document.querySelector('.perch')"))
    tab.click("Desk")
    until("the desk", lambda: tab.run("!!document.querySelector('.songs button')"))


def main():
    site = serve_site()
    with tempfile.TemporaryDirectory(ignore_cleanup_errors=True) as folder:
        with contextlib.closing(Chromium(folder)) as browser:
            tab = Tab(browser, site, "")
            for _ in range(2):
                raise_wild_egg(tab)
                time.sleep(SETTLING_SECONDS)
            owned = belongings(tab)
            assert "Nest (2)" in owned
            browser.crash()

        with contextlib.closing(Chromium(folder)) as browser:
            tab = Tab(browser, site, "")

            # What the crash took comes back a moment after the desk has been given an older egg.
            until("both creatures after a crash", lambda: "Nest (2)" in belongings(tab))
            tab.run("document.querySelector('.tray button').click()")
            until(f"{owned} after a crash", lambda: belongings(tab) == owned)


main()
