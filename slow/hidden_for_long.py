#!/usr/bin/env python3
"""Plays whole pieces in hidden tabs, in real time and with the browser's own sound on. A tab that
has been heard keeps its timers for 30 seconds, and they slow further after a minute.

    stet build && SITE=site/tmp/site PYTHONPATH=test slow/hidden_for_long.py
"""
import concurrent.futures
import time

from support.chromium import Tab, new_browser, serve_site, until
from support.clocks import CALENDAR
from support.creatures import keep_starters, meters_of
from support.probes import STOPWATCH, TAP


def expect_near(found, expected, margin):
    assert len(found) == len(expected), f"expected {expected}, and not {found}"
    assert all(abs(one - other) <= margin for one, other in zip(found, expected)), \
        f"expected {expected}, and not {found}"


def start_hidden(tab, label):
    """Returns the page's time at the press."""
    tab.run("sounds.length = 0")
    began = tab.run("performance.now() / 1000")
    tab.click(label)
    tab.hide()
    return began


def expect_bars_at(tab, began, starts):
    """The bars that are on have to begin at these times, with their beats half a second apart."""
    sounds = tab.run("sounds")
    due = [start + beat / 2 for start in starts for beat in range(8)]
    expect_near([it["at"] - began for it in sounds], due, 0.2)

    # A beat's first note may come partway through it, but each of these bars has the same notes.
    bars = [sounds[first:first + 8] for first in range(0, len(sounds), 8)]
    rhythms = [[it["heard"] - bar[0]["heard"] for it in bar] for bar in bars]
    for rhythm in rhythms:
        expect_near(rhythm, rhythms[0], 0.01)


def wait_for_the_end(tab, began, seconds):
    until("it to end", lambda: tab.texts(".play") == ["Play"], 5)
    expect_near([tab.run("beats.at(-1).at") - began], [seconds], 0.2)


def empty_bars(tab):
    tab.make_piece("Gap", 120, {"Zubo": [1, 20]})
    began = start_hidden(tab, "Play")
    time.sleep(78)
    wait_for_the_end(tab, began, 80)
    expect_bars_at(tab, began, [0, 76])
    expect_near(meters_of(tab, "Zubo")[1:], [71], 2)


def a_loop(tab):
    tab.make_piece("Round", 120, {"Zubo": [10]})
    tab.switch_loop()
    began = start_hidden(tab, "Play")
    time.sleep(122)
    expect_bars_at(tab, began, [36, 76, 116])


def a_muted_piece(tab):
    tab.click("Mute")
    tab.make_piece("Muted", 120, {"Zubo": range(1, 25)})
    food, rest = meters_of(tab, "Zubo")
    began = start_hidden(tab, "Play")
    for _ in range(19):
        time.sleep(5)
        assert tab.run("peak()") == 0, "expected silence"
    wait_for_the_end(tab, began, 96)
    expect_near(meters_of(tab, "Zubo"), [food - 32, rest - 64], 2)


def a_muted_singer(tab):
    tab.click("Mute")
    food, rest = meters_of(tab, "Zubo")
    start_hidden(tab, "Sing, Zubo")
    time.sleep(90)
    expect_near(meters_of(tab, "Zubo"), [food - 30, rest - 60], 2)


def a_muted_desk(tab):
    for label in ["Mute", "Desk", "Miki's egg"]:
        tab.click(label)
    tab.type(".tempo input", "50")
    began = start_hidden(tab, "Play")
    time.sleep(49)
    until("it to hatch", lambda: tab.texts(".hatched"), 5)
    assert "since beat 43" in tab.texts(".advice")[0]
    expect_near([tab.run("beats.at(-1).at") - began], [50.4], 0.2)


def run(site, case):
    with new_browser(is_audible=True) as browser:
        tab = Tab(browser, site, CALENDAR + STOPWATCH + TAP)
        keep_starters(tab)
        time.sleep(5)  # The other cases' browsers are still starting.
        case(tab)
    print(f"{case.__name__} passed")


def main():
    site = serve_site()
    cases = [empty_bars, a_loop, a_muted_piece, a_muted_singer, a_muted_desk]
    with concurrent.futures.ThreadPoolExecutor(len(cases)) as pool:
        for result in [pool.submit(run, site, case) for case in cases]:
            result.result()


main()
