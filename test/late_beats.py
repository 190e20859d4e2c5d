#!/usr/bin/env python3
"""Plays the desk, the choir and a piece on the built page, with late timers and long stalls. A page
test's timers are never late."""
from support.chromium import Tab, new_browser, serve_site
from support.clocks import HAND_CLOCK
from support.creatures import keep_full_cast, meters


def a_late_beat_is_no_rest_in_a_piece(tab, singer):
    # These 32 beats take 10.7 points of rest. Taking the waits for quiet would save 3.7.
    tab.make_piece("Late", 120, {singer: range(1, 6)})
    tab.click("Play")
    tab.run("pass(15_800)")
    assert (tab.beat(), meters(tab)[1]) == (32, 89), f"{meters(tab)} on beat {tab.beat()}"
    tab.click("Stop")


def a_late_beat_is_no_rest_in_the_choir(tab, singer):
    tab.run("pass(10_000)")
    tab.click("Nest (6)")
    tab.click(f"Sing, {singer}")
    tab.run("pass(15_800)")
    assert meters(tab)[1::2] == [89] + [94] * 5, meters(tab)
    tab.click("Hush")


def carries_on_after_a_stall(tab):
    """The desk or a piece has just been started, at tempo 120."""
    tab.run("pass(14_800)")
    assert tab.beat() == 30, tab.beat()
    tab.run("stall(60_000)")
    assert tab.beat() == 31, tab.beat()
    tab.run("pass(2000)")
    assert tab.beat() == 35, tab.beat()
    tab.visit_nest()
    assert all(98 <= rest <= 99 for rest in meters(tab)[1::2]), meters(tab)
    tab.click("Hush")


def a_stall_is_quiet_on_the_desk(tab):
    for label in ["Desk", "Miki's egg", "Play"]:
        tab.click(label)
    carries_on_after_a_stall(tab)


def a_stall_is_quiet_in_a_piece(tab, singer):
    tab.make_piece("Stalled", 120, {singer: range(1, 17)})
    tab.click("Play")
    carries_on_after_a_stall(tab)


def a_stall_is_quiet_in_the_choir(tab, singer):
    tab.click(f"Sing, {singer}")
    tab.run("pass(15_000)")
    tab.run("stall(60_000)")
    assert meters(tab)[1::2] == [99] * 6 and tab.texts(".singing h2") == [singer], meters(tab)


def main():
    with new_browser() as browser:
        tab = Tab(browser, serve_site(), HAND_CLOCK)
        singers = keep_full_cast(tab)
        a_late_beat_is_no_rest_in_a_piece(tab, singers[0])
        a_late_beat_is_no_rest_in_the_choir(tab, singers[0])
        a_stall_is_quiet_on_the_desk(tab)
        a_stall_is_quiet_in_a_piece(tab, singers[1])
        a_stall_is_quiet_in_the_choir(tab, singers[2])


main()
