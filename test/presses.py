#!/usr/bin/env python3
"""Presses the built page with a real mouse, finger and keyboard, at a person's speed."""
import contextlib
import itertools
import time

from support.chromium import Tab, new_browser, serve_site, until
from support.clocks import CALENDAR
from support.creatures import keep_starters

# All that a press on the desk can change
DESK = """[
  ...[...document.querySelectorAll(".studio input")].map(it => it.value),
  ...[".held", "rect.touch", ".studio :focus"].map(it => document.querySelectorAll(it).length),
  ...[".incubator", ".transport"].map(it => document.querySelector(it).textContent),
]"""

CONTROLS = [".fader[aria-label=Belly]", ".fader[aria-label=Lantern]", "[aria-label='Hold Tail']",
            "[aria-label=Playhead]", ".tempo input", ".play", "[aria-label='Step one beat']"]


def send(tab, method, **params):
    tab.browser.call(method, tab.session, **params)


def spot(tab, selector):
    """A point of the element, away from a slider's knob."""
    box = tab.run(f"""document.querySelector("{selector}").getBoundingClientRect().toJSON()""")
    return box["x"] + box["width"] * 0.7, box["y"] + box["height"] / 2


def press(tab, is_touch, *points, seconds_apart=0.2):
    """Presses each point in turn. Each is dragged a little, as by a real hand.
    The events carry their own times, so a busy machine can't slow them."""
    began = time.time()
    for count, (x, y) in enumerate(points):
        for phase in range(3):
            stamp = began + count * seconds_apart + phase * 0.02
            time.sleep(max(stamp - time.time(), 0))
            point = {"x": x + min(phase, 1) * 2, "y": y}
            if is_touch:
                send(tab, "Input.dispatchTouchEvent", timestamp=stamp,
                     type=["touchStart", "touchMove", "touchEnd"][phase],
                     touchPoints=[point] if phase < 2 else [])
            else:
                send(tab, "Input.dispatchMouseEvent", timestamp=stamp, button="left", **point,
                     type=["mousePressed", "mouseMoved", "mouseReleased"][phase],
                     buttons=int(phase < 2), clickCount=points[:count + 1].count((x, y)))


def pause():
    """The next press is no part of a double one."""
    time.sleep(0.6)


def pin(tab, selector, point):
    """Moves a button to this point, as another size of screen might."""
    tab.run(f"""Object.assign(document.querySelector("{selector}").style, {{
      position: "fixed", left: "{point[0] - 20}px", top: "{point[1] - 15}px", zIndex: 9,
      width: "40px", height: "30px", minHeight: 0, padding: 0, margin: 0,
    }})""")


def by_another_room(tab, point):
    tab.click("Nest (0)")
    pin(tab, ".empty button", point)


def by_a_dialog(tab, point):
    tab.click("How it works")
    tab.run("Promise.all(document.getAnimations().map(it => it.finish()))")
    pin(tab, "dialog footer button", point)


def by_a_shift(tab, point):
    """The desk's own buttons can change the page's height, and so move everything on it."""
    pin(tab, ".tray button", point)
    tab.run("""document.querySelector(".tray button").addEventListener(
      "click", event => event.currentTarget.removeAttribute("style"), { once: true })""")


@contextlib.contextmanager
def open_desk(browser, site, is_touch):
    with contextlib.closing(Tab(browser, site, "")) as tab:
        send(tab, "Emulation.setDeviceMetricsOverride", width=390 if is_touch else 1280,
             height=1400, deviceScaleFactor=1, mobile=is_touch)
        send(tab, "Emulation.setTouchEmulationEnabled", enabled=is_touch)
        yield tab


def the_rest_of_a_double_press_does_nothing(tab, is_touch):
    """Whatever uncovers the desk, and whichever control is then under the pointer. A finger may slip
    between its two taps."""
    untouched = tab.run(DESK)
    covers = [by_another_room, by_a_dialog, by_a_shift]
    for slip, cover, control in itertools.product([8, 45] if is_touch else [0], covers, CONTROLS):
        x, y = spot(tab, control)
        cover(tab, (x, y - slip))
        press(tab, is_touch, (x, y - slip), (x, y))
        tab.run("document.querySelector('.tray :focus')?.blur()")
        assert tab.run(DESK) == untouched, f"{cover.__name__} pressed {control}: {tab.run(DESK)[:5]}"


def held(tab):
    return tab.texts(".held .scribble b")


def presses_that_are_meant_all_count(tab, is_touch):
    belly, feet, lantern = (spot(tab, f".fader[aria-label={name}]")
                            for name in ["Belly", "Feet", "Lantern"])
    press(tab, is_touch, belly, feet)
    assert held(tab) == ["Belly", "Feet"]

    # A beat is played after each press, so that each is a touch of its own.
    for label in ["Hold Belly", "Hold Feet"]:
        tab.click(label)
    tab.run("""window.step = () => document.querySelector("[aria-label='Step one beat']").click();
      addEventListener("pointerup", step)""")
    press(tab, is_touch, belly, belly)
    tab.run("removeEventListener('pointerup', step)")
    assert len(tab.texts("rect.touch")) == 2

    pause()
    by_another_room(tab, belly)
    press(tab, is_touch, belly, lantern)
    assert held(tab) == ["Lantern"]

    by_another_room(tab, belly)
    press(tab, is_touch, belly)
    pause()
    press(tab, is_touch, belly)
    assert held(tab) == ["Belly", "Lantern"]


def a_third_click_is_dropped_too_but_not_a_later_one(tab):
    send(tab, "Emulation.setDeviceMetricsOverride", width=1280, height=900, deviceScaleFactor=1,
         mobile=False)
    keep_starters(tab)
    tab.click("Cross two creatures")
    tab.run("document.querySelector('dialog').getAnimations().forEach(it => it.finish())")
    for part in ["Belly", "Feet", "Tail", "Wings", "Throat", "Ears", "Crest"]:
        tab.click(f"{part} from the second parent")
    tab.click("Lantern from the first parent")

    lay = spot(tab, "dialog .primary")
    press(tab, False, lay, lay, lay, seconds_apart=0.3)
    assert held(tab) == [] and "Heading for Silver Round" in tab.texts(".outlook")[0]
    time.sleep(1)
    press(tab, False, lay)
    assert held(tab) == ["Ears"], held(tab)
    assert tab.texts(".outlook") == ["Let go now for Sunday Chord, a held chord"]


def send_key(tab, event, key, digit, has_shift):
    """`key` is what the layout types with the key that's in this digit's place."""
    send(tab, "Input.dispatchKeyEvent", type=event, key=key, code=f"Digit{digit}",
         modifiers=8 if has_shift else 0)


def a_russian_question_mark_opens_the_help(tab):
    keep_starters(tab)
    tab.click("Replay Miki's growth")
    until("beat 3", lambda: tab.beat() >= 3)
    for event in ["keyDown", "keyUp"]:
        send_key(tab, event, "?", 7, has_shift=True)
    assert tab.texts("dialog h2") == ["How it works"], "expected the help"
    until("beat 5", lambda: tab.beat() >= 5)
    assert "Heading for Rainy Waltz" in tab.texts(".outlook")[0] and len(tab.texts("rect.touch")) == 4

    # A French keyboard types 7 with those keys.
    tab.click("Close")
    send_key(tab, "keyDown", "7", 7, has_shift=True)
    assert held(tab) == ["Crest"]


def main():
    site = serve_site()
    with new_browser() as browser:
        for is_touch in [False, True]:
            with open_desk(browser, site, is_touch) as tab:
                presses_that_are_meant_all_count(tab, is_touch)
            with open_desk(browser, site, is_touch) as tab:
                the_rest_of_a_double_press_does_nothing(tab, is_touch)

        with contextlib.closing(Tab(browser, site, CALENDAR)) as tab:
            a_russian_question_mark_opens_the_help(tab)

    with new_browser() as browser:
        a_third_click_is_dropped_too_but_not_a_later_one(Tab(browser, site, CALENDAR))


main()
