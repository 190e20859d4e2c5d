"""Miki, Jumble and Zubo, for the scripts that run in real time."""
from support.chromium import until
from support.troupe import meters

# The timers are the browser's own. `skip` puts the date forward in every tab, to rest the creatures.
CALENDAR = """{
  const now = Date.now;
  Date.now = () => now() + Number(localStorage.skipped ?? 0);
  window.skip = length => { localStorage.skipped = Number(localStorage.skipped ?? 0) + length; };
}"""


def keep_three(tab):
    """Miki has its Crest held from beat 11 to 15. This leaves the tab in the nest."""
    tab.type("[aria-label=Playhead]", "11")
    tab.click("Hold Crest")
    for _ in range(4):
        tab.click("Step one beat")
    tab.click("Hold Crest")
    tab.keep()
    for name in ["Jumble", "Zubo"]:
        tab.click("Desk")
        tab.click(f"{name}'s egg")
        tab.keep()

    refresh(tab)


def visit_nest(tab):
    tab.run("document.querySelectorAll('[role=tab]')[1].click()")


def refresh(tab):
    """Leaves the tab in the nest, where everyone has over 90% food and all of their rest."""
    visit_nest(tab)
    tab.run("skip(62_000)")
    until("everyone to be rested", lambda: meters(tab)[1::2] == [100] * 3)
    for _ in range(3):
        tab.click("Feed all")


def zubo(tab):
    """Its food and rest, from the nest or from its row."""
    return meters(tab)[-2:]
