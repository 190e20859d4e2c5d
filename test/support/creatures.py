"""Fills the nest, and reads its creatures' meters."""
from support.chromium import until


def meters(tab):
    """Each creature's food and then its rest, from the nest or from the rows of a piece."""
    return [int(text.rstrip("%")) for text in tab.texts(".figure")]


def meters_of(tab, name):
    """One creature's food and rest."""
    place = tab.texts(".perch h2, .stage-row h3").index(name)
    return meters(tab)[place * 2:place * 2 + 2]


def keep_starters(tab):
    """Keeps Miki, with its Crest held from beat 11 to 15, and then Jumble and Zubo, and refreshes
    them. The tab needs the CALENDAR."""
    tab.type("[aria-label=Playhead]", "11")
    tab.click("Hold Crest")
    for _ in range(4):
        tab.click("Step one beat")
    tab.click("Hold Crest")
    tab.keep()
    for name in ["Jumble", "Zubo"]:
        tab.click("Desk")
        tab.click(f"{name}'s egg")
        tab.keep()

    refresh(tab)


def refresh(tab):
    """Leaves the tab in the nest, where all three have over 90% food and all of their rest."""
    tab.visit_nest()
    tab.run("skip(62_000)")
    until("everyone to be rested", lambda: meters(tab)[1::2] == [100] * 3)
    for _ in range(3):
        tab.click("Feed all")


def keep_full_cast(tab):
    """Keeps a wild creature for each of a piece's six rows, and returns their names once they're fed
    and rested. The tab needs the HAND_CLOCK."""
    for _ in range(6):
        tab.click("Desk")
        until("the desk", lambda: tab.texts(".tray"))
        tab.click("Find a wild egg")
        until("a new egg", lambda: tab.beat() == 0)
        tab.keep()

    tab.run("stall(40_000)")
    for _ in range(2):
        tab.click("Feed all")
    until("everyone to be rested", lambda: min(meters(tab)) > 90)
    return tab.texts(".perch h2")
