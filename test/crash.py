#!/usr/bin/env python3
"""Kills the browser soon after a creature is kept and given rows, and tries each kind of next visit."""
import base64
import collections
import contextlib
import functools
import shutil
import tempfile
import time

from support.chromium import Chromium, Tab, serve_site, until

# Chromium writes its local storage to disk 5 seconds after the first change, and then seldom.
SETTLING_SECONDS = 7

BORA = ("?egg=amRlY2RkZGNkWmVkZGRkZmVkYmVkZGRkZGVkemRkYmRkYmRjYmRlZGRkZWRkZGRkZWVkZGNkYmRkY2VkZmRk"
        "XmRkZGZmY2Rk")
TIPPED_BORA = BORA + "AJAA0AEQAVA"  # Its Tail is held from beat 2 to beat 6.

CATCH_COPY = "navigator.clipboard.writeText = async text => { window.copied = text }"

# The first database that the page opens has what the crash took. This holds it up until it's let go.
HOLD_RECOVERY = """{
  const open = IDBFactory.prototype.open;
  const isLetGo = new Promise(resolve => { window.letGo = resolve });
  IDBFactory.prototype.open = function (...names) {
    IDBFactory.prototype.open = open;
    const request = open.apply(this, names);
    request.addEventListener("success", event => {
      event.stopImmediatePropagation();
      isLetGo.then(() => request.dispatchEvent(new Event("success")));
    }, { once: true });
    return request;
  };
}"""

# What the page showed before the crash, and a link to the newest egg, which the crash takes.
Before = collections.namedtuple("Before", "belongings tray link pieces")


def belongings(tab):
    return tab.run("""[...document.querySelectorAll("[role=tab], .songs button, .tray button")]
      .map(it => it.textContent)""")


def tray(tab):
    return tab.texts(".tray button")


def raise_wild_egg(tab):
    tab.click("Find a wild egg")
    until("a new egg", lambda: tab.beat() == 0)
    tab.keep()
    tab.click("Desk")
    until("the desk", lambda: tab.run("!!document.querySelector('.songs button')"))


def pieces(tab):
    """Each piece's name and tempo, and the bars and voices that are on."""
    tab.click("Stage")
    until("both pieces", lambda: tab.texts(".ticket") == ["Lullaby", "March"])
    found = []
    for name in tab.texts(".ticket"):
        tab.click(name)
        until(name, lambda: tab.texts(".ticket[aria-pressed=true]") == [name])
        found.append(tab.run("""[...document.querySelectorAll(".theater :is(input, [aria-pressed=true])")]
          .map(it => it.ariaLabel + it.value)"""))
    return found


def compose(tab):
    tab.click("Nest (2)")
    until("the nest", lambda: tab.texts(".perch"))
    first, second = tab.texts(".perch h2")
    tab.make_piece("Lullaby", 60, {first: [1, 2, 4], second: [2, 3]})
    tab.click(f"{first}'s Feet")
    tab.make_piece("March", 200, {second: [32], first: [5]})
    made = pieces(tab)
    assert f"{second}, bar 32" in made[1] and f"{first}'s Feet" not in made[0]
    tab.click("Desk")
    return made


def crash(site, folder):
    """Leaves a crashed browser's profile in the folder, and returns what it showed last."""
    with contextlib.closing(Chromium(folder)) as browser:
        tab = Tab(browser, site, CATCH_COPY)
        raise_wild_egg(tab)
        time.sleep(SETTLING_SECONDS)
        raise_wild_egg(tab)
        made = compose(tab)
        time.sleep(SETTLING_SECONDS)
        tab.click("Copy a link")
        until("a link", lambda: tab.run("window.copied"))
        before = Before(belongings(tab), tray(tab), tab.run("window.copied"), made)
        assert "Nest (2)" in before.belongings
        browser.crash()
    return before


def wait_for_nest(tab):
    until("both creatures after a crash", lambda: "Nest (2)" in belongings(tab))


def everything_comes_back(browser, site, before):
    tab = Tab(browser, site, "")

    # What the crash took comes back a moment after the desk has been given an older egg.
    wait_for_nest(tab)
    tab.run("document.querySelector('.tray button').click()")
    until(f"{before.belongings} after a crash", lambda: belongings(tab) == before.belongings)
    assert pieces(tab) == before.pieces


def a_links_egg_joins_the_tray(browser, site, before):
    tab = Tab(browser, site + TIPPED_BORA, "")
    wait_for_nest(tab)
    until("the link's egg on the tray", lambda: tray(tab)[1:] == before.tray)
    eggs = tray(tab)
    assert eggs[0].startswith("Bora") and tab.texts(".incubator h2") == eggs[:1]
    assert tab.texts(".outlook") == ["Heading for Marble Round 2, a phrase of 13 beats"]

    tab.click("Erase touches")  # Or the browser would ask before reloading.
    tab.reload()
    assert tray(tab) == eggs and tab.texts(".incubator h2") == eggs[:1]
    tab.click("Discard this egg")
    until("the question", lambda: tab.texts("dialog"))
    tab.click("Discard")
    until("the egg to go", lambda: tray(tab) == before.tray)
    tab.reload()
    time.sleep(1)
    assert tray(tab) == before.tray


def a_slow_recovery_loses_nothing(browser, site, before, is_new_egg, meanwhile):
    link = site + BORA if is_new_egg else before.link
    tab = Tab(browser, link, HOLD_RECOVERY)
    until("the link's egg on the desk", lambda: tab.texts(".lineage") == ["A gift from a link"])
    time.sleep(0.3)
    assert "Nest (2)" not in belongings(tab), "the crash took nothing, or that came back too soon"
    if meanwhile == "another egg":
        tab.click("Miki's egg")
    elif meanwhile == "a reload":
        tab.reload()
    elif meanwhile == "another tab":
        wait_for_nest(Tab(browser, site, ""))

    tab.run("letGo()")
    wait_for_nest(tab)
    until("the link to leave the address", lambda: not tab.run("location.search"))
    until(f"every egg, once, after {meanwhile}",
          lambda: tray(tab)[1 if is_new_egg else 0:] == before.tray)
    if meanwhile == "another egg":
        on_desk = ["Miki", "Found in the wild"]
    else:
        on_desk = [tray(tab)[0], "A gift from a link" if is_new_egg else "Found in the wild"]
    until(f"{on_desk} on the desk", lambda: tab.texts(".incubator h2, .lineage") == on_desk)

    for egg in before.tray[:2]:
        tab.click(f"{egg}'s egg")
        until(f"{egg}'s song", lambda: len(tab.texts(".songs button")) == 1)


def links_that_open_together_lose_nothing(browser, site, before):
    links = 5
    for urge in range(links):
        egg = base64.urlsafe_b64encode(bytes([101 + urge] + [100] * 71)).decode()
        browser.call("Target.createTarget", url=f"{site}?egg={egg}")

    tab = Tab(browser, site, "")
    wait_for_nest(tab)
    until("every link's egg on the tray", lambda: tray(tab)[links:] == before.tray)


def main():
    site = serve_site()
    with tempfile.TemporaryDirectory(ignore_cleanup_errors=True) as folder:
        before = crash(site, f"{folder}/crashed")
        checks = [everything_comes_back, a_links_egg_joins_the_tray]
        checks += [links_that_open_together_lose_nothing] * 3
        checks += [
            functools.partial(a_slow_recovery_loses_nothing, is_new_egg=is_new, meanwhile=meanwhile)
            for is_new in [True, False]
            for meanwhile in ["a wait", "another egg", "a reload", "another tab"]]
        for number, check in enumerate(checks):
            own_folder = f"{folder}/{number}"
            shutil.copytree(f"{folder}/crashed", own_folder, symlinks=True)
            with contextlib.closing(Chromium(own_folder)) as browser:
                check(browser, site, before)


main()
