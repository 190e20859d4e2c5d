#!/usr/bin/env python3
"""Downloads a piece under odd names, and looks for the files. A page test sees only the name that
the page asks for, and not what the browser and the disk make of it."""
import random

from support.chromium import Tab, new_browser, serve_site

# Characters of one to four bytes, and those that a browser or a disk treats specially
ALPHABETS = ["x", "é", "歌", "🎵", ".", ". ", ".\u00a0\u3000", "./\\", "~-", ":*?\"<>|%", "\u200b\u202e."]


def names():
    rng = random.Random(1)
    for alphabet in ALPHABETS:
        for size in [1, 3, 300]:
            yield alphabet[0] + "".join(rng.choices(alphabet, k=size - 1))
    yield from ["." * 300 + "x", "x" + "." * 300, ".x", "x.exe", "x.wav", "CON"]
    for _ in range(6):
        yield "x" + "".join(rng.choices("".join(ALPHABETS), k=rng.randrange(300)))


def main():
    with new_browser() as browser:
        tab = Tab(browser, serve_site(), "")
        tab.keep()
        tab.make_piece("Short", 240, {"Miki": [1]})
        for name in names():
            tab.type(".name input", name)
            tab.download(seconds=20)
            assert tab.texts(".ticket") == [name.strip()], f"expected it to be called {name!r} still"


main()
