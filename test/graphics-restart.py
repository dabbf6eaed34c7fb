#!/usr/bin/env python3
"""Every picture comes back as it was after the browser restarts its graphics."""

import sys

sys.dont_write_bytecode = True
from chromium import open_game

# The room is left out, since it's painted afresh for each frame and the cat's tail moves.
PICTURES = "[...document.querySelectorAll('canvas:not(#room)')].map(it => it.toDataURL())"


def expect_pictures_to_come_back(tab, count):
    before = tab.run(PICTURES)
    assert len(before) == count, len(before)
    tab.run("""{
        const lost = window.lost = new Set(document.querySelectorAll('canvas'))
        document.addEventListener('contextrestored', event => lost.delete(event.target), true)
    }""")
    tab.send("Browser.crashGpuProcess")
    tab.wait_for("lost.size == 0")
    tab.wait_for_drawing()
    changed = sum(was != now for was, now in zip(before, tab.run(PICTURES), strict=True))
    assert changed == 0, f"{changed} of {count} pictures didn't come back as they were"


# Without a GPU, the same picture has the same pixels each time.
with open_game("--disable-gpu") as tab:
    tab.make("Hourglass", [200, 160, 60, 60, 160, 200])
    tab.play(10, 35)
    tab.click("Delivery box")
    tab.play(60, 45)
    expect_pictures_to_come_back(tab, 14)
    assert tab.texts("li:not(:has(.vacant)) .plaque > span") == ["100% cat inside ★", "63% cat inside"]

    # It happens again, after some pictures have changed, and with the workshop's on the page too.
    tab.click("Soot")
    tab.play(70, 60)
    tab.click("Hang this one")
    tab.click("Make a container")
    tab.type("#draft-height", 200)
    tab.click("Cobalt")
    for _ in range(2):
        expect_pictures_to_come_back(tab, 15)
