#!/usr/bin/env python3
"""Checks that a stroke ends when the page misses its release, which a page test can't bring about."""
import json
from devtools import blank_tab

# While `deaf` is set, no release reaches the page.
muffle = "addEventListener('pointerup', event => window.deaf && event.stopImmediatePropagation(), true)"


class Pointer:
    """A mouse or a pen. Its places are columns and rows of the lattice."""

    def __init__(self, tab, kind):
        self.tab, self.kind, self.buttons, self.at = tab, kind, 0, (0, 0)

    def send(self, event, button):
        # The plate and the tile take up 24.2 by 12.9 links, in the canvas's middle.
        box = self.tab.run("document.querySelector('canvas').getBoundingClientRect().toJSON()")
        scale = min(box["width"] / 24.2, box["height"] / 12.892)
        x = box["x"] + box["width"] / 2 + (self.at[0] / 2 - 10.85) * scale
        y = box["y"] + box["height"] / 2 + (self.at[1] - 6) * 0.866 * scale
        self.tab.call(
            "Input.dispatchMouseEvent",
            type=event, x=x, y=y, button=button, buttons=self.buttons, pointerType=self.kind,
        )
        self.tab.settle()

    def move(self, *places):
        for self.at in places:
            self.send("mouseMoved", "left" if self.buttons else "none")

    def press(self, place):
        self.at, self.buttons = place, 1
        self.send("mousePressed", "left")

    def release(self, is_heard=True):
        self.tab.run(f"window.deaf = {json.dumps(not is_heard)}")
        self.buttons = 0
        self.send("mouseReleased", "left")


def tally(tab):
    return tab.texts(".reading span")[0]


def erasing_ends(tab, pointer):
    tab.click("Loop", "Erase")
    pointer.press((10, 1))
    pointer.release(is_heard=False)
    pointer.move((12, 1), (14, 1), (16, 1))
    assert tally(tab) == "700 released = 23 in channels + 677 printed", tally(tab)
    assert len(tab.saved_links()) == 29

    tab.click("Undo")
    assert len(tab.saved_links()) == 30 and tab.texts("header [aria-pressed=true]") == ["Loop"]

    pointer.press((12, 1))
    pointer.move((14, 1))
    pointer.release()
    assert len(tab.saved_links()) == 28


def drawing_ends(tab, pointer):
    tab.click("Loop", "Draw")
    loop = tab.saved_links()
    pointer.press((0, 0))
    pointer.move((4, 0))
    pointer.release(is_heard=False)
    pointer.move((6, 0), (8, 0), (10, 0))
    drawn = tab.saved_links()
    assert len(drawn) == 32

    pointer.press((10, 1))
    pointer.release(is_heard=False)
    pointer.move((10.1, 1), (12, 4))
    assert tab.saved_links() == drawn

    tab.click("Undo")
    assert tab.saved_links() == loop

    # This saves what's on the plate.
    tab.click("Redo")
    assert tab.saved_links() == drawn


with blank_tab() as tab:
    tab.open()
    tab.run(muffle)
    for kind in ["mouse", "pen"]:
        erasing_ends(tab, Pointer(tab, kind))
        drawing_ends(tab, Pointer(tab, kind))
