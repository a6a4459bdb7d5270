#!/usr/bin/env python3
"""Checks that a stroke ends when the page misses its release, which a page test can't bring about."""
import json, random
from devtools import blank_tab

# While `deaf` is set, no release reaches the page.
muffle = "addEventListener('pointerup', event => window.deaf && event.stopImmediatePropagation(), true)"


class Pointer:
    """A mouse or a pen. Its places are columns and rows of the lattice."""

    def __init__(self, tab, kind):
        self.tab, self.kind, self.buttons, self.at = tab, kind, 0, (0, 0)

    def send(self, event, button):
        # The plate and the tile take up 24.2 by 12.9 links, in the canvas's middle.
        box = self.tab.run("document.querySelector('canvas').getBoundingClientRect().toJSON()")
        scale = min(box["width"] / 24.2, box["height"] / 12.892)
        x = box["x"] + box["width"] / 2 + (self.at[0] / 2 - 10.85) * scale
        y = box["y"] + box["height"] / 2 + (self.at[1] - 6) * 0.866 * scale
        self.tab.call(
            "Input.dispatchMouseEvent",
            type=event, x=x, y=y, button=button, buttons=self.buttons, pointerType=self.kind,
        )
        self.tab.settle()

    def move(self, *places):
        for self.at in places:
            self.send("mouseMoved", ["none", "left", "right"][self.buttons])

    def press(self, place):
        self.at, self.buttons = place, 1
        self.send("mousePressed", "left")

    def release(self, is_heard=True):
        self.tab.run(f"window.deaf = {json.dumps(not is_heard)}")
        self.buttons = 0
        self.send("mouseReleased", "left")


def tally(tab):
    return tab.texts(".reading span")[0]


def erasing_ends(tab, pointer):
    tab.click("Loop", "Erase")
    pointer.press((10, 1))
    pointer.release(is_heard=False)
    pointer.move((12, 1), (14, 1), (16, 1))
    assert tally(tab) == "700 released = 23 in channels + 677 printed", tally(tab)
    assert len(tab.saved_links()) == 29

    tab.click("Undo")
    assert len(tab.saved_links()) == 30 and tab.texts("header [aria-pressed=true]") == ["Loop"]

    pointer.press((12, 1))
    pointer.move((14, 1))
    pointer.release()
    assert len(tab.saved_links()) == 28


def drawing_ends(tab, pointer):
    tab.click("Loop", "Draw")
    loop = tab.saved_links()
    pointer.press((0, 0))
    pointer.move((4, 0))
    pointer.release(is_heard=False)
    pointer.move((6, 0), (8, 0), (10, 0))
    drawn = tab.saved_links()
    assert len(drawn) == 32

    pointer.press((10, 1))
    pointer.release(is_heard=False)
    pointer.move((10.1, 1), (12, 4))
    assert tab.saved_links() == drawn

    tab.click("Undo")
    assert tab.saved_links() == loop

    # This saves what's on the plate.
    tab.click("Redo")
    assert tab.saved_links() == drawn


def dragging_the_tile_ends(tab, pointer):
    pointer.press((36, 2))
    pointer.move((36, 4))
    pointer.release(is_heard=False)
    pointer.move((36, 0))
    tab.click("Back to the latest rows")
    pointer.move((36, 8))
    assert tab.texts(".latest") == []


def outcome(tab):
    """What's saved and counted, and then what one Undo leaves. It ends on Loop."""
    found = [tab.run("localStorage.drawing"), tally(tab), tab.texts(".latest")]
    tab.run("localStorage.clear()")
    tab.click("Undo")
    found.append(tab.run("localStorage.drawing"))
    tab.click("Loop")
    return found


def any_stroke_ends(tab, pointer, rng, sequel):
    """Whatever the pointer does next, all is as if the stroke had been cut short by a change of tool."""
    tool, other = rng.sample(["Draw", "Pinch", "Widen", "Erase"], 2)
    on_loop = [(1, 6), (3, 6), (6.5, 3.5), (10, 1), (14, 1), (12, 9), (16, 9), (23, 6)]
    on_tile = [(36, 2), (36, 5), (36, 8)]
    path = [rng.choice(on_loop + on_tile)] + rng.sample(on_loop + on_tile, rng.randrange(3))
    later = rng.sample(on_loop + on_tile, 2)

    outcomes = []
    for is_cut_short in [True, False]:
        tab.click(tool)
        tab.run("localStorage.clear()")
        pointer.press(path[0])
        pointer.move(*path[1:])
        if is_cut_short:
            tab.click(other, tool)

        if sequel == "hover":
            pointer.release(is_heard=False)
            pointer.move(*later)
        elif sequel == "hover elsewhere":
            # The button came up in another window, and the pointer comes back below the canvas.
            pointer.buttons = 0
            pointer.move((22, 13.9))
        else:
            pointer.release(is_heard=False)
            pointer.press(later[0])
            pointer.move(later[1])
            pointer.release()

        outcomes.append(outcome(tab))

    assert outcomes[0] == outcomes[1], (pointer.kind, tool, path, sequel, later)


def others_go_on(tab):
    """A stroke isn't ended by another pointer's hover, or while another button is still held."""
    mouse, pen = Pointer(tab, "mouse"), Pointer(tab, "pen")
    tab.click("Loop", "Draw")
    pen.press((0, 0))
    mouse.move((10, 6))
    pen.move((4, 0))
    pen.release()
    assert len(tab.saved_links()) == 32

    mouse.press((0, 12))
    mouse.buttons = 2
    mouse.move((4, 12))
    mouse.release()
    assert len(tab.saved_links()) == 34


with blank_tab() as tab:
    tab.open()
    tab.run(muffle)
    rng = random.Random(1)
    for pointer in [Pointer(tab, "mouse"), Pointer(tab, "pen")]:
        tab.click("Loop")
        for sequel in ["hover", "hover elsewhere", "press again"] * 3:
            any_stroke_ends(tab, pointer, rng, sequel)

        erasing_ends(tab, pointer)
        drawing_ends(tab, pointer)
        dragging_the_tile_ends(tab, pointer)

    others_go_on(tab)
