#!/usr/bin/env python3
"""Checks the notice of a refused save against a storage that's really full, and one that's forbidden.

A page test can only pretend that it's full.
"""
from devtools import blank_tab

fill = """
for (let size = 1 << 22, key = 0; size >= 1; )
  try { localStorage.setItem(`filler ${key}`, "x".repeat(size)); key++ } catch { size >>= 1 }
"""

# This is what a browser does when it allows a site no storage.
forbid = """
Object.defineProperty(window, "localStorage", { get() { throw new DOMException("denied", "SecurityError") } })
"""


def says_refused(tab):
    return "Not saved: the browser refused" in tab.texts("[role=alert]")


with blank_tab() as tab:
    tab.open()
    tab.click("Loop")
    tab.run(fill)
    tab.click("Honeycomb")
    assert says_refused(tab) and len(tab.saved_links()) == 30

    # A smaller drawing still fits.
    tab.click("Line")
    assert not says_refused(tab) and len(tab.saved_links()) == 13

    tab.call("Page.addScriptToEvaluateOnNewDocument", source=forbid)
    tab.open()
    assert not says_refused(tab) and tab.texts("header [aria-pressed=true]") == ["Delta"]

    tab.click("Loop")
    assert says_refused(tab) and tab.texts("header [aria-pressed=true]") == ["Loop"]
