#!/usr/bin/env python3
"""Surveys all 475 links in the built page, and checks that no frame would wait 0.1 s for that.

A page test has no real worker and no real clock, so it can't show this. It goes by the processor
time of the page's thread, which a busy machine doesn't stretch. Set TRIALS=61 for the whole survey.
"""
import json, os, time
from devtools import blank_tab

trials = int(os.environ.get("TRIALS", 2))


def busy_seconds(tab):
    metrics = tab.call("Performance.getMetrics")["metrics"]
    return next(metric["value"] for metric in metrics if metric["name"] == "TaskDuration")


def longest_wait_until(tab, condition):
    """The most that the page's thread worked between two looks, which it takes in turn."""
    longest, busy, deadline = 0, busy_seconds(tab), time.time() + 120 * trials
    while True:
        is_met = tab.run(condition)
        was, busy = busy, busy_seconds(tab)
        longest = max(longest, busy - was)
        if is_met:
            return longest
        assert time.time() < deadline, f"it never came true that {condition}"
        time.sleep(0.02)


def full_drawing():
    places = [divmod(2 * peg, 27) for peg in range(176)]
    widths = [
        [{"first": first, "second": second}, "plain"]
        for first, (row, column) in enumerate(places)
        for second, (to_row, to_column) in enumerate(places)
        if (to_row - row, to_column - column) in [(0, 2), (1, -1), (1, 1)]
    ]
    assert len(widths) == 475
    return json.dumps({"widths": widths, "feed": {"spacing": 12, "glazes": 3}, "wanders": False})


with blank_tab() as tab:
    tab.call("Performance.enable", timeDomain="threadTicks")
    tab.call("Emulation.setDeviceMetricsOverride", width=390, height=800, deviceScaleFactor=1, mobile=True)
    tab.call("Page.addScriptToEvaluateOnNewDocument", source=f"localStorage.drawing = '{full_drawing()}'")
    tab.call("Page.navigate", url=tab.address)
    longest_wait_until(tab, "document.querySelector('#spacing')?.textContent == '0.20 s'")
    time.sleep(1)

    tab.run("setTimeout(() => document.querySelector('#survey-button').click(), 50)")
    longest = longest_wait_until(tab, f"document.querySelectorAll('.entry[aria-disabled=false]').length >= {trials}")
    print(f"In {trials} trials, the page's thread was busy for at most {longest * 1000:.0f} ms on end.")
    assert longest < 0.1
