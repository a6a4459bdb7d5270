#!/usr/bin/env python3
"""Reads the page's pixels with forced colors on, which a page test can't turn on."""
import collections, itertools
from devtools import blank_tab

decode = """
async png => {
  const picture = await createImageBitmap(new Blob([Uint8Array.from(atob(png), letter => letter.charCodeAt())]))
  const pen = new OffscreenCanvas(picture.width, picture.height).getContext("2d")
  pen.drawImage(picture, 0, 0)
  return [...pen.getImageData(0, 0, picture.width, picture.height).data]
}
"""

# A sign has to be known by its shape, and not by the number in it.
hide_numbers = "for (const sign of document.querySelectorAll('.entry .short, .entry .long')) sign.textContent = '\u00a0'"

# This gives the last entries each kind of sign, held up or not, at the dial or not, and names them.
show_every_sign = """
{
  const entries = [...document.querySelectorAll(".entry")].slice(-18), names = []
  const kinds = [["short"], ["long", "stem"], ["disorder"], ["too-few"], ["unfinished"]]
  for (const parts of kinds) for (const is_held of [false, true]) for (const is_dial of [false, true]) {
    if (is_held && parts[0] == "unfinished") continue
    const entry = entries[names.length], sign = entry.querySelector(".sign")
    entry.classList.add("shown")
    entry.ariaCurrent = is_dial
    entry.ariaDisabled = parts[0] == "unfinished"
    entry.querySelector("small").textContent = ""
    sign.classList.toggle("held", is_held)
    sign.replaceChildren(...parts.map(className =>
      Object.assign(document.createElement("i"), { className, textContent: { "too-few": "?", short: "\u00a0", long: "\u00a0" }[className] })))
    names.push(parts[0] + (is_held ? ", held up" : "") + (is_dial ? ", at the dial" : ""))
  }
  names
}
"""


def set_theme(tab, theme):
    features = {"forced-colors": "active", "prefers-color-scheme": theme, "prefers-reduced-motion": "reduce"}
    tab.call("Emulation.setEmulatedMedia", features=[{"name": k, "value": v} for k, v in features.items()])
    tab.settle()
    tab.wait_until("document.getAnimations().length == 0")


def boxes(tab, selector):
    return tab.run(f"[...document.querySelectorAll('{selector}')].map(found => found.getBoundingClientRect().toJSON())")


def luminances(tab, x, y, width, height):
    """Of each pixel, as WCAG has it, with the 0.05 added that makes a ratio of two their contrast."""
    clip = {"x": round(x), "y": round(y), "width": round(width), "height": round(height), "scale": 1}
    data = tab.run(f"({decode})('{tab.call('Page.captureScreenshot', clip=clip)['data']}')")
    light = [value / 3294.6 if value <= 10 else ((value / 255 + 0.055) / 1.055) ** 2.4 for value in data]
    return [0.05 + 0.2126 * r + 0.7152 * g + 0.0722 * b for r, g, b in zip(light[::4], light[1::4], light[2::4])]


def stands_out(pixels, ground, contrast):
    return {at for at, pixel in enumerate(pixels) if max(pixel, ground) / min(pixel, ground) >= contrast}


def shapes(tab, selector):
    """For each match, the pixels that stand out from the page, in a strip as wide as the first."""
    ground, found = luminances(tab, 0, 0, 1, 1)[0], boxes(tab, selector)
    width, height = found[0]["width"] + 2, found[0]["height"] + 2
    return [stands_out(luminances(tab, box["x"] - 1, box["y"] - 1, width, height), ground, 3) for box in found]


def beyond(shape, other):
    """The pixels of one shape that the other lacks, even if it's been laid out a pixel to the side."""
    return shape - {at + shift for at in other for shift in [-1, 0, 1]}


def expect_distinct(named_shapes):
    for (name, shape), (other_name, other) in itertools.combinations([("nothing", set()), *named_shapes], 2):
        assert len(beyond(shape, other) | beyond(other, shape)) >= 8, f"{name} looks like {other_name}"


def expect_readable(tab, selector):
    for label, box in zip(tab.texts(selector), boxes(tab, selector)):
        pixels = luminances(tab, box["x"] + 4, box["y"] + 4, box["width"] - 8, box["height"] - 8)
        ground = collections.Counter(pixels).most_common(1)[0][0]
        assert len(stands_out(pixels, ground, 4.5)) >= 10, f"the button {label} is hard to read"


def survey(tab, layout, entries):
    tab.open()
    tab.click(layout, "Survey")
    tab.wait_until(f"document.querySelectorAll('.entry[aria-disabled=false]').length >= {entries}")

    # The trials stop here.
    tab.run("Worker.prototype.postMessage = () => {}")


with blank_tab() as tab:
    survey(tab, "Loop", 30)
    tab.run(hide_numbers)
    for theme in ["dark", "light"]:
        set_theme(tab, theme)
        names = ["0.20 s", "0.40 s", "0.42 s", "0.43 s", "1.00 s"]
        expect_distinct(zip(names, shapes(tab, "#entry-12, #entry-24, #entry-25, #entry-26, #entry-60")))
        expect_distinct(zip(tab.texts(".legend li"), shapes(tab, ".legend .sign")))
        expect_readable(tab, "[aria-pressed=true]")

    survey(tab, "Line", 1)
    assert tab.texts("#entry-30 .short") == ["1"]

    names = tab.run(show_every_sign)
    for theme, width in itertools.product(["dark", "light"], [1280, 360]):
        tab.call("Emulation.setDeviceMetricsOverride", width=width, height=800, deviceScaleFactor=1, mobile=False)
        set_theme(tab, theme)
        expect_distinct(zip(names, shapes(tab, ".shown")))
        expect_readable(tab, "footer button:enabled, header [aria-pressed=true]")
