#!/usr/bin/env -S python3 -B
"""At each of the browser's zooms, the canvases still show all that they do at 100%.

It reads too many pixels for a page test.
"""
from chromium import open_page

ZOOMS = [1 / 4, 1 / 3, 1 / 2, 2 / 3, 0.75, 0.8, 0.9, 1.1, 1.25, 1.5, 1.75, 2, 2.5, 3, 4, 5]

# The lanes are at their lowest in the short window.
WINDOWS = [(1440, 900), (700, 200)]

# Cuts a canvas into strips, across or down, and lists those with a pixel that passes the test.
STRIPS = """(selector, count, axis, test) => {
    const canvas = document.querySelector(selector), {width, height} = canvas
    const pixels = canvas.getContext("2d").getImageData(0, 0, width, height).data
    const found = new Set()
    for (let y = 0; y < height; y++) for (let x = 0; x < width; x++) {
        const at = 4 * (y * width + x)
        if (!test(pixels[at], pixels[at + 1], pixels[at + 2], pixels[at + 3])) continue
        found.add(Math.floor(count * (axis == "y" ? (y + 0.5) / height : (x + 0.5) / width)))
    }
    return [...found]
}"""
PAINTED = "(r, g, b, a) => a > 0"
COLORED = "(r, g, b, a) => a > 0 && Math.max(r, g, b) - Math.min(r, g, b) > 30"
PARTS = {
    "lanes with ticks": f"'.raster', 40, 'y', {PAINTED}",
    "eastward maps": f"'[aria-label=\"Eastward maps\"]', 40, 'y', {PAINTED}",
    "westward maps": f"'[aria-label=\"Westward maps\"]', 40, 'y', {PAINTED}",
    "spans of time with a reading": f"'.position', 20, 'x', {COLORED}",
}

with open_page() as tab:

    def drawn(window, zoom):
        width, height = (round(size / zoom) for size in window)
        tab.send(
            "Emulation.setDeviceMetricsOverride",
            width=width, height=height, deviceScaleFactor=zoom, mobile=False,
        )
        tab.settle()
        tab.settle()
        return {part: set(tab.run(f"({STRIPS})({strips})")) for part, strips in PARTS.items()}

    def try_every_zoom():
        usual = drawn((1280, 800), 1)
        assert all(usual.values()), usual
        for window in WINDOWS:
            for zoom in ZOOMS:
                if window[0] / zoom < 320:
                    continue
                for part, found in drawn(window, zoom).items():
                    lost = len(usual[part] - found)
                    assert not lost, f"at {zoom:.0%} in a window of {window}, {lost} {part} are lost"

    try_every_zoom()

    # From far out, the ticks are fainter and a reading is just its best bin.
    tab.click("Whole hour")
    try_every_zoom()
