#!/usr/bin/env -S python3 -B
"""Swipes up and down from all over a phone's page. That has to choose nothing.

It takes too many steps for a page test, whose finger also moves only in straight lines.
"""
import itertools
import time

from chromium import open_page

# A swipe starts this often down the page, and on each of the CONTROLS.
STEP = 32

# Where the finger goes from its start. Each of these has the browser scroll.
PATHS = [
    [(0, -8), (0, -30), (0, -60)],  # straight up
    [(4, 6), (9, 13), (25, 50)],  # slanting down
    [(-11, -1), (-11, -30), (-11, -60)],  # a wobble to the side, and then up
    [(20, -20), (40, -40), (60, -60)],  # as slanting as a swipe can be
]

# Each of these gets every path, and anywhere else just one.
CONTROLS = "input[type=range], .chart, .overview, .cursor-bar, .band, .misses"

with open_page() as tab:
    tab.send("Emulation.setDeviceMetricsOverride", width=390, height=800, deviceScaleFactor=1, mobile=True)
    tab.send("Emulation.setTouchEmulationEnabled", enabled=True)
    tab.ignore_the_stretch()
    before = tab.choices()
    tab.run("addEventListener('pointerdown', press => landed = press.pageY)")
    tab.run("addEventListener('pointercancel', () => scrolled = true)")

    def swipe(x, down, path):
        y = tab.run(f"scrolled = false, scrollTo(0, {down} - 400), {down} - scrollY")
        tab.settle()
        tab.send("Input.dispatchTouchEvent", type="touchStart", touchPoints=[{"x": x, "y": y}])
        for dx, dy in path:
            tab.send("Input.dispatchTouchEvent", type="touchMove", touchPoints=[{"x": x + dx, "y": y + dy}])

        # A finger that has stopped before it lifts doesn't leave the page coasting.
        tab.send("Input.dispatchTouchEvent", type="touchEnd", touchPoints=[], timestamp=time.time() + 0.1)
        tab.settle()

        swiping = f"swiping along {path} from {x}, {down}"
        tab.expect_choices(before, swiping)
        assert abs(tab.run("landed") - down) <= 1, f"{swiping} missed"
        assert tab.run("scrolled"), f"{swiping} didn't scroll"

    boxes = tab.run(f"[...document.querySelectorAll('{CONTROLS}')].map(it => it.getBoundingClientRect().toJSON())")
    for box, path in itertools.product(boxes, PATHS):
        swipe(round(box["x"] + 0.4 * box["width"]), round(box["y"] + box["height"] / 2), path)

    rows = range(0, tab.run("document.body.scrollHeight"), STEP)
    for down, x, path in zip(rows, itertools.cycle([80, 220, 300]), itertools.cycle(PATHS)):
        swipe(x, down, path)
