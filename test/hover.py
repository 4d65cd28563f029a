#!/usr/bin/env -S python3 -B
"""Passes the mouse over the whole page, and scrolls the page under it. That has to choose nothing.

It takes too many steps for a page test.
"""
from chromium import open_page

# No control is less tall than this.
STEP = 16

with open_page() as tab:
    tab.ignore_the_stretch()
    before = tab.choices()
    width, height = tab.run("[document.body.clientWidth, document.body.scrollHeight]")

    for down in range(0, height, STEP):
        y = tab.run(f"scrollTo(0, {down} - innerHeight / 2), {down} - scrollY")
        for share in [0.9, 0.7, 0.5, 0.1, 0.3]:
            tab.send("Input.dispatchMouseEvent", type="mouseMoved", x=share * width, y=y)
        tab.send("Input.dispatchMouseEvent", type="mouseWheel", x=0.3 * width, y=y, deltaX=2, deltaY=9)
        tab.settle()
        tab.expect_choices(before, f"crossing the page {down} pixels down")
