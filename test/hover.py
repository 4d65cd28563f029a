#!/usr/bin/env -S python3 -B
"""Passes the mouse over the whole page, and scrolls the page under it. That has to choose nothing.

It takes too many steps for a page test.
"""
from chromium import open_page

# No control is less tall than this.
STEP = 16

with open_page() as tab:
    tab.ignore_the_stretch()
    before = tab.choices()
    width, height = tab.run("[document.documentElement.clientWidth, innerHeight]")

    def cross(y):
        for share in [0.1, 0.3, 0.5, 0.7, 0.9]:
            tab.send("Input.dispatchMouseEvent", type="mouseMoved", x=share * width, y=y)
        tab.expect_choices(before, f"crossing the page {y + tab.run('scrollY')} pixels down")

    for y in range(0, height // 2, STEP):
        cross(y)

    while tab.run("scrollY + innerHeight < document.documentElement.scrollHeight - 1"):
        top = tab.run("scrollY")
        tab.send(
            "Input.dispatchMouseEvent",
            type="mouseWheel", x=0.3 * width, y=height // 2, deltaX=2, deltaY=STEP,
        )
        tab.wait_until("the page has scrolled", lambda: tab.run("scrollY") > top)
        cross(height // 2)

    for y in range(height // 2, height, STEP):
        cross(y)
