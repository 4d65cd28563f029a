#!/usr/bin/env -S python3 -B
"""Turns the wheel with Ctrl held. A page test's wheel forgets the keys that are down."""
from chromium import open_page

CTRL = 2
HOUR = 3_600_000


def time_in(text):
    minutes, seconds = text.split(":")
    return 60_000 * int(minutes) + int(seconds.replace(".", ""))


def shown(tab):
    """The start and the length of the view, in milliseconds."""
    _, start, _, end = tab.run("document.querySelector('.time-axis').ariaLabel").split()
    return time_in(start), time_in(end) - time_in(start)


def counted(tab):
    cursors = tab.run("[...document.querySelectorAll('.count input')].map(field => field.value)")
    return cursors, tab.text(".count strong"), tab.text(".reach")


def type_time(tab, label, time):
    tab.run(f"document.querySelector('.count input[aria-label={label}]').select()")
    tab.send("Input.insertText", text=time)
    tab.run("document.activeElement.blur()")
    tab.settle()


with open_page() as tab:
    # Any rounding would move these. They're on the screen for all but the deepest zooms.
    cursors = ["16:29.609", "16:30.131"]
    type_time(tab, "From", cursors[0])
    type_time(tab, "To", cursors[1])

    box = tab.run("document.querySelector('.plots').getBoundingClientRect().toJSON()")
    x = round(box["x"] + box["width"] / 4)
    share = (x - box["x"]) / box["width"]

    # This hears each turn after the page has. One that the page lets by would zoom the browser.
    tab.run("turns = []; addEventListener('wheel', turn => turns.push(turn.defaultPrevented))")

    def turn(pixels):
        tab.run("turns = []")
        tab.send(
            "Input.dispatchMouseEvent",
            type="mouseWheel", x=x, y=box["y"] + 100, deltaX=0, deltaY=pixels, modifiers=CTRL,
        )
        tab.wait_until("the wheel has turned", lambda: tab.run("turns.length"))
        tab.settle()
        assert tab.run("turns") == [True], "the browser was left to handle the wheel"
        assert counted(tab) == first_count, f"{counted(tab)} at {shown(tab)}, and not {first_count}"
        return shown(tab)

    first_count = counted(tab)
    assert first_count[0] == cursors, first_count
    start, length = shown(tab)
    moment = start + share * length

    # The turns are small, so that the zooms that are tried are under 7% apart. The axis rounds its
    # ends outward, to whole milliseconds.
    while length > 101:
        before = length
        start, length = turn(-4)
        assert 0.93 * before < length < before, f"turning up went from {before} ms to {length} ms"
        assert abs(start + share * length - moment) <= 2, "the moment under the pointer moved"

    assert length >= 100 and turn(-70) == (start, length)

    while length < HOUR:
        before = length
        start, length = turn(5)
        assert 1.07 * before > length > before, f"turning down went from {before} ms to {length} ms"

    assert turn(90) == (0, HOUR)
