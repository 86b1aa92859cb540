#!/usr/bin/env python3
"""Drags in the built page with each of a mouse's buttons. A page test's mouse has only the left."""
import sys

sys.dont_write_bytecode = True
from chromium import MOVES, browser

CTRL, SHIFT = 2, 8

with browser() as chromium, chromium.laptop(1, "localStorage.muted = true", 1366, 768) as page:
    start, end = page.middle_of(1, 1), page.middle_of(2, 1)
    for button, moves in [("right", 0), ("middle", 0), ("left", 1)]:
        for kind, point in [("mousePressed", start), ("mouseMoved", end), ("mouseReleased", end)]:
            page.mouse(kind, point, button=button)
        page.settle()
        assert page.value(MOVES) == moves, (button, page.value(MOVES))

    for key, modifiers, moves in [("z", CTRL, 0), ("Z", CTRL | SHIFT, 1)]:
        page.press(key, modifiers=modifiers)
        assert page.value(MOVES) == moves, (key, page.value(MOVES))
