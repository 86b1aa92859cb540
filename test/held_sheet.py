#!/usr/bin/env python3
"""Holds a sheet in the built page, through changes of the screen that a page test can't make."""
import sys

sys.dont_write_bytecode = True
from chromium import browser

MOVES = "Number(document.querySelector('.figures dd').textContent)"


def zoom_in(phone):
    phone.call("Emulation.setPageScaleFactor", pageScaleFactor=1.5)


def turn_upside_down(phone):
    phone.resize(390, 844, screenOrientation={"type": "portraitSecondary", "angle": 180})


def leave_alone(phone):
    pass


def a_drag_ends_when_the_desk_shifts_on_the_glass_alone(chromium):
    """Neither of these changes the page's layout, or how far it's scrolled."""
    for upset, moves in [(zoom_in, 0), (turn_upside_down, 0), (leave_alone, 1)]:
        with chromium.phone(15, "localStorage.muted = true") as phone:
            start, end = phone.middle_of(4, 3), phone.middle_of(4, 4)
            phone.touch("touchStart", start)
            upset(phone)
            phone.settle()
            phone.touch("touchMove", end)
            phone.touch("touchEnd")
            phone.settle()
            assert phone.value(MOVES) == moves, (upset.__name__, phone.value(MOVES))


with browser() as chromium:
    a_drag_ends_when_the_desk_shifts_on_the_glass_alone(chromium)
