#!/usr/bin/env python3
"""Holds a sheet in the built page, with the zoom, scroll bars and fonts that a page test lacks."""
import itertools
import json
import sys

sys.dont_write_bytecode = True
from chromium import MOVES, browser


def zoom_in(phone):
    phone.call("Emulation.setPageScaleFactor", pageScaleFactor=1.5)


def turn_upside_down(phone):
    phone.resize(390, 844, screenOrientation={"type": "portraitSecondary", "angle": 180})


def leave_alone(phone):
    pass


def a_drag_ends_when_the_desk_shifts_on_the_glass_alone(chromium):
    """Neither of these changes the page's layout, or how far it's scrolled."""
    for upset, moves in [(zoom_in, 0), (turn_upside_down, 0), (leave_alone, 1)]:
        with chromium.phone(15, "localStorage.muted = true") as phone:
            start, end = phone.middle_of(4, 3), phone.middle_of(4, 4)
            phone.touch("touchStart", start)
            upset(phone)
            phone.settle()
            phone.touch("touchMove", end)
            phone.touch("touchEnd")
            phone.settle()
            assert phone.value(MOVES) == moves, (upset.__name__, phone.value(MOVES))


DESK = "document.querySelector('.board').getBoundingClientRect().toJSON()"

# Some point of the window that has paper showing, if there's one.
PAPER = """(() => {
  for (let y = innerHeight - 4; y > 0; y -= 8) for (let x = 4; x < innerWidth; x += 8) {
    if ([-3, 3].every(by => document.elementFromPoint(x + by, y + by)?.closest(".sheet"))) return [x, y]
  }
})()"""

# One of these games ends spoiled, and the other filed.
GAMES = {
    12: "Budget 1 down, Budget 1 up, Lunch menu left",
    10: "Minutes 2 left, Pitch 1 down, Budget 2 down, Minutes 1 left, Minutes 1 up, Minutes 2 left, "
    "Minutes 2 left, Budget 2 right, Budget 2 down, Minutes 1 right, Minutes 1 left, Minutes 1 left, "
    "Pitch 1 up, Pitch 2 left, Minutes 2 right",
}

# Each is a width, a height and the browser's size of font. A height of None is the page's own, so
# that one more row would bring a scroll bar.
PHONES = [(360, 640, 16), (412, 700, 16), (667, 375, 16), (320, 568, 16), (320, 568, 24)]
WINDOWS = [(815, 631, 16), (1025, 600, 16), (1366, 450, 16), (780, None, 16), (420, 700, 24)]


def play(page, moves):
    for move in moves.split(", "):
        name, direction = move.rsplit(" ", 1)
        page.value(f"[...document.querySelectorAll('.name')].find(it => it.textContent == {json.dumps(name)}).click()")
        page.press_all(direction)
    page.wait_for("!!document.querySelector('.stamp')")


def shifts_while_held(page, is_touch, keys):
    """Returns the first of the keys that shifts the desk, with a sheet held through them all."""
    before, point = page.value(DESK), page.value(PAPER)
    if is_touch:
        page.touch("touchStart", point)
    else:
        page.mouse("mousePressed", point, button="left")
    shifts = []
    for key in keys.split():
        page.press_all(key)
        page.settle()
        if any(abs(value - before[side]) > 0.1 for side, value in page.value(DESK).items()):
            shifts.append(key)
    if is_touch:
        page.touch("touchCancel")
    else:
        page.mouse("mouseReleased", point, button="left")
    return shifts[:1]


def the_game_never_shifts_a_desk_that_is_held(chromium, desk, is_touch):
    script = "localStorage.muted = localStorage['warn-me'] = true"
    failures = []
    with chromium.phone(desk, script) if is_touch else chromium.laptop(desk, script, 800, 600) as page:
        play(page, GAMES[desk])
        for (width, height, font), scroll in itertools.product(PHONES if is_touch else WINDOWS, [40, 2000]):
            page.call("Page.setFontSizes", fontSizes={"standard": font})

            # The first begins with the game over, and the second just before that. The B leaves
            # Hush switched, so each is tried both ways.
            for keys in ["q z h b q", "y q z y"]:
                page.await_reply()  # Or the last reply could scroll the page before the press.
                page.resize(width, height or 2000, mobile=is_touch)
                if not height:
                    page.resize(width, page.value("Math.ceil(document.body.getBoundingClientRect().height)"), mobile=is_touch)
                page.value(f"scrollTo(0, {scroll})")
                while not page.value(PAPER):
                    assert page.value("scrollY") > 0, "no paper shows"
                    page.value("scrollBy(0, -40)")
                page.settle()
                for key in shifts_while_held(page, is_touch, keys):
                    failures.append(f"desk {desk}, {width} by {height}, font {font}, scrolled {scroll}: {key} of {keys!r}")
    return failures


with browser() as chromium:
    a_drag_ends_when_the_desk_shifts_on_the_glass_alone(chromium)
    failures = [
        failure
        for desk, is_touch in itertools.product(GAMES, [True, False])
        for failure in the_game_never_shifts_a_desk_that_is_held(chromium, desk, is_touch)
    ]
    assert not failures, "\n".join(["The desk shifted.", *dict.fromkeys(failures)])
