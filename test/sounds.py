#!/usr/bin/env python3
"""Listens to the built page. Only a real browser holds sound back until the page has been touched."""
import sys
import time

sys.dont_write_bytecode = True
from chromium import browser

# Notes each tone as the audio clock reaches it, which is when it's heard, by its first pitch.
EARS = """
const heard = [], waiting = new Set(), clocks = new Set()
const { start } = OscillatorNode.prototype, { setValueAtTime } = AudioParam.prototype
AudioParam.prototype.setValueAtTime = function (value, when) {
  this.first ??= value
  return setValueAtTime.call(this, value, when)
}
OscillatorNode.prototype.start = function (when) {
  clocks.add(this.context)
  waiting.add({ clock: this.context, when, pitch: this.frequency.first })
  start.call(this, when)
}
// Whether all that can be heard has been.
function listen() {
  for (const tone of waiting) {
    if (tone.clock.currentTime > tone.when) { heard.push(tone.pitch); waiting.delete(tone) }
  }
  return ![...waiting].some(tone => tone.clock.state == "running")
}
"""

# As some browsers do, this takes a while to start the audio clock, even once that's allowed.
SLOW_START = """
AudioContext = class extends AudioContext {
  constructor() {
    super()
    this.suspend()
    this.addEventListener("statechange", event => this.has_started || event.stopImmediatePropagation())
  }
  get state() { return this.has_started ? super.state : "suspended" }
  async resume() {
    await new Promise(done => setTimeout(done, %d))
    await super.resume()
    this.has_started = true
  }
}
"""

HUSHED = "localStorage.hush = true"

SWISH, BUMP, CHOMP, GROAN, BELL = [330], [110], [2600, 190, 1900], [233, 196], [784, 1175]

# Drags on desk 1, which make each kind of sound between them.
DRAGS = {
    "slides": ([(1, 1), (2, 1)], SWISH),
    "is refused": ([(4, 4), (4, 5)], BUMP),
    "spoils": ([(1, 5), (1, 4), (3, 4)], 3 * SWISH + CHOMP + GROAN),
    "files": ([(1, 1), (3, 1), (3, 2)], 3 * SWISH + CHOMP + BELL),
}


def expect_heard(phone, tones, story):
    """Checks all that has played since the last check, once the page has gone quiet."""
    time.sleep(0.6)
    phone.wait_for("listen()")
    heard = phone.value("heard.splice(0)")
    assert sorted(heard) == sorted(tones), f"{story}: heard {heard}, and not {tones}"


def a_first_drag_that_files_the_desk_is_never_heard(chromium):
    with chromium.phone(1, EARS) as phone:
        phone.drag((1, 1), (2, 1), (3, 1), (3, 2))
        time.sleep(4)
        phone.tap(".finished button")
        phone.wait_for("document.title.startsWith('Out to lunch')")
        phone.tap(".arrows .left")
        expect_heard(phone, SWISH, "the first move on desk 2")


def start_again_and_slide(phone):
    phone.tap("[data-tip-keys=R]")
    phone.tap(".layers li:nth-child(2) button")
    phone.tap(".arrows .up")


def a_sound_that_is_not_allowed_is_dropped(chromium, name):
    with chromium.phone(1, EARS) as phone:
        phone.drag(*DRAGS[name][0])
        start_again_and_slide(phone)
        expect_heard(phone, SWISH, f"the move after a first drag that {name}")


def it_is_dropped_however_soon_the_next_move_comes(chromium):
    with chromium.phone(1, EARS) as phone:
        phone.drag((1, 1), (2, 1))
        phone.press("ArrowDown")
        expect_heard(phone, SWISH, "a key straight after a first drag")


def a_sound_that_is_allowed_is_heard(chromium, name, is_touched, script=""):
    squares, tones = DRAGS[name]
    with chromium.phone(1, EARS + script) as phone:
        if is_touched:
            phone.tap("h1")
        phone.drag(*squares)
        expect_heard(phone, tones, f"an allowed drag that {name}")


def a_sound_that_would_start_late_is_dropped(chromium):
    with chromium.phone(1, EARS + SLOW_START % 1500) as phone:
        phone.tap(".arrows .right")
        time.sleep(2)
        expect_heard(phone, [], "a move that the audio was too slow for")
        phone.tap(".arrows .right")
        expect_heard(phone, SWISH, "the move after that")


def a_sound_that_is_cut_off_stays_cut_off(chromium):
    """A phone call stops the audio clock, here between the last move and its bell."""
    with chromium.phone(1, EARS) as phone:
        phone.tap(".arrows .right")
        phone.tap(".arrows .right")
        expect_heard(phone, 2 * SWISH, "two moves")
        phone.value("addEventListener('click', () => clocks.forEach(it => it.suspend()), { once: true })")
        phone.tap(".arrows .down")
        time.sleep(0.5)
        phone.value("listen(); heard.length = 0")
        start_again_and_slide(phone)
        expect_heard(phone, SWISH, "the move after a phone call")


def the_trail_is_silent(chromium):
    with chromium.phone(1, EARS) as phone:
        for direction in ["right", "right", "down"]:
            phone.tap(f".arrows .{direction}")
        expect_heard(phone, 3 * SWISH + CHOMP + BELL, "a finish")
        phone.tap("#open-trail")
        for move, count in [(1, 0), (3, 1)]:
            time.sleep(0.6)  # Or it may be taken for half of a double tap.
            phone.tap(f"#entry-{move}")
            phone.wait_for(f"document.querySelectorAll('.stamp').length == {count}")
        expect_heard(phone, [], "choosing entries of the trail")


with browser() as chromium:
    a_first_drag_that_files_the_desk_is_never_heard(chromium)
    it_is_dropped_however_soon_the_next_move_comes(chromium)
    for name in DRAGS:
        a_sound_that_is_not_allowed_is_dropped(chromium, name)
        a_sound_that_is_allowed_is_heard(chromium, name, is_touched=True)
        a_sound_that_is_allowed_is_heard(chromium, name, is_touched=True, script=HUSHED)
    a_sound_that_is_allowed_is_heard(chromium, "files", is_touched=True, script=SLOW_START % 30)
    a_sound_that_would_start_late_is_dropped(chromium)
    a_sound_that_is_cut_off_stays_cut_off(chromium)
    the_trail_is_silent(chromium)

with browser("--autoplay-policy=no-user-gesture-required") as chromium:
    a_sound_that_is_allowed_is_heard(chromium, "files", is_touched=False)
