#!/usr/bin/env python3
"""Listens to the built page. Only a real browser holds sound back until the page has been touched."""
import sys
import time

sys.dont_write_bytecode = True
from chromium import browser

# Notes each tone as the audio clock reaches it, which is when it's heard, by its first pitch.
EARS = """
const heard = [], waiting = new Set()
const { start } = OscillatorNode.prototype, { setValueAtTime } = AudioParam.prototype
AudioParam.prototype.setValueAtTime = function (value, when) {
  this.first ??= value
  return setValueAtTime.call(this, value, when)
}
OscillatorNode.prototype.start = function (when) {
  waiting.add({ clock: this.context, when, pitch: this.frequency.first })
  start.call(this, when)
}
function listen() {
  for (const tone of waiting) {
    if (tone.clock.currentTime > tone.when) { heard.push(tone.pitch); waiting.delete(tone) }
  }
  return ![...waiting].some(tone => tone.clock.state == "running")
}
"""

SWISH, BUMP, CHOMP, GROAN, BELL = [330], [110], [2600, 190, 1900], [233, 196], [784, 1175]


def expect_heard(phone, tones, story):
    """Checks all that has played since the last check, once the page has gone quiet."""
    time.sleep(0.6)
    phone.wait_for("listen()")
    heard = phone.value("heard.splice(0)")
    assert sorted(heard) == sorted(tones), f"{story}: heard {heard}, and not {tones}"


def a_first_drag_that_files_the_desk_is_never_heard(chromium):
    with chromium.phone(1, EARS) as phone:
        phone.drag((0, 0), (1, 0), (2, 0), (2, 1))
        time.sleep(4)
        phone.tap(".finished button")
        phone.wait_for("document.title.startsWith('Out to lunch')")
        phone.tap(".arrows .left")
        expect_heard(phone, SWISH, "the first move on desk 2")


with browser() as chromium:
    a_first_drag_that_files_the_desk_is_never_heard(chromium)
