#!/usr/bin/env python3
"""Plays the built page in real time: the longest trail, a long search and the stamp's retreat."""
import json
import sys
import time

sys.dont_write_bytecode = True
from chromium import MOVES, browser

PRESS = "document.querySelector('.office').dispatchEvent(new KeyboardEvent('keydown', { key: %s, bubbles: true }))"
RIGHT_AND_LEFT = "i % 2 ? 'ArrowLeft' : 'ArrowRight'"

STUMPS_ON_DESK_349 = "s s up s left s s right w w right"
LOSES_DESK_5 = "w up left w w left w w left s up s up"
FILES_DESK_1_OVER_PAR = "right left down right s up w right"


def a_game_longer_than_undo_reaches_blames_no_move(chromium):
    with chromium.phone(1, "localStorage.muted = true") as phone:
        phone.value(f"for (let i = 0; i < 1010; i++) {PRESS % RIGHT_AND_LEFT}")
        assert phone.value(MOVES) == 1010
        entries = phone.value("[...document.querySelectorAll('.move')].map(it => it.textContent)")
        assert entries == [f"{n}. Budget 1 {'right' if n % 2 else 'left'}" for n in range(10, 1011)]
        answer = phone.reply_to("q")
        assert answer == "I can't tell which move lost par. The desk isn't lost.", answer
        assert phone.value("document.querySelectorAll('.blame').length") == 0
        phone.tap(".speech button")
        phone.wait_for(f"{MOVES} == 10")
        assert "There's a finish in" in phone.reply_to("h")


# The milliseconds from a key until the frame that shows it has been painted.
TIME_A_KEY = """new Promise(done => {
  const start = performance.now()
  %s
  requestAnimationFrame(() => setTimeout(() => done(performance.now() - start)))
})"""


def a_check_that_takes_seconds_delays_no_move(chromium):
    """The search gives up on each of the last four positions, so it's running all the while."""
    with chromium.phone(349, "localStorage.muted = localStorage['warn-me'] = true") as phone:
        phone.press_all(STUMPS_ON_DESK_349)
        times = []
        for key in ["ArrowLeft", "z"] * 5:
            time.sleep(0.2)
            times.append(round(phone.value(TIME_A_KEY % (PRESS % json.dumps(key)))))
            assert phone.value(MOVES) == (4 if key == "z" else 5)
        print(f"With a check running, keys were drawn in {times} ms.")
        assert sorted(times)[len(times) // 2] < 100


# Slides the picked sheet up and down 1,010 times, and counts the moves that leave a warning out.
COUNT_WARNINGS = """(async () => {
  let count = 0
  for (let i = 0; i < 1010; i++) {
    %s
    await scheduler.yield()
    count += !!document.querySelector('.warned')
  }
  return count
})()""" % (PRESS % "i % 2 ? 'ArrowDown' : 'ArrowUp'")


def a_warning_outlasts_the_trail_and_delays_no_move(chromium):
    with chromium.phone(5, "localStorage.muted = localStorage['warn-me'] = true") as phone:
        phone.press_all(LOSES_DESK_5)
        phone.wait_for("!!document.querySelector('.warned')")
        assert phone.value(COUNT_WARNINGS) == 1010 and phone.value(MOVES) == 1016

        # Each move now has a whole trail to compare with the positions that were lost.
        phone.press_all("r left")
        assert phone.value(COUNT_WARNINGS) == 0 and phone.value(MOVES) == 1011
        times = [round(phone.value(TIME_A_KEY % (PRESS % json.dumps(key)))) for key in "zy" * 5]
        print(f"With 1,000 moves in the trail and as many lost, keys were drawn in {times} ms.")
        assert sorted(times)[len(times) // 2] < 100


def the_stamp_leaves_the_paper_within_two_seconds(chromium):
    with chromium.phone(1, "localStorage.muted = true") as phone:
        phone.press_all(FILES_DESK_1_OVER_PAR)
        stamp = "document.querySelector('.stamp')"
        ends = phone.value(f"{stamp}.getAnimations().map(it => it.effect.getComputedTiming().endTime)")
        assert all(end < 2000 for end in ends), ends
        phone.wait_for(f"{stamp}.getAnimations().length == 0")
        assert phone.box(".stamp")["bottom"] <= phone.box(".leather")["top"]


with browser() as chromium:
    a_game_longer_than_undo_reaches_blames_no_move(chromium)
    a_check_that_takes_seconds_delays_no_move(chromium)
    a_warning_outlasts_the_trail_and_delays_no_move(chromium)
    the_stamp_leaves_the_paper_within_two_seconds(chromium)
