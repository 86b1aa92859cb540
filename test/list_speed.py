#!/usr/bin/env python3
"""Times the list of desks in the built page, with all 500 finished. A page test's clock can't."""
import json
import sys

sys.dont_write_bytecode = True
from chromium import browser

SCORES = json.dumps({"best": [[desk, 3] for desk in range(1, 501)]})

# The milliseconds from a click on Desks until the list has been painted.
OPEN_THE_LIST = """new Promise(done => {
  const start = performance.now()
  document.querySelector("header button").click()
  const look = () => requestAnimationFrame(() => {
    if (!document.querySelector("dialog[open]")) return look()
    setTimeout(() => done(performance.now() - start))
  })
  look()
})"""

times = []
with browser() as chromium:
    for _ in range(3):
        with chromium.phone(500, f"localStorage['best-scores'] = '{SCORES}'") as phone:
            times.append(round(phone.value(OPEN_THE_LIST)))
            totals = phone.value("[...document.querySelectorAll('.total')].map(it => it.innerText)")
            assert totals == ["45 of 45 stars", "1455 of 1455 stars"], totals

# Each is a fresh page's first try. The quickest is the one that other programs disturbed least.
print(f"The list opened in {times} ms.")
assert min(times) < 500
