#!/usr/bin/env python3
"""Keeps the built page busy in Chromium, at the start, the middle and the end of an announcement."""
import sys, time

sys.dont_write_bytecode = True
from stall import IS_PAUSED, open_departures
from support.chromium import HEADING, run

# Keeps the page busy for `length` ms, beginning `delay` ms into this announcement. With no delay,
# that's before its first frame.
BUSY = """(number, delay, length) => new Promise(done => {
  const spin = () => { for (const end = performance.now() + length; performance.now() < end;); done() }
  const watcher = new MutationObserver(() => {
    if (!document.querySelector('.sign h2').textContent.startsWith(`Change ${number} `)) return
    watcher.disconnect()
    delay ? setTimeout(spin, delay) : spin()
  })
  watcher.observe(document.body, {subtree: true, childList: true, characterData: true})
})"""


def stalls_at_any_moment(tab, address):
    """One of over a second pauses at the same announcement, and a shorter one doesn't pause."""
    open_departures(tab, address, "Sprint", size=8)
    tab.click("Got them")

    # A day of 8 begins with at least eight announcements.
    stalls = [(delay, length) for delay in [0, 900, 1900] for length in [1050, 750]]
    for number, (delay, length) in enumerate(stalls, start=2):
        tab.read(f"({BUSY})({number}, {delay}, {length})")
        time.sleep(0.2)
        assert tab.read(IS_PAUSED) == (length > 1000), f"{length} ms, from {delay} ms"
        if length > 1000:
            tab.click("Resume")
            tab.wait_until(f"/^Change {number} .* Same one again$/.test({HEADING})")


if __name__ == "__main__":
    run(stalls_at_any_moment, alone=True)
