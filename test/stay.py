#!/usr/bin/env python3
"""Reloads, goes Back from and closes the built page in Chromium, and each time chooses to stay.

A page test's tab always agrees to leave. And only a real prompt freezes the page, so that an
announcement's timer is overdue by the time that the player is back.
"""
import sys, time

sys.dont_write_bytecode = True
from support.chromium import HEADING, run

SENTENCE = "document.querySelector('.sign .sentence')?.textContent ?? ''"
SPRINT_SECONDS = 2


def play(tab, address):
    tab.call("Page.navigate", url=address)
    for label in ["Sprint", "Start the week", "Got them"]:
        tab.click(label)

    # A day of 3 begins with at least three announcements.
    for number, how in enumerate(["reload", "Back", "close"], start=1):
        tab.wait_until(f"({HEADING}).startsWith('Change {number} ')")
        heading, sentence = tab.read(HEADING), tab.read(SENTENCE)
        tab.leave(how)
        tab.stay_after(2 * SPRINT_SECONDS)
        resumed_at = time.monotonic()
        tab.click("Resume")
        tab.wait_until(f"({HEADING}) != 'Paused'")
        assert (tab.read(HEADING), tab.read(SENTENCE)) == (f"{heading} Same one again", sentence), how
        tab.wait_until(f"!({HEADING}).startsWith('Change {number} ')")
        assert time.monotonic() - resumed_at >= SPRINT_SECONDS, how


if __name__ == "__main__":
    run(play)
