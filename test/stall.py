#!/usr/bin/env python3
"""Stops all of Chromium for a while in the middle of a day, as a busy device might.

A page test's timers are never late.
"""
import os, signal, sys, time
from functools import partial

sys.dont_write_bytecode = True
from support.chromium import HEADING, run

IS_PAUSED = "document.querySelector('dialog h2')?.textContent == 'Paused'"


def stall(tab, seconds):
    os.killpg(tab.browser.process.pid, signal.SIGSTOP)
    time.sleep(seconds)
    os.killpg(tab.browser.process.pid, signal.SIGCONT)
    time.sleep(0.2)


def open_departures(tab, address, pace, size=2):
    tab.call("Page.navigate", url=address)
    for label in [size, pace, "Start the week"]:
        tab.click(label)


def long_stall(pace, pace_seconds, seconds, tab, address):
    open_departures(tab, address, pace)
    tab.click("Got them")
    time.sleep(0.2)
    heading = tab.read(HEADING)
    assert heading.startswith("Change 1 ")
    stall(tab, seconds)
    assert tab.read(IS_PAUSED), tab.read(HEADING)
    resumed_at = time.monotonic()
    tab.click("Resume")
    tab.wait_until(f"({HEADING}) == '{heading} Same one again'")
    tab.wait_until(f"({HEADING}).startsWith('Change 2 ')")
    assert time.monotonic() - resumed_at >= pace_seconds


def harmless_stalls(tab, address):
    open_departures(tab, address, "Sprint")
    stall(tab, 10)
    assert not tab.read(IS_PAUSED)
    tab.click("Got them")
    time.sleep(0.2)
    stall(tab, 1 / 3)
    tab.wait_until(f"({HEADING}).startsWith('Question 1 ')")
    stall(tab, 10)
    assert not tab.read(IS_PAUSED) and tab.read(HEADING).startswith("Question 1 ")


if __name__ == "__main__":
    run(partial(long_stall, "Sprint", 2, 10), partial(long_stall, "Stroll", 5, 3), harmless_stalls)
