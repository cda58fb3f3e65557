#!/usr/bin/env python3
"""Plays the built page in Chromium while its storage fails, in ways that a page test's can't."""
import functools, sys

sys.dont_write_bytecode = True
from support.chromium import run
from support.player import Player

MONDAY = "1 day, at least 2 flights, 4 of 4"
TUESDAY = "2 days, at least 3 flights, 9 of 9"
WEDNESDAY = "3 days, at least 4 flights, 15 of 15"


def refused_deletion(row, tab, address):
    first = Player(tab.browser, address)
    first.start_week("Brisk")
    first.play_day()
    first.end_week()
    first.click("Play another week")
    first.refuse("write", "delete")
    first.start_week("Sprint")
    first.play_day()
    first.end_week()
    first.click("Logbook")
    first.delete(row)
    first.wait_until("document.activeElement.textContent.includes(`wasn't deleted`)")
    first.expect_rows(f"Sprint, {MONDAY}", f"Brisk, {MONDAY}")

    first.refuse()
    second = Player(tab.browser, address)
    second.click("Logbook")
    second.carry_on(1)
    second.play_day()
    second.play_day()
    first.carry_on(1)
    first.play_day()
    for player in [first, second]:
        player.end_week()
        for _ in range(2):
            player.click("Logbook")
            player.expect_rows(f"Sprint, {TUESDAY}", f"Brisk, {WEDNESDAY}")
            assert player.texts(".logbook dd") == ["2", "24 of 24"]
            player.load()


if __name__ == "__main__":
    run(*[functools.partial(refused_deletion, row) for row in [2, None]])
