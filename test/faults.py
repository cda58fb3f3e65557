#!/usr/bin/env python3
"""Plays the built page in Chromium while it fails in ways that a page test's browser can't."""
import json, sys
from functools import partial

sys.dont_write_bytecode = True
from logbook import STORE, week
from support.chromium import run
from support.player import Player

MONDAY = "1 day, at least 2 flights, 4 of 4"
TUESDAY = "2 days, at least 3 flights, 9 of 9"
WEDNESDAY = "3 days, at least 4 flights, 15 of 15"


def refused_deletion(row, tab, address):
    first = Player(tab.browser, address)
    first.start_week("Brisk")
    first.play_day()
    first.end_week()
    first.click("Play another week")
    first.settle()
    first.refuse("write", "delete")
    first.start_week("Sprint")
    first.play_day()
    first.end_week()
    first.click("Logbook")
    first.delete(row)
    first.wait_until("document.activeElement.textContent.includes(`wasn't deleted`)")
    first.expect_rows(f"Sprint, {MONDAY}", f"Brisk, {MONDAY}")

    first.refuse()
    second = Player(tab.browser, address)
    second.click("Logbook")
    second.carry_on(1)
    second.play_day()
    second.play_day()
    first.carry_on(1)
    first.play_day()
    for player in [first, second]:
        player.end_week()
        for _ in range(2):
            player.click("Logbook")
            player.expect_rows(f"Sprint, {TUESDAY}", f"Brisk, {WEDNESDAY}")
            assert player.texts(".logbook dd") == ["2", "24 of 24"]
            player.load()


def slow_deletion(tab, address):
    """The second tab saves a day while the first is only part of the way through deleting all."""
    first = Player(tab.browser, address)
    first.settle()

    # They're deleted in the order of their keys, and the newest comes last.
    newest = {**json.loads(week([2], 0)), "began": "2027-01-01T12:00:00Z", "pace": "sprint"}
    weeks = [week([8] * 5, 0)] * 99 + [json.dumps(newest)]
    first.read(f"({STORE})({json.dumps(weeks)})")
    first.load()
    first.click("Logbook")
    second = Player(tab.browser, address)
    second.click("Logbook")
    second.carry_on(1)
    first.settle()
    first.read("heldBack = []")
    first.delete(None)
    first.wait_until("heldBack.length > 0")
    second.play_day()
    second.settle()
    first.read("heldBack.forEach(finish => setTimeout(finish)); heldBack = null")
    first.expect_words("wasn't deleted")
    expect_saved(tab, address, f"Sprint, {TUESDAY}")


def expect_saved(tab, address, row):
    player = Player(tab.browser, address)
    player.click("Logbook")
    player.expect_rows(row)


def unheard_days(days, do_reads_recover, tab, address):
    """The first tab's reads fail while the second carries its week on for so many days."""
    first = Player(tab.browser, address)
    first.start_week("Sprint")
    first.play_day()
    first.click("On to Tuesday")
    first.settle()
    first.refuse("read")
    second = Player(tab.browser, address)
    second.click("Logbook")
    second.carry_on(1)
    for _ in range(days):
        second.play_day()
    second.settle()
    first.settle()
    row = f"Sprint, {[TUESDAY, WEDNESDAY][days - 1]}"

    if do_reads_recover:
        first.refuse()
    first.play_day(wrong=2)
    first.settle()
    expect_saved(tab, address, row)
    if do_reads_recover:
        first.expect_words("Carried on elsewhere")
        first.click("Logbook")
        first.expect_rows(row)
    else:
        first.expect_words("Your week wasn't saved")

        # Nor is it saved once the reads work.
        first.load()
        first.click("Logbook")
        first.expect_rows(row)
        first.settle()
        expect_saved(tab, address, row)


def failed_reads_in_one_tab(tab, address):
    player = Player(tab.browser, address)
    player.start_week("Sprint")
    player.play_day()
    player.settle()
    player.refuse("read")
    assert player.play_day()
    player.expect_words("Your week wasn't saved")
    player.refuse()
    assert player.play_day()
    player.wait_until("!document.body.innerText.includes(`wasn't saved`)")
    player.load()
    player.click("Logbook")
    player.expect_rows(f"Sprint, {WEDNESDAY}")


def crash(is_deleted, tab, address):
    """Chromium puts off writing a slot to disk for some seconds, so a prompt kill loses them all."""
    player = Player(tab.browser, address)
    player.start_week("Sprint")
    player.play_day()
    player.play_day()
    if is_deleted:
        player.end_week()
        player.click("Logbook")
        player.delete(1)
        player.expect_words("There are no weeks yet")
    player.settle()
    tab.browser.kill()
    tab.browser.start()
    player = Player(tab.browser, address)
    player.click("Sprint")
    player.expect_words("Your record at this pace: 3 flights")


def slow_logbook(tab, address):
    """A week is started while another tab holds up the reading of a lost record."""
    first = Player(tab.browser, address)
    first.start_week("Sprint")
    first.play_day()
    first.settle()
    first.read("localStorage.clear(); holdDisk()")
    second = Player(tab.browser, address)
    second.start_week("Sprint")
    first.read("isHolding = false")
    second.settle()
    second.play_day()
    second.end_week()
    second.wait_until("texts('.stamp') == 'Your record is 2'")


if __name__ == "__main__":
    run(*[partial(refused_deletion, row) for row in [2, None]],
        slow_deletion,
        *[partial(unheard_days, days, recover) for days in [1, 2] for recover in [True, False]],
        failed_reads_in_one_tab,
        *[partial(crash, is_deleted) for is_deleted in [False, True]],
        slow_logbook)
