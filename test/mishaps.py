#!/usr/bin/env python3
"""Has two tabs play, delete and reload at random, while their storage fails now and then.

After each step it compares what's really on disk with what was there before.
"""
import functools, random, sys
from datetime import datetime

sys.dont_write_bytecode = True
from support.chromium import run
from support.player import Player

STEPS = 60
FAULTS = [[], [], [], ["read"], ["read"], ["write"], ["delete"], ["read", "write", "delete"]]
STOPPED = "texts('dialog h2').includes('Carried on elsewhere')"


# No two weeks begin on the same date, so that's what they're known by.
def on_disk(player):
    return {week["began"][:10]: week["days"] for week in player.read("weeksOnDisk()")}


def listed(player, selector=".open"):
    dates = [datetime.strptime(text.rsplit(",", 1)[0], "%b %d, %Y") for text in player.texts(selector)]
    return [date.strftime("%Y-%m-%d") for date in dates]


def is_at(player, selector):
    return player.read(f"document.querySelector('{selector}') != null")


def open_logbook(player):
    if is_at(player, ".play") and not player.read(STOPPED):
        player.end_week()
    if not is_at(player, ".logbook"):
        player.click("Logbook")
    player.wait_until("!document.body.innerText.includes('Opening your logbook')")


def start_week(player, step):
    open_logbook(player)
    player.click("Play a week")
    player.read(f"days = {step}")
    player.start_week(random.choice(["Stroll", "Brisk", "Sprint"]))


def carry_on(player):
    open_logbook(player)
    if unfinished := listed(player, "tr:has(.carry-on) .open"):
        player.carry_on(listed(player).index(random.choice(unfinished)) + 1)


def play_day(player):
    if is_at(player, ".play") and not player.read(STOPPED):
        if player.texts(".sign button") != ["See your report"]:
            player.play_day(wrong=random.choice([0, 0, 1, 2]))


def delete(player):
    """Returns the weeks that are gone from the list. Any others that were chosen say why not."""
    open_logbook(player)
    if not (weeks := listed(player)):
        return []
    row = random.choice([None, *range(1, len(weeks) + 1)])
    player.delete(row)
    left = len(weeks) - 1 if row else 0
    player.wait_until(f"texts('.open').length <= {left} || /n't deleted/.test(document.body.innerText)")
    return [week for week in (weeks[row - 1:row] if row else weeks) if week not in listed(player)]


def check(seed, tab, address):
    random.seed(seed)
    players = [Player(tab.browser, address) for _ in range(2)]
    before, story = {}, []
    for step in range(STEPS):
        who = random.randrange(2)
        player, faults, deleted = players[who], random.choice(FAULTS), []
        move = random.choice(["start", "carry on", "carry on", "play", "play", "delete", "reload"])
        story.append(f"tab {who}: {move}, refusing {faults}")
        player.refuse(*faults)
        players[1 - who].refuse(*random.choice([[], ["read"]]))
        if move == "start":
            start_week(player, step)
        elif move == "carry on":
            carry_on(player)
        elif move == "delete":
            deleted = delete(player)
        elif move == "reload":
            player.load()
        if move == "start" or move == "play" or (move == "carry on" and random.random() < 0.5):
            play_day(player)

        player.settle()
        after, why = on_disk(player), "\n".join([f"with seed {seed}, after", *story])
        for week in deleted:
            assert week not in after, f"{week} left the list but not the disk, {why}"
        for week, days in before.items():
            is_whole = after.get(week, [])[:len(days)] == days
            assert is_whole or week in deleted, f"{week} lost a saved day, {why}"
        before = after
        for each in players:
            each.settle()


if __name__ == "__main__":
    run(*[functools.partial(check, int(seed)) for seed in sys.argv[1:] or [1, 2, 3]])
