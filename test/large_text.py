#!/usr/bin/env python3
"""Measures each scene of the play screen in Chromium, with larger text than a page test can set."""
import pathlib, sys

sys.dont_write_bytecode = True
from support.chromium import run
from support.player import Player

# Each is the text's size, and the window's width and height.
WINDOWS = [(text, width, 700) for text in [20, 24] for width in [320, 360]]


def collect_scenes(player):
    player.read((pathlib.Path(__file__).parent / "support/misfits.js").read_text())
    player.read("collectScenes()")
    player.start_week("Sprint", size=8)
    player.play_day(wrong=3)
    player.end_week()


def check(tab, address):
    player = Player(tab.browser, address)
    collect_scenes(player)
    seen = player.read("[...scenes.values()].map(scene => scene.textContent).join()")
    for words in ["New gate", "Swap", "Takeover", "Same one again", "Someone else's gate", "is over"]:
        assert words in seen, words

    misfits = []
    for text, width, height in WINDOWS:
        player.call("Page.setFontSizes", fontSizes={"standard": text})
        player.call("Emulation.setDeviceMetricsOverride", width=width, height=height,
                    deviceScaleFactor=1, mobile=False)
        player.wait_until(f"getComputedStyle(document.documentElement).fontSize == '{text}px'")
        for fault, scene in player.read("misfits()").items():
            misfits.append(f"{width} by {height}, with text of {text}: {fault}, at {scene}")
    assert not misfits, "\n".join([f"{len(misfits)} misfits", *misfits])


if __name__ == "__main__":
    run(check)
