#!/usr/bin/env python3
"""Measures each scene of the play screen in Chromium, with larger text than a page test can set."""
import pathlib, sys

sys.dont_write_bytecode = True
from support.chromium import run
from support.player import Player


def windows():
    """Each text size in phones and larger windows, and on both sides of each change of layout."""
    for text in [16, 20, 24]:
        changes = [36 * text - 1, 36 * text, 40 * text, 40 * text + 1, 48 * text, 48 * text + 1]
        for width in sorted({320, 360, 414, 575, 576, *changes, 1920}):
            for height in [280, 34 * text, 34 * text + 1, 700]:
                yield text, width, height


def collect_scenes(player):
    player.read((pathlib.Path(__file__).parent / "support/misfits.js").read_text())
    player.read("collectScenes()")

    # Monday's cities are the shortest, so these have every size of group on a later day too.
    for size, slips in [(8, [3, 0, 1, 3, 3]), (2, [2, 0, 1, 0, 0])]:
        player.start_week("Sprint", size)
        for wrong in slips:
            player.play_day(wrong)
        player.click("See your report")
        player.click("Play another week")


def check(tab, address):
    player = Player(tab.browser, address)
    collect_scenes(player)
    seen = player.read("[...scenes.values()].map(scene => scene.textContent).join()")
    for words in ["New gate", "Swap", "Takeover", "Same one again", "Someone else's gate", "is over"]:
        assert words in seen, words

    player.call("Emulation.setEmulatedMedia", features=[{"name": "prefers-reduced-motion", "value": "reduce"}])
    misfits = []
    for text, width, height in windows():
        player.call("Page.setFontSizes", fontSizes={"standard": text})
        player.call("Emulation.setDeviceMetricsOverride", width=width, height=height,
                    deviceScaleFactor=1, mobile=False)
        player.wait_until(f"matchMedia('({(width - 1) / text}rem < width < {(width + 1) / text}rem)').matches")
        for fault, scene in player.read("misfits()").items():
            misfits.append(f"{width} by {height}, with text of {text}: {fault}, at {scene}")
    assert not misfits, "\n".join([f"{len(misfits)} misfits", *misfits])


if __name__ == "__main__":
    run(check)
