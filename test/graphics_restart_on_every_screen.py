#!/usr/bin/env python3
"""A restart of the graphics changes no canvas on any screen, whatever is done while they're away.

A file that the page says it has downloaded has the picture that Save opened with.
"""
import sys

sys.dont_write_bytecode = True
from chromium import Browser, Tab, showers, wait_until

# This has something on each of the table's canvases.
CARD = showers(1) + [
    {"lay": {"cut": "shield", "shape": {"strokes": [[[{"x": 500, "y": 375}]], 120]}}},
    *showers(2)[2:],
]

# The buttons that are pressed before the restart, and those that are pressed during it.
VISITS = [
    ([], []),
    (["Save"], []),
    (["New card"], []),
    ([], ["Coat"]),
    ([], ["Save"]),
    ([], ["New card"]),
    (["New card"], ["Hearts", "New card"]),
]


def open_table(browser):
    tab = Tab(browser)
    tab.store_moves(showers(1))
    tab.new_card("Blank")
    tab.store_moves(CARD)
    assert tab.text(".down") == "1 of 12"
    return tab


def go_through(tab, buttons):
    for button in buttons:
        tab.click(button)
        if button == "Hearts":
            tab.wait_for_the_table()


for before, during in VISITS:
    with Browser() as browser:
        tab = open_table(browser)
        go_through(tab, before + during)
        wait_until(lambda: not tab.count(".earlier canvas:not([width])"), "the pictures are shown")
        tab.wait_until_still()
        wanted = tab.canvases()

        tab.store_moves(CARD)
        go_through(tab, before)
        with tab.graphics_away():
            go_through(tab, during)
        wait_until(lambda: tab.canvases() == wanted, f"all is as it was, after {before}, {during}")

with Browser() as browser:
    tab = open_table(browser)
    tab.click("Save")
    picture = tab.download()
    other = Tab(browser)
    other.click("Midnight card")
    other.new_card("Hearts")
    other.close()
    wait_until(lambda: tab.text(".counts") == "0 stuck · 0 loose", "the card has been replaced")

    with tab.graphics_away():
        assert tab.download() in [picture, None], "a file was made of a lost canvas"
    assert tab.download() == picture, "the picture isn't the one that Save opened with"

    # A canvas is wiped a moment before the page is told so.
    tab.evaluate("keepsake.width = keepsake.width")
    assert tab.download() in [picture, None], "a file was made of a wiped canvas"
