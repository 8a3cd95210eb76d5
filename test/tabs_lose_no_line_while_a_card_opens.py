#!/usr/bin/env python3
"""A line that's drawn in a second tab, while the first opens a card of 100 showers, is kept."""
import sys

sys.dont_write_bytecode = True
from chromium import Browser, Tab, showers, wait_until

with Browser() as browser:
    first = Tab(browser)
    first.store_moves(showers(100))
    first.new_card("Blank")
    second = Tab(browser)
    second.click("Slow glue")

    first.click("New card")
    first.press(first.middle_of("Earlier card 1"))
    first.wait_until_busy(0.4)
    second.draw_line()
    line = second.saved_moves()
    assert len(line) == 1, "the earlier card opened before the line could be drawn"

    first.wait_for_the_table()
    wait_until(lambda: first.text(".counts") == second.text(".counts"), "the tabs show one card")
    second.close()
    first.load()
    assert line in [first.saved_moves(), *first.listed_moves()], "the line was lost"
    assert showers(100) in first.listed_moves()
    first.click("New card")
    assert first.count(".earlier li") == len(first.listed_moves())
