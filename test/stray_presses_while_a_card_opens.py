#!/usr/bin/env python3
"""A click on the New card dialog, while an earlier card is opening, doesn't throw at that card."""
import sys

sys.dont_write_bytecode = True
from chromium import PATIENCE, Browser, Tab, showers, wait_until

with Browser() as browser:
    tab = Tab(browser)
    tab.store_moves(showers(30))
    counts = tab.text(".counts")

    # The card is saved before it's painted, and this can see that while the page is busy.
    onlooker = Tab(browser, path="icon.svg")

    def click_while_it_opens(label, is_saved_first):
        tab.new_card("Blank")
        tab.click("Cherry", "New card")
        place = tab.middle_of(label)
        tab.call("Emulation.setCPUThrottlingRate", rate=3)
        tab.press(tab.middle_of("Earlier card 1"))
        if is_saved_first:
            wait_until(onlooker.saved_moves, "the card has been saved")
        else:
            tab.wait_until_busy(0.5)
        tab.press(place).result(PATIENCE)
        tab.call("Emulation.setCPUThrottlingRate", rate=1)
        tab.wait_for_the_table()

    click_while_it_opens("Cancel", is_saved_first=False)
    assert tab.saved_moves() == [], "Cancel came in time, but the card was replaced"

    for label, is_saved_first in [("Earlier card 1", False), ("Earlier card 1", True),
                                  ("Cancel", True)]:
        click_while_it_opens(label, is_saved_first)
        assert tab.saved_moves() == showers(30), f"{label} left {len(tab.saved_moves())} moves"
        assert tab.text(".counts") == counts

    tab.click("The card")
    assert len(tab.saved_moves()) == 36, "a click on the card, once it's in view, didn't throw"
