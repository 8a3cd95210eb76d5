#!/usr/bin/env python3
"""Whatever keeps one tab busy, a line that another tab saves meanwhile ends up on some card."""
import sys

sys.dont_write_bytecode = True
from chromium import PATIENCE, Browser, Tab, showers, wait_until

# After each move on this card, it takes a while to find that the slow glue is sealed.
SEALED = [{"coat": "slow"}] + [{"coat": "quick"}] * 40

# The card that's on the table, and the buttons to press. The last of them is the slow step.
STEPS = [
    ([], ["New card", "Earlier card 1"]),
    ([], ["New card", "Hearts", "New card", "Earlier card 2"]),
    (showers(1), ["New card", "Earlier card 3"]),
    (showers(6), ["New card", "Blank"]),
    (SEALED, ["Undo"]),
    (SEALED, ["Undo", "Redo"]),
    (SEALED, ["Quick glue", "Coat"]),
]


def fine_lines(tab):
    """The lines that the other tab has drawn, on the present card or an earlier one."""
    return {str(move) for moves in [tab.saved_moves(), *tab.listed_moves()] for move in moves
            if move.get("glue", {}).get("nozzle") == "fine"}


lost = []
with Browser() as browser:
    busy = Tab(browser)
    for count in [14, 13, 12]:
        busy.store_moves(showers(count))
        busy.new_card("Blank")

    other = Tab(browser)
    other.click("Fine")
    for number, (present, buttons) in enumerate(STEPS):
        busy.store_moves(present)
        busy.click(*buttons[:-1])
        other.settle()
        place, lines = busy.middle_of(buttons[-1]), fine_lines(busy)

        busy.call("Emulation.setCPUThrottlingRate", rate=10)
        pressed = busy.press(place)
        busy.wait_until_busy(0.4)
        other.draw_line(down=20 * number)
        busy.call("Emulation.setCPUThrottlingRate", rate=1)
        pressed.result(PATIENCE)
        busy.wait_for_the_table()

        other.settle()
        wait_until(lambda: busy.saved_moves() == other.saved_moves(), "the tabs have one card")
        if not fine_lines(busy) - lines:
            lost.append(buttons)

assert not lost, f"the other tab's line was lost after {lost}"
