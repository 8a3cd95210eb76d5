#!/usr/bin/env python3
"""A press that's made before the screen shows that a dialog has come or gone does nothing.

The page is held up, either before it hears the press that opens or closes the dialog, or before it
can draw the result. Meanwhile, the things that are about to be in front are pressed.
"""
import itertools
import sys

sys.dont_write_bytecode = True
from chromium import PATIENCE, Browser, Tab, showers

# When the page is to call `hold`.
MOMENTS = {
    "hearing": "setTimeout(hold)",
    "drawing": """
      const dialogs = document.querySelectorAll('dialog').length
      new MutationObserver((_, observer) => {
        if (document.querySelectorAll('dialog').length == dialogs) return
        observer.disconnect()
        requestAnimationFrame(hold)
      }).observe(document, { childList: true, subtree: true })""",
}

TABLE = ["The card", "Undo", "Coat", "Mint card"]

# The buttons that lead up to a change, the one that makes it, and what's in front afterward.
CHANGES = [
    (["Help"], "Got it", TABLE),
    (["Save"], "Back to the table", TABLE),
    (["New card"], "Cancel", TABLE),
    (["New card"], "Remove earlier card 1", ["Remove it"]),
    (["New card", "Remove earlier card 1"], "Keep it", ["Earlier card 1"]),
]


def state_of(tab):
    tab.settle()
    return tab.evaluate("localStorage.card"), tab.listed_moves(), tab.count("dialog")


def press_while_held(tab, moment, first, others):
    tab.arrange_to_hold(MOMENTS[moment])
    if moment == "drawing":
        first()
    with tab.browser.held():
        if moment == "hearing":
            first()
        replies = [press() for press in others]
    replies[-1].result(PATIENCE)


def go_through(tab, labels):
    while tab.count("dialog"):
        tab.press_key("Escape").result(PATIENCE)
    tab.settle()
    tab.click(*labels)


for has_touch in [False, True]:
    with Browser() as browser:
        tab = Tab(browser, has_touch=has_touch)
        tab.store_moves(showers(2))
        tab.new_card("Blank")
        tab.store_moves(showers(1))

        for lead_up, label, in_front in CHANGES:
            go_through(tab, lead_up)
            place = tab.middle_of(label)
            tab.click(label)
            presses = [lambda place=tab.middle_of(other): tab.press(place) for other in in_front]
            wanted = state_of(tab)
            for moment in MOMENTS:
                go_through(tab, lead_up)
                press_while_held(tab, moment, lambda: tab.press(place), presses)
                assert state_of(tab) == wanted, f"a press got past {label}, held before {moment}"

        # Help has the keyboard, and gives it back to the card or to a button.
        for label, key, moment in itertools.product(["The card", "Undo"], ["Enter", " "], MOMENTS):
            go_through(tab, [])
            wanted = state_of(tab)
            tab.evaluate(f"document.querySelector('[aria-label=\"{label}\"]').focus()")
            tab.press_key("?").result(PATIENCE)
            tab.settle()
            press_while_held(tab, moment, lambda: tab.press_key(key), [lambda: tab.press_key(key)])
            assert state_of(tab) == wanted, f"{key!r} got to {label}, held before {moment}"
