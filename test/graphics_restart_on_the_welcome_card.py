#!/usr/bin/env python3
"""After the browser's graphics restart, the card is shown again and can be downloaded."""
import sys

sys.dont_write_bytecode = True
from chromium import Browser, Tab, wait_until

with Browser() as browser:
    tab = Tab(browser, pixel_ratio=2)
    welcome = tab.canvases()
    with tab.graphics_away():
        pass
    assert tab.canvases() == welcome, "the welcome card wasn't shown again"
    assert tab.text(".counts") == "4,983 stuck · 0 loose"

    # This is a throw at HOORAY.
    x, y = tab.middle_of("The card")
    tab.press((x, y + 160))
    wait_until(lambda: tab.text(".counts") != "4,983 stuck · 0 loose", "a dot has landed")
    tab.wait_until_still()
    thrown = tab.canvases()
    tab.load()
    assert tab.canvases() == thrown, "the throw doesn't look as it does after a reload"

with Browser() as browser:
    tab = Tab(browser, pixel_ratio=2)
    tab.click("Save")
    picture = tab.download()
    with tab.graphics_away():
        pass
    assert tab.download() == picture, "the second file isn't the same as the first"
