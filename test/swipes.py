#!/usr/bin/env python3
"""A tap counts however soon it follows a swipe."""
import time

import chromium
from chromium import UNDO, expect, move_button


def tap_after_folding(open_page, target):
    tab = open_page("wreath")
    point = tab.middle(target)
    tab.tap(tab.middle(move_button("C1")))
    tab.swipe((tab.middle(move_button("A3")), tab.middle(move_button("F3"))))
    tab.tap(point, at=time.time() + 0.3)
    return tab


with chromium.start() as browser:
    for target, tokens, to_fill, wet in [
        (move_button("B2"), "C1 C|D B2", 9, {2: "C1 D1", 4: "B2"}),
        (UNDO, "C1", 11, {4: "C1"}),
        (move_button("3|4"), "C1 C|D 3|4", 8, {2: "C1 C6 D1 D6"}),
    ]:
        with browser.device(390, 800, touch=True) as open_page:
            tab = tap_after_folding(open_page, target)
            expect(f"a tap on {target} after a fold",
                   lambda: (tab.tokens(), tab.to_fill(), {left: tab.wet_for(left) for left in wet}),
                   (tokens, to_fill, wet))

chromium.finish()
