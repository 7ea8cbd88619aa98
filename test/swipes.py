#!/usr/bin/env python3
"""A tap counts however soon it follows a swipe, and the browser still zooms and scrolls."""
import itertools
import random
import time

import chromium
from chromium import RESTART, UNDO, expect, move_button


def tap_after_folding(open_page, target):
    tab = open_page("wreath")
    point = tab.middle(target)
    tab.tap(tab.middle(move_button("C1")))
    tab.swipe((tab.middle(move_button("A3")), tab.middle(move_button("F3"))))
    tab.tap(point, at=time.time() + 0.3)
    return tab


def check_the_tap_after_a_fold(browser):
    for target, tokens, to_fill, wet in [
        (move_button("B2"), "C1 C|D B2", 9, {2: "C1 D1", 4: "B2"}),
        (UNDO, "C1", 11, {4: "C1"}),
        (move_button("3|4"), "C1 C|D 3|4", 8, {2: "C1 C6 D1 D6"}),
    ]:
        with browser.device(390, 800, touch=True) as open_page:
            tab = tap_after_folding(open_page, target)
            expect(f"a tap on {target} after a fold",
                   lambda: (tab.tokens(), tab.to_fill(), {left: tab.wet_for(left) for left in wet}),
                   (tokens, to_fill, wet))


def check_drawn_swipes(browser):
    """Some of these fold, some are too short to, and some are called off by leaving the paper."""
    rng = random.Random(1)
    with browser.device(390, 800, touch=True) as open_page:
        tab = open_page("blank")
        grid = tab.box(".squares")
        for _ in range(24):
            x, y = (grid[side] + rng.uniform(0.1, 0.9) * grid["width"] for side in "xy")
            reach = rng.choice([22, 80, 250])
            across, down = rng.choice([(1, 0), (-1, 0), (0, 1), (0, -1), (0.7, 0.7), (-0.7, -0.7)])
            path = (x, y), (min(max(x + across * reach, 1), 389), y + down * reach)
            seconds, pause = rng.choice([0.03, 0.1, 0.3]), rng.choice([0.02, 0.1, 0.3, 0.6])
            square = f"{rng.choice('ABCDEFGH')}{rng.randint(1, 8)}"
            point = tab.middle(move_button(square))
            tab.swipe(path, seconds=seconds)
            tab.tap(point, at=time.time() + pause)
            expect(f"a tap {pause} s after a swipe of {seconds} s along {path}",
                   lambda: [token for token in tab.texts(".token") if "|" not in token], [square])
            tab.press(RESTART)
            tab.settle()


def check_pinches(browser):
    """A busy page hears that the browser has taken over only after the fingers have lifted."""
    for busy_ms, (across, down) in itertools.product([0, 400], [(1, 0), (0, 1), (-1, 1)]):
        with browser.device(390, 800, touch=True) as open_page:
            tab = open_page("blank")
            x, y = tab.middle(".squares")
            paths = [[(x + side * reach * across, y + side * reach * down) for reach in (25, 110)]
                     for side in (-1, 1)]
            tab.run(f"setTimeout(() => {{ for (const end = Date.now() + {busy_ms}; "
                    "Date.now() < end;); })")
            tab.swipe(*paths, waits=False)
            tab.settle()
            expect(f"a pinch along {across, down} on a page that's busy for {busy_ms} ms",
                   lambda: (tab.run("visualViewport.scale") > 1.1, tab.tokens()), (True, ""), 2)


def check_zooming_and_scrolling(browser):
    with browser.device(390, 800, touch=True) as open_page:
        tab = tap_after_folding(open_page, move_button("B2"))
        tab.swipe(((170, 350), (100, 350)), ((220, 350), (290, 350)), seconds=0.3)
        expect("a pinch zooms", lambda: tab.run("visualViewport.scale") > 1.2, True)
    with browser.device(320, 454, touch=True) as open_page:
        tab = open_page("wreath")
        x, y = tab.middle(".slip")
        tab.swipe(((x, y), (x, y - 150)))
        expect("a swipe onto the paper scrolls",
               lambda: (tab.run("scrollY") > 100, tab.tokens()), (True, ""))


with chromium.start() as browser:
    check_the_tap_after_a_fold(browser)
    check_drawn_swipes(browser)
    check_pinches(browser)
    check_zooming_and_scrolling(browser)

chromium.finish()
