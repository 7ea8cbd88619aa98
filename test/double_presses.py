#!/usr/bin/env python3
"""A double click or a double tap changes the moves just as its first press would have alone."""
import itertools
import time

import chromium
from chromium import UNDO, button, expect

# Striking out leaves no token, leaves fewer rows of them, or starts or ends a blot or a finish. Any
# of those can move something else under the pointer.
GAMES = [
    ("wreath", "C1"),
    ("wreath", "C1 B2 A3 C|D"),
    ("wreath", "A1 C1 B2 A3 C|D 3|4"),
    ("beetle", "C3 A1 B2 C|D 3|4"),
    ("blank", "A1 A2 A3 A4 A5 A6 A7 A8 B1"),
]

gaps = itertools.cycle([0.08, 0.2, 0.3, 0.15, 0.45])


def check_tokens(open_page, page, moves):
    tab = open_page(page)
    tab.play(moves)
    made = moves.split()
    for at in sorted({0, len(made) - 1}):
        token = f".track li:nth-child({at + 1})"
        tab.on_all(token, "it.scrollIntoView({block: 'center'})")
        tab.settle()
        began = time.time()
        tab.double_press(tab.middle(token), next(gaps))
        what = f"a double press on {made[at]} of {moves}, at {tab.run('innerWidth')} wide"
        expect(what, tab.tokens, " ".join(made[:at] + made[at + 1:]), seconds=1)
        tab.press(UNDO)
        if not expect(f"Undo after {what}", tab.tokens, moves, seconds=1):
            return
        time.sleep(max(began + 1 - time.time(), 0))


def check_the_book(open_page):
    """The first click closes the book, so the second lands on a token of the page that it opens."""
    tab = open_page("heart")
    tab.play("C2 " * 30)
    tab.press(button("The book"))
    tab.settle()
    link = tab.box("dialog [aria-current]")
    points = [tab.middle(f".track li:nth-child({number})") for number in range(1, 31)]
    tab.double_press(next((x, y) for x, y in points
                          if link["left"] < x < link["right"] and link["top"] < y < link["bottom"]))
    expect("a double click in the book",
           lambda: (tab.texts("dialog"), len(tab.texts(".token"))), ([], 30), seconds=1)


with chromium.start() as browser:
    for screen, game in itertools.product([(1280, 800), (320, 454, True), (568, 280, True)], GAMES):
        with browser.device(*screen) as open_page:
            check_tokens(open_page, *game)
    with browser.device() as open_page:
        check_the_book(open_page)

chromium.finish()
