#!/usr/bin/env python3
"""Two tabs that finish different pages at the same instant both keep their scores."""
import json
import time

import chromium
from chromium import button, expect, move_button


def book(tab):
    return tab.texts("dialog hgroup p") + tab.texts("dialog small")[0:3:2]


def check_finishing_together(open_page):
    tabs = [open_page("wreath"), open_page("beetle")]
    tabs[0].play("C1 B2 A3 C|D")
    tabs[1].play("C3 A1 B2 C|D")

    # Each tab keeps busy until then, so it can't hear of the other's save before making its own.
    instant = time.time() * 1000 + 500
    for tab in tabs:
        tab.run(f"""setTimeout(() => {{
          while (Date.now() < {instant});
          document.querySelector({json.dumps(move_button("3|4"))}).click()
        }}, 100)""")
    time.sleep(1)

    both_gold = ["2 of 18 finished, 2 in gold", "Gold, in 5", "Gold, in 5"]
    for tab in tabs:
        expect("the finish", lambda: tab.texts(".slip strong"), ["Finished in 5 moves."])
        tab.press(button("The book"))
        expect("the book", lambda: book(tab), both_gold)
    for tab in tabs:
        tab.visit("garden").press(button("The book"))
        expect("the book after a reload", lambda: book(tab), both_gold)


with chromium.start() as browser:
    for _ in range(3):
        with browser.device() as open_page:
            check_finishing_together(open_page)

chromium.finish()
