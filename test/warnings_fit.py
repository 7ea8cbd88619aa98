#!/usr/bin/env python3
"""The whole paper and its warning are in sight, in the default font and in a wide one."""
import itertools

import chromium
from chromium import expect

FONTS = [None, "DejaVu Serif"]

# These lie on both sides of each change of layout. No phone is smaller.
SCREENS = [(320, 454), (320, 553), (320, 620), (320, 621), (320, 660), (360, 621), (375, 700),
           (414, 454), (414, 740), (454, 454), (480, 454), (480, 481), (482, 481), (568, 280),
           (568, 481), (568, 561), (600, 620), (601, 280), (601, 481), (620, 621), (667, 320),
           (721, 280), (721, 481), (820, 820), (820, 1180), (833, 280), (1366, 720)]

# The longest note, title and date, the commission with the longest note, and the largest paper.
PAGES = ["wreath", "carpet", "day-2030-09-25", "day-2030-09-24", "12-4-a1"]


def open_in_font(open_page, font):
    tab = open_page("blank")
    tab.call("Emulation.setEmulatedMedia",
             features=[{"name": "prefers-reduced-motion", "value": "reduce"}])

    # Some of the pages are commissions of 2030.
    tab.call("Page.enable")
    tab.call("Page.addScriptToEvaluateOnNewDocument", source="""{
      const now = Date.now, ahead = Date.parse('2030-10-01') - now()
      Date.now = () => now() + ahead
    }""")
    if font:
        narrow = tab.box("h1")["width"]
        tab.call("Page.setFontFamilies", fontFamilies={"serif": font})
        assert tab.visit("blank").box("h1")["width"] > narrow, f"{font} isn't installed"
    return tab


def cut_off(tab, screens):
    """The screens on which something is out of sight."""
    found = []
    for width, height in screens:
        tab.resize(width, height)
        if not tab.run(f"""{{
          const [paper, warning, button] = ['.board', '[role=alert]', '[role=alert] button']
            .map(part => document.querySelector('main ' + part).getBoundingClientRect())
          const is_inside = (box, frame) => box.left >= frame.left && box.right <= frame.right
            && box.top >= frame.top && box.bottom <= frame.bottom + 0.01
          const screen = new DOMRect(0, 0, {width}, {height})
          is_inside(paper, screen) && is_inside(warning, screen) && is_inside(button, warning)
        }}"""):
            found.append(f"{width}x{height}")
    return found


def check_phones(tab, font):
    for page, moves, squares in [("butterfly", "A10 E|F", "A10 and J10"),
                                 ("wreath", "A1 B1", "A1 and B1")]:
        tab.visit(page).play(moves)
        expect("the warning", lambda: tab.texts("main [role=alert] strong"),
               [f"Ink outside the pattern, at {squares}!"])
        phones = [(320, 454), (320, 520), (375, 553), (568, 280)]
        expect(f"{page} in {font or 'the default font'}",
               lambda: cut_off(tab, phones), [], seconds=0)


def check_every_warning(tab, font):
    """The last squares have the longest names. A long count of moves can wrap the heading too."""
    for page in PAGES:
        tab.run("localStorage.clear()")
        assert tab.visit(page).run("location.search") == f"?page={page}"
        outside = tab.on_all(".spot[aria-description=blank]", "it.ariaLabel.slice(4)")
        for moves in [outside[-2:], outside[-2:] * 50, outside]:
            tab.play(" ".join(moves))
            [warning] = tab.texts("main [role=alert] strong")
            expect(f"{warning!r} on {page} in {font or 'the default font'}, touch {tab.touch}",
                   lambda: cut_off(tab, SCREENS), [], seconds=0)


with chromium.start() as browser:
    for font, touch in itertools.product(FONTS, [True, False]):
        with browser.device(touch=touch) as open_page:
            tab = open_in_font(open_page, font)
            check_phones(tab, font)
            check_every_warning(tab, font)

chromium.finish()
