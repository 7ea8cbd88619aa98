#!/usr/bin/env python3
"""The whole paper and its warning are in sight, in the default font and in a wide one."""
import chromium
from chromium import expect

FONTS = [None, "DejaVu Serif"]


def open_in_font(open_page, font):
    tab = open_page("blank")
    if font:
        narrow = tab.box("h1")["width"]
        tab.call("Page.setFontFamilies", fontFamilies={"serif": font})
        assert tab.visit("blank").box("h1")["width"] > narrow, f"{font} isn't installed"
    return tab


def cut_off(tab, screens):
    """The screens on which something is out of sight."""
    found = []
    for width, height in screens:
        tab.resize(width, height)
        if not tab.run(f"""{{
          const [paper, warning, button] = ['.board', '[role=alert]', '[role=alert] button']
            .map(part => document.querySelector('main ' + part).getBoundingClientRect())
          const is_inside = (box, frame) => box.left >= frame.left && box.right <= frame.right
            && box.top >= frame.top && box.bottom <= frame.bottom + 0.01
          const screen = new DOMRect(0, 0, {width}, {height})
          is_inside(paper, screen) && is_inside(warning, screen) && is_inside(button, warning)
        }}"""):
            found.append(f"{width}x{height}")
    return found


def check_phones(tab, font):
    for page, moves, squares in [("butterfly", "A10 E|F", "A10 and J10"),
                                 ("wreath", "A1 B1", "A1 and B1")]:
        tab.visit(page).play(moves)
        expect("the warning", lambda: tab.texts("main [role=alert] strong"),
               [f"Ink outside the pattern, at {squares}!"])
        expect(f"{page} in {font or 'the default font'}",
               lambda: cut_off(tab, [(320, 454), (320, 520), (375, 553), (568, 280)]), [], seconds=0)


with chromium.start() as browser:
    for font in FONTS:
        with browser.device(touch=True) as open_page:
            check_phones(open_in_font(open_page, font), font)

chromium.finish()
