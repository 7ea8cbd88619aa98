#!/usr/bin/env python3
"""Every picture comes back by itself, as it was, after the browser resets its graphics."""
import time

import chromium
from chromium import button, expect, move_button

# A canvas's colors, at a size that still tells one number on a mark from another.
THUMBNAIL = """{
  const side = Math.ceil(it.width / 8), pen = new OffscreenCanvas(side, side).getContext('2d',
    {willReadFrequently: true})
  pen.imageSmoothingQuality = 'high'
  pen.drawImage(it, 0, 0, side, side)
  return [...pen.getImageData(0, 0, side, side).data]
}"""

# Counts the canvases that the browser restores, and the sounds that the page makes.
LISTEN = """{
  window.restored = window.sounds = 0
  addEventListener('contextrestored', () => restored++, true)
  const connect = AudioNode.prototype.connect
  AudioNode.prototype.connect = function (to) { sounds++; return connect.call(this, to) }
}"""


def pictures(tab):
    return tab.on_all("canvas", THUMBNAIL)


def count_changed(before, after):
    """A reset may switch to another way of drawing, whose colors differ very slightly."""
    return sum(any(abs(a - b) > 16 for a, b in zip(old, new)) for old, new in zip(before, after))


def still_pictures(tab):
    before = None
    while (now := pictures(tab)) != before:
        before = now
        time.sleep(0.5)
        tab.settle()
    return now


def check_reset(browser, tab, what):
    before = still_pictures(tab)
    assert all(any(picture) for picture in before), f"{what} is blank to begin with"
    tab.run("restored = sounds = 0")
    browser.call("Browser.crashGpuProcess")
    expect(f"restored canvases of {what}", lambda: tab.run("restored"), len(before), seconds=30)

    # An animation would still be under way two frames later.
    tab.settle()
    expect(f"changed pictures and sounds of {what}",
           lambda: (count_changed(before, pictures(tab)), tab.run("sounds")), (0, 0), seconds=0)


def check_reset_in_a_fold(browser, tab):
    """A fold is painted from a second canvas, which is wiped too though it isn't in the page.
    Chromium restores both after half a second, which is early in this fold."""
    tab.run(f"""{{
      const canvas = document.querySelector('canvas')
      const fold = () => document.querySelector("{move_button('A|B')}").click()
      canvas.addEventListener('contextlost', () => setTimeout(fold, 350), {{once: true}})
      canvas.addEventListener('contextrestored', () =>
        setTimeout(() => requestAnimationFrame(() => {{
          const pen = new OffscreenCanvas(84, 84).getContext('2d', {{willReadFrequently: true}})
          pen.drawImage(canvas, 0, 0, 84, 84)
          const [red, , blue] = pen.getImageData(69, 39, 1, 1).data
          window.is_inked = blue > red
        }}), 100))
    }}""")
    browser.call("Browser.crashGpuProcess")
    expect("H4's ink shows in a fold", lambda: tab.run("window.is_inked"), True, seconds=15)


with chromium.start("--disable-gpu-process-crash-limit") as browser, browser.device() as open_page:
    tab = open_page("wreath")
    tab.run(LISTEN)
    tab.play("C1 B2")
    check_reset(browser, tab, "a half-played page")
    tab.play("A3 C|D 3|4")
    check_reset(browser, tab, "a page in gold")

    tab.visit("garden").run(LISTEN)
    tab.press(button("The book"))
    tab.settle()
    check_reset(browser, tab, "the book")

    tab.visit("beetle").run(LISTEN)
    tab.play("B1 3|4")
    tab.on_all(move_button("C|D"), "it.dispatchEvent(new PointerEvent('pointerenter'))")
    check_reset(browser, tab, "a blotted page with a preview")

    tab.visit("blank").play("H4 4|5")
    still_pictures(tab)
    check_reset_in_a_fold(browser, tab)

chromium.finish()
