#!/usr/bin/env python3
"""Every picture comes back by itself, as it was, after the browser resets its graphics."""
import time

import chromium
from chromium import expect

# A canvas's colors, at a size that still tells one number on a mark from another.
THUMBNAIL = """{
  const side = Math.ceil(it.width / 8), pen = new OffscreenCanvas(side, side).getContext('2d',
    {willReadFrequently: true})
  pen.imageSmoothingQuality = 'high'
  pen.drawImage(it, 0, 0, side, side)
  return [...pen.getImageData(0, 0, side, side).data]
}"""

# Counts the canvases that the browser restores, and the sounds that the page makes.
LISTEN = """{
  window.restored = window.sounds = 0
  addEventListener('contextrestored', () => restored++, true)
  const connect = AudioNode.prototype.connect
  AudioNode.prototype.connect = function (to) { sounds++; return connect.call(this, to) }
}"""


def pictures(tab):
    return tab.on_all("canvas", THUMBNAIL)


def count_changed(before, after):
    """A reset may switch to another way of drawing, whose colors differ very slightly."""
    return sum(any(abs(a - b) > 16 for a, b in zip(old, new)) for old, new in zip(before, after))


def check_reset(browser, tab, what):
    before = pictures(tab)
    assert all(any(picture) for picture in before), f"{what} is blank to begin with"
    tab.run("restored = sounds = 0")
    browser.call("Browser.crashGpuProcess")
    expect(f"restored canvases of {what}", lambda: tab.run("restored"), len(before), seconds=30)

    # An animation would still be under way two frames later.
    tab.settle()
    expect(f"changed pictures and sounds of {what}",
           lambda: (count_changed(before, pictures(tab)), tab.run("sounds")), (0, 0), seconds=0)


def wait_until_still(tab):
    before = None
    while (now := pictures(tab)) != before:
        before = now
        time.sleep(0.5)
        tab.settle()


with chromium.start() as browser, browser.device() as open_page:
    tab = open_page("wreath")
    tab.run(LISTEN)
    tab.play("C1 B2")
    wait_until_still(tab)
    check_reset(browser, tab, "a half-played page")
    tab.play("A3 C|D 3|4")
    wait_until_still(tab)
    check_reset(browser, tab, "a page in gold")

chromium.finish()
