#!/usr/bin/env python3
"""Crashes Chromium's graphics process, as a failing driver would, and looks at the pictures."""
import json
import sys

sys.dont_write_bytecode = True
from support.chromium import open_tab

PIECES = [{"part": "battery", "x": 137}, {"part": "cage", "x": 309}]
ROUTE = [{"x": 67 + 9 * i, "y": 4 * i + i % 2 * 20, "is_hop": i > 50} for i in range(100)]
BASE = {"camp": "base", "kit": {"pieces": [], "grams": 1800, "charge": 100000}, "x": 67, "route_size": 0}

# This has no clock at its summit, so the page enters it in the book as it opens.
SUMMIT = {"camp": "summit", "kit": {"pieces": PIECES, "grams": 1450, "charge": 60000}, "x": 966, "route_size": 100}
CLIMB = {"seed": 1, "earlier": [BASE], "latest": SUMMIT, "route": ROUTE, "ticks": 45480, "crashes": 0}

# Chromium takes a canvas off the GPU once it's been read a few times, so these read copies.
WATCHERS = """
  window.files = []
  const address_of = URL.createObjectURL
  URL.createObjectURL = file => (files.push(file), address_of(file))

  window.losses = 0
  document.addEventListener('contextlost', () => losses++, true)

  window.pixels = picture => {
    const pen = new OffscreenCanvas(picture.width, picture.height).getContext('2d', { willReadFrequently: true })
    pen.drawImage(picture, 0, 0)
    return new Uint32Array(pen.getImageData(0, 0, picture.width, picture.height).data.buffer)
  }

  // A wiped canvas is transparent, or black if it has no alpha.
  window.coverage = picture => {
    const all = pixels(picture)
    return all.reduce((sum, pixel) => sum + (pixel > 0xff000000), 0) / all.length
  }
"""


def open_summit(tab):
    tab.send("Browser.setDownloadBehavior", behavior="deny")
    tab.visit("/")
    tab.run(f"localStorage['thin-air-ascent'] = {json.dumps(json.dumps({'logbook': CLIMB}))}")
    tab.visit("/")
    tab.run(WATCHERS)
    tab.click("See your summit picture")


def save_picture(tab):
    """Gives the share of the file that's painted, and a digest of it."""
    tab.run("files = []")
    tab.click("Save the picture")
    tab.wait_until("files.length > 0")
    return tab.run("""(async () => {
      const picture = await createImageBitmap(files[0])
      return [coverage(picture), pixels(picture).reduce((digest, pixel) => (digest * 31 + pixel) | 0, 0)]
    })()""")


def expect_every_canvas_back(tab, count, has_picture):
    tab.wait_until(f"document.querySelectorAll('canvas').length == {count}")
    tab.run("new Promise(done => requestAnimationFrame(() => requestAnimationFrame(done)))")
    coverages = "[...document.querySelectorAll('canvas')].map(coverage)"
    assert min(tab.run(f"window.before = {coverages}")) > 0
    picture = save_picture(tab) if has_picture else None
    assert not has_picture or picture[0] == 1
    for _ in range(2):
        tab.run("losses = 0")
        tab.send("Browser.crashGpuProcess")

        # The page may not have heard of the crash yet.
        assert not has_picture or save_picture(tab) == picture
        tab.wait_until("losses > 0")
        tab.wait_until(f"{coverages}.every((now, i) => Math.abs(now / before[i] - 1) < 0.1)")
        assert not has_picture or save_picture(tab) == picture


def at_the_summit(tab):
    expect_every_canvas_back(tab, 2, has_picture=True)


def in_a_record(tab):
    tab.click("Summit book")
    tab.click("Fastest on mountain 1")
    expect_every_canvas_back(tab, 3, has_picture=True)


def in_the_tray_and_its_dialog(tab):
    tab.click("Try to carry more")
    tab.click("Go back to Base Camp")
    tab.wait_until("!!document.querySelector('.confirm')")
    tab.click("Go back")
    tab.click("Radio")
    expect_every_canvas_back(tab, 11, has_picture=False)


def when_the_picture_is_lost_as_it_is_saved(tab):
    tab.run("""
      const encode = HTMLCanvasElement.prototype.toBlob
      HTMLCanvasElement.prototype.toBlob = function (...rest) {
        this.getContext('2d').reset()
        encode.apply(this, rest)
      }
    """)
    tab.click("Save the picture")
    tab.wait_until("files.length > 0 || !!document.querySelector('.toast')")
    assert tab.run("files.length") == 0
    assert tab.text(".toast > span") == "This browser couldn't save the picture. Try again."


# Each has a browser to itself, since Chromium gives up on its GPU after a third crash.
for check in [at_the_summit, in_a_record, in_the_tray_and_its_dialog, when_the_picture_is_lost_as_it_is_saved]:
    print(check.__name__, flush=True)
    with open_tab() as tab:
        open_summit(tab)
        check(tab)
