#!/usr/bin/env python3
"""Crashes Chromium's graphics process, as a failing driver would, and looks at the pictures."""
import json
import sys

sys.dont_write_bytecode = True
from support.chromium import open_tab

PIECES = [{"part": "battery", "x": 137}, {"part": "cage", "x": 309}]
ROUTE = [{"x": 67 + 9 * i, "y": 4 * i + i % 2 * 20, "is_hop": i > 50} for i in range(100)]
BASE = {"camp": "base", "kit": {"pieces": [], "grams": 1800, "charge": 100000}, "x": 67, "route_size": 0}

# This has no clock at its summit, so the page enters it in the book as it opens.
SUMMIT = {"camp": "summit", "kit": {"pieces": PIECES, "grams": 1450, "charge": 60000}, "x": 966, "route_size": 100}
CLIMB = {"seed": 1, "earlier": [BASE], "latest": SUMMIT, "route": ROUTE, "ticks": 45480, "crashes": 0}

# Chromium takes a canvas off the GPU once it's been read a few times, so these read copies.
WATCHERS = """
  window.files = []
  const address_of = URL.createObjectURL
  URL.createObjectURL = file => (files.push(file), address_of(file))

  window.losses = 0
  document.addEventListener('contextlost', () => losses++, true)

  window.pixels = picture => {
    const pen = new OffscreenCanvas(picture.width, picture.height).getContext('2d', { willReadFrequently: true })
    pen.drawImage(picture, 0, 0)
    return new Uint32Array(pen.getImageData(0, 0, picture.width, picture.height).data.buffer)
  }
  window.coverage = picture => {
    const all = pixels(picture)
    return all.reduce((sum, pixel) => sum + (pixel >>> 24 == 255), 0) / all.length
  }
"""


def open_summit(tab):
    tab.send("Browser.setDownloadBehavior", behavior="deny")
    tab.visit("/")
    tab.run(f"localStorage['thin-air-ascent'] = {json.dumps(json.dumps({'logbook': CLIMB}))}")
    tab.visit("/")
    tab.run(WATCHERS)
    tab.click("See your summit picture")


def restart_graphics(tab):
    tab.run("new Promise(done => requestAnimationFrame(() => requestAnimationFrame(done)))")
    tab.run("losses = 0")
    tab.send("Browser.crashGpuProcess")
    tab.wait_until("losses > 0")


def save_picture(tab):
    """Gives the share of the file that's painted, and a digest of it."""
    tab.run("files = []")
    tab.click("Save the picture")
    tab.wait_until("files.length > 0")
    return tab.run("""(async () => {
      const picture = await createImageBitmap(files[0])
      return [coverage(picture), pixels(picture).reduce((digest, pixel) => (digest * 31 + pixel) | 0, 0)]
    })()""")


with open_tab() as tab:
    open_summit(tab)
    before = save_picture(tab)
    restart_graphics(tab)
    after = save_picture(tab)
    assert before[0] == 1 and after == before, f"saved {before}, and then {after}"
    tab.wait_until("coverage(document.getElementById('poster')) == 1")
