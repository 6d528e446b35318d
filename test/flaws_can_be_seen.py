#!/usr/bin/env python3
"""Checks, by the pixels of Chromium's screenshot, that every flaw shows in the settled picture.

A page test can't: it counts a transparent element as visible, and reads only a canvas's pixels.
"""
import math
import sys

from chromium import Tab, open_browser

# Telescope 7, left alone and launched in week 10, has these flaws (site/src/helpers.tests).
FLAWED = {"A1", "B1", "C1", "A2", "C2", "C3", "A4", "C4", "A5", "C5", "B6", "C6"}

# The picture is 800 units wide, and each flaw lies within this many of its mirror's place.
REACH = 50

# A pixel is lit if its red, green and blue average this much. The sky is under 20.
LIT = 80

# A flaw has to light this share of its place. The thinnest lights 6%, and a spike of the star 2%.
LEAST_SHARE = 0.04

# It gives the picture's size, and the brightness of its pixels, a row after another.
READ = """canvas => {
    const box = document.querySelector('.picture').getBoundingClientRect()
    const [x, y, size] = [box.x, box.y, box.width].map(Math.round)
    const {data} = canvas.getImageData(x, y, size, size)
    const brightness = at => (data[4 * at] + data[4 * at + 1] + data[4 * at + 2]) / 3
    return [size, Array.from({length: size * size}, (_, at) => brightness(at))]
}"""


def places():
    """Each mirror's place, in the picture's units from the star."""
    for bay in range(6):
        for ring, distance, turn in [("A", 152.4, 0), ("B", 304.8, 0), ("C", 264.0, 30)]:
            angle = math.radians(60 * bay + turn)
            yield f"{ring}{bay + 1}", distance * math.sin(angle), -distance * math.cos(angle)


def lit_share(size, brightness, x, y):
    """The share of a place that's lit, for a picture that's `size` pixels wide."""
    scale = size / 800
    x, y, radius = (400 + x) * scale, (400 + y) * scale, REACH * scale
    pixels = [
        brightness[row * size + column]
        for row in range(int(y - radius), int(y + radius) + 1)
        for column in range(int(x - radius), int(x + radius) + 1)
        if math.hypot(column - x, row - y) <= radius
    ]
    return sum(pixel >= LIT for pixel in pixels) / len(pixels)


def settled_picture(browser):
    """The animations are left to run, since one of them could end with a flaw hidden."""
    tab = Tab(browser, 1280, 800)
    tab.set_media({"prefers-reduced-motion": "no-preference"})
    tab.open_game(["end_week"] * 9, booked_week=10)
    tab.click("Launch", "Go")
    tab.wait_for("document.querySelector('.picture')")
    tab.wait_for("document.getAnimations().every(it => it.playState == 'finished')")
    return tab.read_screenshot("settled", READ)


def problems(browser):
    size, brightness = settled_picture(browser)

    # The sound mirrors have to come out dark, so that a bright sky can't pass for a flaw.
    for mirror, x, y in places():
        share = lit_share(size, brightness, x, y)
        print(f"{mirror} is {share:.1%} lit")
        if mirror in FLAWED and share < LEAST_SHARE:
            yield f"In tmp/screenshots/settled.png, {mirror}'s flaw can't be seen"
        if mirror not in FLAWED and share >= LEAST_SHARE:
            yield f"In tmp/screenshots/settled.png, {mirror} is sound, but its place is lit"


with open_browser() as browser:
    sys.exit("\n".join(problems(browser)) or None)
