#!/usr/bin/env python3
"""Checks, by the pixels of Chromium's screenshot, that every flaw shows in the settled picture.

A page test can't: it counts a transparent element as visible, and reads only a canvas's pixels.
"""
import math
import re
import struct
import subprocess
import sys
import zlib

# Telescope 7, left alone and launched in week 10, has these flaws (site/src/helpers.tests).
FLAWED = {"A1", "B1", "C1", "A2", "C2", "C3", "A4", "C4", "A5", "C5", "B6", "C6"}

SCREENSHOT = "tmp/screenshots/settled.png"
STEPS = "; ".join([
    "tab = open_game(weeks_pass(9))",
    'tab.click(css("button", text: "Launch"))',
    'tab.click("Go")',
    "wait(15s)",
    'tab.screenshot("settled")',
    'tab.bounding_box(css(".picture"))',
])

# The picture is 800 units wide, and each flaw lies within this many of its mirror's place.
REACH = 50

# A pixel is lit if its red, green and blue average this much. The sky is under 20.
LIT = 80

# A flaw has to light this share of its place. The thinnest lights 6%, and a spike of the star 2%.
LEAST_SHARE = 0.04


def places():
    """Each mirror's place, in the picture's units from the star."""
    for bay in range(6):
        for ring, distance, turn in [("A", 152.4, 0), ("B", 304.8, 0), ("C", 264.0, 30)]:
            angle = math.radians(60 * bay + turn)
            yield f"{ring}{bay + 1}", distance * math.sin(angle), -distance * math.cos(angle)


def paeth(left, above, corner):
    return min((left, above, corner), key=lambda near: abs(left + above - corner - near))


def brightness_rows(png):
    width, height, depth, color, _, _, interlace = struct.unpack(">IIBBBBB", png[16:29])
    assert depth == 8 and color in (2, 6) and not interlace, "the screenshot isn't plain RGB"
    packed, at = b"", 8
    while at < len(png):
        size, kind = struct.unpack(">I4s", png[at:at + 8])
        if kind == b"IDAT":
            packed += png[at + 8:at + 8 + size]
        at += size + 12

    data = zlib.decompress(packed)
    step = 3 if color == 2 else 4
    stride = width * step + 1
    rows, last = [], bytes(width * step)
    for start in range(0, height * stride, stride):
        method, row = data[start], bytearray(data[start + 1:start + stride])
        for i, above in enumerate(last):
            left, corner = (row[i - step], last[i - step]) if i >= step else (0, 0)
            if method == 4:
                row[i] = (row[i] + paeth(left, above, corner)) % 256
            else:
                row[i] = (row[i] + (0, left, above, (left + above) // 2)[method]) % 256
        rows.append([sum(row[i:i + 3]) / 3 for i in range(0, len(row), step)])
        last = row
    return rows


def lit_share(rows, x, y, radius):
    pixels = [
        rows[row][column]
        for row in range(int(y - radius), int(y + radius) + 1)
        for column in range(int(x - radius), int(x + radius) + 1)
        if math.hypot(column - x, row - y) <= radius
    ]
    return sum(pixel >= LIT for pixel in pixels) / len(pixels)


def main():
    command = ["stet", "eval", "site/src/drawings/first_light.stet", STEPS]
    run = subprocess.run(command, capture_output=True, text=True)
    frame = re.search(r"BoundingBox \{ x: ([\d.]+), y: ([\d.]+), width: ([\d.]+)", run.stdout)
    if not frame:
        sys.exit(f"The picture couldn't be taken.\n{run.stdout}{run.stderr}")

    left, top, width = map(float, frame.groups())
    scale = width / 800
    with open(SCREENSHOT, "rb") as file:
        rows = brightness_rows(file.read())

    # The sound mirrors have to come out dark, so that a bright sky can't pass for a flaw.
    seen = set()
    for mirror, x, y in places():
        share = lit_share(rows, left + (400 + x) * scale, top + (400 + y) * scale, REACH * scale)
        print(f"{mirror} is {share:.1%} lit")
        if share >= LEAST_SHARE:
            seen.add(mirror)

    if seen != FLAWED:
        sys.exit(
            f"In {SCREENSHOT}, these flaws can't be seen: {sorted(FLAWED - seen)}. "
            f"These sound mirrors are lit: {sorted(seen - FLAWED)}."
        )


main()
