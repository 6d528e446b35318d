#!/usr/bin/env python3
"""Checks, by Chromium's pixels, that forced colors hide nothing, on a light theme or a dark one.

A drawing's text keeps its own color whatever is behind it, and a mark that's only a background
loses its color. So the text has to stand out, the marks have to show, and two marks have to match
if they usually do. Those side by side that usually differ have to differ still.
"""
import itertools
import sys

from chromium import Tab, open_browser
from tour import screens

# These are the least contrasts that WCAG allows.
TEXT_CONTRAST, MARK_CONTRAST = 4.5, 3

# It's run with ordinary colors, and notes how to find each thing again.
FIND = """(() => {
    const scope = [...document.querySelectorAll('body, dialog[open]')].at(-1)
    const all = [...scope.querySelectorAll('*')].filter(it => it.checkVisibility({opacityProperty: true}))
    const is_painted = style => style.backgroundColor != 'rgba(0, 0, 0, 0)'
    const groups = new Map(all.map((it, number) => [it, number]))
    window.things = all.flatMap(it => {
        const name = [it.closest('[id]').id, it.localName, ...it.classList, it.textContent].join(' ').trim()
        const thing = {name, group: groups.get(it.parentElement), box: () => it.getBoundingClientRect()}
        const [style, before] = [getComputedStyle(it), getComputedStyle(it, '::before')]

        // A workshop's door slides out of its drawing, and takes its number along.
        if (!thing.box().width || it.closest('.open .door')) return []
        if (it.matches('svg text')) return [{...thing, kind: 'text'}]
        if (it.matches('.marker polygon')) return [{...thing, kind: 'shape', usual: style.fill}]
        if (it.matches('i, span:empty') && is_painted(style)) {
            return [{...thing, kind: 'mark', usual: style.backgroundColor}]
        }
        if (!it.matches('span') || before.content != '""' || !is_painted(before)) return []
        const box = () => Object.assign(thing.box(), {width: parseFloat(before.width)})
        return [{...thing, kind: 'mark', usual: before.backgroundColor, box}]
    })
})()"""

# It gives each thing's colors in the screenshot, and the commonest of those in its middle.
READ = """canvas => {
    const colors = ({x, y, width, height}, inset) => {
        const [left, top] = [x + inset * width, y + inset * height].map(Math.round)
        const size = [width, height].map(it => Math.max(1, Math.round(it * (1 - 2 * inset))))
        const counts = new Map()
        for (const it of new Uint32Array(canvas.getImageData(left, top, ...size).data.buffer)) {
            counts.set(it, (counts.get(it) ?? 0) + 1)
        }
        return [...counts].sort((a, b) => b[1] - a[1]).map(it => it[0])
    }
    return things.map(({box, ...it}) => ({...it, colors: colors(box(), 0), middle: colors(box(), 0.2)[0]}))
}"""


def luminance(color):
    shares = [(color >> shift & 255) / 255 for shift in (0, 8, 16)]
    red, green, blue = [it / 12.92 if it <= 0.04045 else ((it + 0.055) / 1.055) ** 2.4 for it in shares]
    return 0.2126 * red + 0.7152 * green + 0.0722 * blue


def contrast(colors):
    levels = [luminance(color) + 0.05 for color in colors]
    return max(levels) / min(levels)


def faults(things, page_color):
    for it in things:
        if it["kind"] == "text":
            if contrast(it["colors"]) < TEXT_CONTRAST:
                yield f"{it['name']} is faint"
        elif contrast(it["colors"] + [page_color]) < MARK_CONTRAST:
            yield f"{it['name']} can't be seen"

    marks = [it for it in things if it["kind"] != "text"]
    for one, other in itertools.combinations(marks, 2):
        match = one["middle"] == other["middle"]
        if one["usual"] == other["usual"] and not match:
            yield f"{one['name']} doesn't match its like"
        if one["usual"] != other["usual"] and one["group"] == other["group"] and match:
            yield f"{one['name']} looks like its neighbor"


def check(tab, screen):
    tab.run(FIND)
    for theme, page_color in [("light", 0xFFFFFF), ("dark", 0x000000)]:
        tab.set_media({"forced-colors": "active", "prefers-color-scheme": theme})
        things = tab.read_screenshot(f"forced-{theme}-{screen}", READ)
        if found := sorted(set(faults(things, page_color))):
            yield f"In {screen}, on a {theme} theme, there are {len(found)} faults: {'; '.join(found[:8])}"
    tab.set_media({})


def problems(browser):
    tab = Tab(browser, 1280, 2000)
    tab.open_game(["end_week", "end_week", {"testify": []}] * 2 + ["end_week", "launch"])
    yield from check(tab, "archive")

    # Nothing that the archive has can have been passed over.
    names = tab.run("things.map(it => it.name)")
    for bar in ["week-1 i written 148", "week-1 i told 0", "week-8 i written 609", "week-8 i told 111"]:
        assert bar in names, f"{bar} wasn't looked at"
    for part, count in [(" i ", 16), ("text mirror", 18), ("text level", 4), ("archive span", 8)]:
        assert sum(part in name for name in names) == count, f"not every '{part}' was looked at"

    # The first mirror's file and the first manager's stand for the rest.
    for screen in screens(tab):
        if screen in ("file-a1", "manager-conrad") or not screen.startswith(("file-", "manager-")):
            yield from check(tab, screen)


with open_browser() as browser:
    sys.exit("\n".join(problems(browser)) or None)
