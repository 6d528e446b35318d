#!/usr/bin/env python3
"""Checks that the page fits a phone when the browser's text is at 150%, which a page test can't set.

On every screen, file and question, nothing may stick out of the window or of the box that it's in,
and all of the text has to be half as large again as usual.
"""
import sys

from chromium import Tab, open_browser
from tour import screens

WIDTH = 360

# The charts and tables may scroll in their own frames, and the drawings are scaled to fit theirs.
MEASURE = """(() => {
    const frames = '.scroller, .weeks, .data-table'
    const all = [...document.querySelectorAll('html, body *:not(svg *)')].filter(it => it.checkVisibility())
    const name = it => [it.localName, ...it.classList].join('.')
    const scrolls = it => it?.matches(frames) && getComputedStyle(it).overflowX == 'auto'
    const sticks_out = it => {
        const box = it.getBoundingClientRect()
        if (box.width <= 1) return false  // It's only for a screen reader.
        if ((box.left < 0 || box.right > innerWidth) && !scrolls(it.parentElement?.closest(frames))) return true

        // A data table's frame is meant to reach into the page's margins.
        if (scrolls(it) || it.matches('svg, :has(> .data-table)')) return false
        return it.clientWidth > 0 && it.scrollWidth > it.clientWidth
    }
    const has_text = it => [...it.childNodes].some(node => node.data?.trim())
    return {
        misfits: [...new Set(all.filter(sticks_out).map(name))],
        sizes: all.filter(has_text).map(it => [name(it), parseFloat(getComputedStyle(it).fontSize)]),
    }
})()"""


def measure(browser, text_size):
    tab = Tab(browser, WIDTH, 740)
    tab.call("Page.setFontSizes", fontSizes={"standard": text_size})
    return {name: tab.run(MEASURE) for name in screens(tab)}


def problems(browser):
    usual, large = measure(browser, 16), measure(browser, 24)
    for name, screen in large.items():
        if screen["misfits"]:
            yield f"In {name}, these don't fit: {', '.join(screen['misfits'])}"
        sizes = zip(usual[name]["sizes"], screen["sizes"], strict=True)
        if small := {element for (element, before), (_, after) in sizes if after < 1.49 * before}:
            yield f"In {name}, the text of these isn't enlarged: {', '.join(sorted(small))}"


with open_browser() as browser:
    sys.exit("\n".join(problems(browser)) or None)
