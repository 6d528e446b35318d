#!/usr/bin/env python3
"""Checks that the page fits a phone when the browser's text is at 150%, which a page test can't set."""
import sys

from chromium import Tab, open_browser

WIDTH = 360


def phone(browser, text_size):
    tab = Tab(browser, WIDTH, 740)
    tab.call("Page.setFontSizes", fontSizes={"standard": text_size})
    return tab


def scrolls_sideways(tab):
    return tab.run("""[...document.querySelectorAll('html, dialog')]
        .some(it => it.scrollWidth > it.clientWidth)""")


def check_two_visits(tab):
    week_3 = [{"visit": "c2"}, "end_week", "end_week", {"visit": "b1"}]
    tab.open_game(week_3)
    whole_mirrors = tab.run(f"""[...document.querySelectorAll('.tile')]
        .map(it => it.getBoundingClientRect()).filter(it => it.left >= 0 && it.right <= {WIDTH}).length""")
    if whole_mirrors != 18:
        yield f"The map shows {whole_mirrors} mirrors whole."

    week_8 = week_3 + [{"testify": []}, "end_week", "end_week", {"testify": []}, "end_week"]
    for name, moves, buttons in [
        ("The desk", week_3, []),
        ("B1's file", week_3, ["#line-b1"]),
        ("The hearing", week_3, ["End the week"]),
        ("The launch question", week_8, ["Launch"]),
    ]:
        tab.open_game(moves)
        tab.click(*buttons)
        if scrolls_sideways(tab):
            yield f"{name} scrolls sideways."


with open_browser() as browser:
    problems = list(check_two_visits(phone(browser, 24)))

sys.exit("\n".join(problems) or None)
