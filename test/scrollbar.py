#!/usr/bin/env python3
"""A scrollbar that comes with more tickets doesn't move or shrink the view or the controls."""
from support.chromium import open_site

BOXES = """JSON.stringify([...document.querySelectorAll('#lane, .marquee *, .handlebars, .usher')]
  .map(it => it.getBoundingClientRect()))"""
HAS_SCROLLBAR = "document.documentElement.clientWidth < innerWidth"

with open_site() as browser:
    browser.resize(1280, 800)
    browser.expect_count("#lane[width='2560'][height='1180']", 1)
    browser.expect_value(HAS_SCROLLBAR, False)
    before = browser.evaluate(BOXES)
    for button in ["Draw a loop", "New loop", "Close"]:
        browser.click(button)
    browser.expect_value(HAS_SCROLLBAR, True)
    browser.expect_value(BOXES, before)
