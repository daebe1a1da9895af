#!/usr/bin/env python3
"""A drag with the right mouse button doesn't pedal, steer or draw, as one with the left does."""
from support.chromium import open_site

READINGS = "[...document.querySelectorAll('.handlebars b')].map(it => it.textContent)"
STROKES_BY_FRAME = "[...document.querySelectorAll('.thumbnail')].map(it => it.querySelectorAll('path').length)"
CAN_UNDO = "![...document.querySelectorAll('button')].find(it => it.textContent.trim() == 'Undo').disabled"


def drag(browser, selector, button):
    """Drags 60 pixels right and 60 up, from the middle of an element."""
    box = browser.box(selector)
    x, y = box["x"] + box["width"] / 2, box["y"] + box["height"] / 2
    for step, way in [("mousePressed", 0), ("mouseMoved", 60), ("mouseReleased", 60)]:
        browser.call("Input.dispatchMouseEvent", type=step, button=button, clickCount=1, x=x + way, y=y - way)
    browser.wait_for_drawing()


with open_site(is_standing=False) as browser:
    browser.expect_value(READINGS, ["11.0 km/h", "8.5 m"])
    drag(browser, "#lane", "right")
    browser.expect_value(READINGS, ["11.0 km/h", "8.5 m"])
    drag(browser, "#lane", "left")
    browser.expect_value(READINGS, ["13.5 km/h", "7.3 m"])

    browser.click("Draw a loop")
    browser.expect_count("dialog[open] #pad", 1)
    drag(browser, "#pad", "right")
    browser.expect_value(STROKES_BY_FRAME, [2, 2, 2, 2, 2, 2])
    browser.expect_value(CAN_UNDO, False)
    drag(browser, "#pad", "left")
    browser.expect_value(STROKES_BY_FRAME, [3, 2, 2, 2, 2, 2])
    browser.expect_value(CAN_UNDO, True)
