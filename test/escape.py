#!/usr/bin/env python3
"""Escape keeps her frames and her loop, and leaves the studio open, however the dialogs were opened."""
import time

from support.chromium import open_site

with open_site() as browser:
    browser.click("Draw a loop")
    for _ in range(3):
        browser.click("Start afresh")
        browser.expect_value("document.activeElement.textContent", "Keep them")
        browser.press_escape()
        browser.expect_count("dialog[open]", 1)
        time.sleep(0.5)
        browser.expect_count("dialog[open] .thumbnail", 6)

    browser.click("New loop")
    for _ in range(3):
        browser.click("Remove loop")
        browser.expect_value("document.activeElement.textContent", "Keep it")
        browser.press_escape()
        browser.expect_count("dialog[open]", 1)
        time.sleep(0.5)
        browser.expect_count("dialog[open] [role=tab]", 2)

    browser.press_escape()
    browser.expect_count("dialog[open]", 0)
