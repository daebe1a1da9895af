#!/usr/bin/env python3
"""Her loops, a removal and her tickets outlast a browser that's killed a few seconds later."""
import time

from support.chromium import new_profile, open_site

# Each loop's name, and the number of strokes in its first frame.
SHELF = """[...document.querySelectorAll('[role=tab]')]
  .map(it => `${it.textContent}: ${it.querySelectorAll('path').length}`).join(', ')"""

with new_profile() as profile:
    with open_site(profile=profile, is_standing=False) as browser:
        browser.expect_count(".ticket.seen:first-child", 1)
        browser.click("Draw a loop")
        browser.draw_dot()
        browser.expect_count("#pad .current path", 3)
        browser.click("New loop")
        browser.click("New loop")
        browser.draw_dot()
        browser.expect_count("#pad .current path", 1)
        time.sleep(3)

    # This time she starts out standing, so the ticket can't be punched again.
    with open_site(profile=profile) as browser:
        browser.click("Draw a loop")
        browser.expect_count("#pad .current path", 3)
        browser.expect_count(".ticket.seen:first-child", 1)
        browser.expect_value(SHELF, "Your loop: 3, Loop 2: 0, Loop 3: 1")
        for _ in range(2):
            browser.click("Remove loop")
            browser.expect_count("dialog[open]", 2)
            browser.click("Remove it")
            browser.expect_count("dialog[open]", 1)
        time.sleep(3)

    with open_site(profile=profile) as browser:
        browser.click("Draw a loop")
        browser.expect_value(SHELF, "Loop 3: 1")
