#!/usr/bin/env python3
"""Her drawing and her tickets outlast a browser that's killed a few seconds later."""
import tempfile
import time

from support.chromium import Browser, serve_site

site = serve_site()
with tempfile.TemporaryDirectory(ignore_cleanup_errors=True) as profile:
    with Browser(profile) as browser:
        browser.open(site)
        browser.expect_count(".ticket.seen:first-child", 1)
        browser.click("Draw a loop")
        browser.draw_dot()
        browser.expect_count("#pad .current path", 3)
        time.sleep(3)

    # This time she starts out standing, so the ticket can't be punched again.
    with Browser(profile, "--force-prefers-reduced-motion") as browser:
        browser.open(site)
        browser.click("Draw a loop")
        browser.expect_count("#pad .current path", 3)
        browser.expect_count(".ticket.seen:first-child", 1)
