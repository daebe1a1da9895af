#!/usr/bin/env python3
"""A scrollbar that comes with more tickets doesn't move or shrink the view or the controls."""
import tempfile

from support.chromium import Browser, serve_site

BOXES = """JSON.stringify([...document.querySelectorAll('#lane, .marquee *, .handlebars, .usher')]
  .map(it => it.getBoundingClientRect()))"""
HAS_SCROLLBAR = "document.documentElement.clientWidth < innerWidth"

with tempfile.TemporaryDirectory(ignore_cleanup_errors=True) as profile:
    with Browser(profile, "--force-prefers-reduced-motion") as browser:
        browser.open(serve_site())
        window = {"width": 1280, "height": 800, "deviceScaleFactor": 1, "mobile": False}
        browser.call("Emulation.setDeviceMetricsOverride", **window)
        browser.expect_count("#lane[width='2560'][height='1180']", 1)
        browser.expect_value(HAS_SCROLLBAR, False)
        before = browser.evaluate(BOXES)
        for button in ["Draw a loop", "New loop", "Close"]:
            browser.click(button)
        browser.expect_value(HAS_SCROLLBAR, True)
        browser.expect_value(BOXES, before)
