#!/usr/bin/env python3
"""The view comes back by itself when the browser's graphics restart."""
import tempfile
import time

from support.chromium import Browser, serve_site

# These put every canvas on a GPU, which is drawn in software.
ON_GPU = "--use-gl=angle --use-angle=swiftshader --ignore-gpu-blocklist --enable-gpu-rasterization"


def restart_graphics(browser):
    """Returns once the view's canvas has been lost."""
    browser.evaluate("""{
      const canvas = document.querySelector('#lane')
      delete canvas.dataset.lost
      canvas.oncontextlost = () => { canvas.dataset.lost = '' }
    }""")
    browser.call("Browser.crashGpuProcess")
    browser.expect_count("#lane[data-lost]", 1)


def expect_view(browser, wanted):
    deadline = time.monotonic() + 30
    while (seen := browser.picture("#lane")) != wanted:
        wrong = sum(a != b for a, b in zip(seen, wanted)) / len(wanted)
        assert time.monotonic() < deadline, f"{wrong:.1%} of the view isn't as it was"


with tempfile.TemporaryDirectory(ignore_cleanup_errors=True) as profile:
    with Browser(profile, *ON_GPU.split(), "--force-prefers-reduced-motion") as browser:
        browser.open(serve_site())
        before = browser.picture("#lane")
        restart_graphics(browser)
        expect_view(browser, before)
