#!/usr/bin/env python3
"""The view and every wall come back however often the browser's graphics restart."""
import time

from support.gpu import expect_view, expect_walls, is_nearly, open_on_gpu, picture_of
from support.gpu import restart_graphics

with open_on_gpu() as browser:
    walls = [picture_of(browser, wall) for wall in range(7)]

    # The first time, her tab is behind another.
    other = browser.call("Target.createTarget", url="about:blank")
    browser.expect_value("document.hidden", True)
    browser.call("Browser.crashGpuProcess")
    time.sleep(2)
    browser.call("Target.closeTarget", **other)
    browser.call("Page.bringToFront")
    expect_view(browser, walls[6])

    # At the third, Chromium gives up on the GPU, and draws without it. At the sixth it would quit.
    for _ in range(3):
        restart_graphics(browser)
        expect_view(browser, walls[6], is_alike=is_nearly)

    expect_walls(browser, walls, is_alike=is_nearly)
