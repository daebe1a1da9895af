#!/usr/bin/env python3
"""Whatever she's doing as the browser's graphics restart, the view and every wall come back."""
import itertools
import time

from support.gpu import expect_view, expect_walls, is_nearly, is_same, open_on_gpu, picture_of
from support.gpu import resize, restart_graphics, stand_at

with open_on_gpu("--disable-gpu-process-crash-limit") as browser:
    with_ball = picture_of(browser, 6)
    browser.click("Draw a loop")
    browser.draw_dot()
    browser.click("New loop")
    browser.draw_dot()
    browser.click("Close")
    walls = [picture_of(browser, wall) for wall in range(8)]
    assert not any(is_same(*pair) for pair in itertools.combinations([with_ball, *walls], 2))

    # She's standing, and touches nothing.
    restart_graphics(browser)
    expect_view(browser, walls[7])
    expect_walls(browser, walls)

    # She's in the studio. Before the browser can draw, she undoes her dot, leaves and resizes.
    stand_at(browser, 6)
    browser.click("Draw a loop")
    restart_graphics(browser)
    browser.click("Undo")
    browser.click("Close")
    resize(browser, 300)
    resize(browser, 360)
    walls[6] = with_ball
    expect_view(browser, with_ball)

    # She's riding.
    stand_at(browser, 0)
    browser.click("Show me")
    browser.expect_count(".usher .playing", 1)
    restart_graphics(browser)
    time.sleep(2)
    browser.expect_count("[aria-valuetext='11.0 km/h'], [aria-valuetext='8.5 m']", 2)
    browser.click("Stop")
    browser.expect_value("document.querySelector('.usher p').textContent.slice(0, 6)", "Frozen")
    expect_walls(browser, walls, is_alike=is_nearly)
