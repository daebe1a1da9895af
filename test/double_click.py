#!/usr/bin/env python3
"""A double click or tap on an answer does just what a single one does, whatever lies under it."""
import tempfile
import time

from support.chromium import Browser, serve_site

# Some window's size would put each of these under an answer. Here the question is moved instead.
CONTROLS = "document.querySelectorAll('.studio :is(button, input:not([hidden]), label, h2, #pad)')"

# Returns the place where the answer now lies over the control.
MOVE_ANSWER_OVER = """(label, control) => {
  const answer = [...document.querySelectorAll('button')].find(it => it.textContent == label)
  control.scrollIntoView({block: 'center'})
  const [from, to] = [answer, control].map(it => it.getBoundingClientRect())
  const [x, y] = [to.x + to.width * 0.8, to.y + to.height / 2]
  const question = answer.closest('dialog')
  const at = question.getBoundingClientRect()
  const [left, top] = [at.x + x - from.x - from.width / 2, at.y + y - from.y - from.height / 2]
  question.style.cssText = `margin: 0; inset: ${top}px auto auto ${left}px; width: ${at.width}px`
  return {x, y}
}"""

# All that a press could change, or set going.
STATE = """({
  saved: Object.entries(localStorage).sort().join(),
  chosen: [...document.querySelectorAll('[aria-pressed=true], [aria-selected=true], [aria-current=true]')]
    .map(it => it.ariaLabel ?? it.textContent),
  dialogs: document.querySelectorAll('dialog[open]').length,
  focus: document.activeElement.ariaLabel ?? document.activeElement.textContent,
  selection: getSelection().toString(),
  clicks: window.clicks,
})"""


def settle(browser):
    """Waits for the page to hear of each press, and for a question to finish appearing."""
    frames = "new Promise(done => requestAnimationFrame(() => requestAnimationFrame(done)))"
    browser.call("Runtime.evaluate", expression=frames, awaitPromise=True)
    browser.expect_value("document.getAnimations().length", 0)


# Each event is given its time, so that a slow machine doesn't turn a double click into two clicks.
def click(browser, place, down, up, count):
    for step, at in [("mousePressed", down), ("mouseReleased", up)]:
        browser.call(
            "Input.dispatchMouseEvent", type=step, button="left", clickCount=count, timestamp=at, **place
        )


def tap(browser, place, down, up, _count):
    browser.call("Input.dispatchTouchEvent", type="touchStart", touchPoints=[place], timestamp=down)
    browser.call("Input.dispatchTouchEvent", type="touchEnd", touchPoints=[], timestamp=up)


def try_over(browser, press, question, answer, control):
    browser.click(question)
    browser.expect_value("document.activeElement.textContent", answer)
    settle(browser)
    place = browser.evaluate(f"({MOVE_ANSWER_OVER})({answer!r}, {control})")
    settle(browser)
    now = time.time()
    press(browser, place, now - 0.02, now, 1)
    browser.expect_count("dialog[open]", 1)
    settle(browser)
    single = browser.evaluate(STATE)

    # The second press is a slow one and a little off the first, and it ends after the half second.
    press(browser, {"x": place["x"] + 3, "y": place["y"] - 2}, now + 0.45, now + 0.55, 2)
    settle(browser)
    double = browser.evaluate(STATE)
    changed = [part for part in single if double[part] != single[part]]
    assert not changed, f"a double {press.__name__} over {browser.evaluate(control + '.outerHTML')[:80]} changed {changed}"


address = serve_site()
for press, width, question, answer in [
    (click, 1280, "Remove loop", "Keep it"),
    (tap, 390, "Start afresh", "Keep them"),
]:
    with tempfile.TemporaryDirectory(ignore_cleanup_errors=True) as profile:
        with Browser(profile, "--force-prefers-reduced-motion") as browser:
            browser.open(address)
            browser.call("Emulation.setTouchEmulationEnabled", enabled=press is tap)
            browser.call(
                "Emulation.setDeviceMetricsOverride", width=width, height=800, deviceScaleFactor=1, mobile=False
            )
            browser.click("Draw a loop")
            browser.click("New loop")
            browser.draw_dot()
            browser.evaluate("window.clicks = 0; document.querySelector('.studio').onclick = () => { clicks++ }")
            count = browser.evaluate(f"{CONTROLS}.length")
            assert count >= 40, count
            for index in range(count):
                try_over(browser, press, question, answer, f"{CONTROLS}[{index}]")
