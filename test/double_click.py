#!/usr/bin/env python3
"""A double click or tap on an answer does just what a single one does, whatever lies under it."""
from support.chromium import open_site

# Some window's size would put each of these under an answer. Here the question is moved instead.
CONTROLS = "document.querySelectorAll('.studio :is(button, input:not([hidden]), label, h2, #pad)')"

# Returns the place where the answer now lies over the control.
MOVE_ANSWER_OVER = """(label, control) => {
  const answer = [...document.querySelectorAll('button')].find(it => it.textContent == label)
  control.scrollIntoView({block: 'center'})
  const [from, to] = [answer, control].map(it => it.getBoundingClientRect())
  const [x, y] = [to.x + to.width * 0.8, to.y + to.height / 2]
  const question = answer.closest('dialog')
  const at = question.getBoundingClientRect()
  const [left, top] = [at.x + x - from.x - from.width / 2, at.y + y - from.y - from.height / 2]
  question.style.cssText = `margin: 0; inset: ${top}px auto auto ${left}px; width: ${at.width}px`
  return {x, y}
}"""

# All that a press could change, or set going.
STATE = """({
  saved: Object.entries(localStorage).sort().join(),
  chosen: [...document.querySelectorAll('[aria-pressed=true], [aria-selected=true], [aria-current=true]')]
    .map(it => it.ariaLabel ?? it.textContent),
  dialogs: document.querySelectorAll('dialog[open]').length,
  focus: document.activeElement.ariaLabel ?? document.activeElement.textContent,
  selection: getSelection().toString(),
  clicks: window.clicks,
})"""

# The page's timers wait for the script, so a slow machine can't turn a double click into two clicks.
HOLD_TIMERS = """{
  const [held, start] = [[], setTimeout]
  window.setTimeout = (run, delay) => delay >= 100 ? -held.push(run) : start(run, delay)
  window.letTimePass = () => held.splice(0).forEach(run => run())
}"""


def settle(browser):
    """Waits for the page to hear of each press, and for a question to finish appearing."""
    browser.wait_for_drawing()
    browser.expect_value("document.getAnimations().length", 0)


def click(browser, place, count, is_down):
    step = "mousePressed" if is_down else "mouseReleased"
    browser.call("Input.dispatchMouseEvent", type=step, button="left", clickCount=count, **place)


def tap(browser, place, count, is_down):
    # A touch elsewhere keeps Chromium from counting this tap along with the last try's.
    if count == 1 and is_down:
        for step, points in [("touchStart", [{"x": 1, "y": 1}]), ("touchCancel", [])]:
            browser.call("Input.dispatchTouchEvent", type=step, touchPoints=points)
    step, points = ("touchStart", [place]) if is_down else ("touchEnd", [])
    browser.call("Input.dispatchTouchEvent", type=step, touchPoints=points)


def try_over(browser, press, question, answer, control):
    browser.click(question)
    browser.expect_value("document.activeElement.textContent", answer)
    settle(browser)
    place = browser.evaluate(f"({MOVE_ANSWER_OVER})({answer!r}, {control})")
    settle(browser)
    for is_down in [True, False]:
        press(browser, place, 1, is_down)
    browser.expect_count("dialog[open]", 1)
    settle(browser)
    single = browser.evaluate(STATE)

    # The second press is a little off the first, and is held until after the half second.
    nearby = {"x": place["x"] + 3, "y": place["y"] - 2}
    press(browser, nearby, 2, is_down=True)
    settle(browser)
    browser.evaluate("letTimePass()")
    press(browser, nearby, 2, is_down=False)
    settle(browser)
    double = browser.evaluate(STATE)
    changed = [part for part in single if double[part] != single[part]]
    under = browser.evaluate(f"{control}.outerHTML.slice(0, 80)")
    assert not changed, f"a double {press.__name__} over {under} changed {changed}"


for press, width, question, answer in [
    (click, 1280, "Remove loop", "Keep it"),
    (tap, 390, "Start afresh", "Keep them"),
]:
    with open_site() as browser:
        browser.call("Emulation.setTouchEmulationEnabled", enabled=press is tap)
        browser.resize(width, 800)
        browser.click("Draw a loop")
        browser.click("New loop")
        browser.draw_dot()
        browser.evaluate("window.clicks = 0; document.querySelector('.studio').onclick = () => { clicks++ }")
        browser.evaluate(HOLD_TIMERS)
        count = browser.evaluate(f"{CONTROLS}.length")
        assert count >= 40, count
        for index in range(count):
            try_over(browser, press, question, answer, f"{CONTROLS}[{index}]")
