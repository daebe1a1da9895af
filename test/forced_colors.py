#!/usr/bin/env python3
"""With forced colors on, the paints and pictures keep their colors, and the chosen paint is marked."""
from support.chromium import open_site

PAINTS = ["Black", "Red", "Orange", "Green", "Blue", "Plum", "White"]

# A color that the page's code gives an element means something, unlike one from the style sheet.
GIVEN_COLORS = """[...document.querySelectorAll('[style*=color], [style*=background], [fill], [stroke]')]
  .flatMap(it => [...it.style, 'fill', 'stroke']
    .filter(name => it.style[name] ? /color|background|fill|stroke/.test(name) : /^(#|rgb)/.test(it.getAttribute(name)))
    .map(name => `${it.ariaLabel ?? it.tagName} has ${name} ${getComputedStyle(it)[name]}`))"""


def force_colors(browser, theme):
    """Turns forced colors on, or off if there's no theme."""
    features = [{"name": "forced-colors", "value": "active"}, {"name": "prefers-color-scheme", "value": theme}]
    browser.call("Emulation.setEmulatedMedia", features=features if theme else [])
    browser.expect_value("matchMedia('(forced-colors: active)').matches", theme is not None)


def given_colors(browser, theme):
    force_colors(browser, theme)
    browser.expect_value("document.getAnimations().length", 0)
    return browser.evaluate(GIVEN_COLORS)


def expect_given_colors_kept(browser):
    usual = given_colors(browser, None)
    assert len(usual) > 50, usual
    for theme in ["light", "dark"]:
        lost = [was for was, now in zip(usual, given_colors(browser, theme), strict=True) if now != was]
        assert not lost, f"in a {theme} theme, it's no longer true that {lost}"
    force_colors(browser, None)


def look_at_paints(browser):
    """What the screen shows in the middle of each paint, and in the four pixels above it."""
    browser.expect_value("document.getAnimations().length", 0)
    middles, rims = [], []
    for paint in PAINTS:
        box = browser.box(f".paints [aria-label={paint}]")
        x = round(box["x"] + box["width"] / 2)
        middles.append(browser.picture_of({"x": x, "y": round(box["y"]) + 15, "width": 1, "height": 1}))
        rims.append(browser.picture_of({"x": x, "y": round(box["y"]) - 4, "width": 1, "height": 4}))
    return middles, rims


def stands_out(rim, ground):
    return max(abs(a - b) for a, b in zip(rim, ground)) > 128


with open_site() as browser:
    browser.resize(1100, 900)
    browser.click("How it works")
    browser.expect_count("dialog[open] .toy", 1)
    expect_given_colors_kept(browser)
    browser.press_escape()
    browser.expect_count("dialog[open]", 0)
    browser.click("Draw a loop")
    browser.expect_count("dialog[open] .paints button", len(PAINTS))
    expect_given_colors_kept(browser)

    usual, _ = look_at_paints(browser)
    assert len(set(map(bytes, usual))) == len(PAINTS), usual
    for theme, chosen in [("light", "Red"), ("light", "White"), ("dark", "Red"), ("dark", "Black")]:
        force_colors(browser, theme)
        browser.evaluate(f"document.querySelector('.paints [aria-label={chosen}]').click()")
        browser.expect_count(f"[aria-label={chosen}][aria-pressed=true]", 1)
        middles, rims = look_at_paints(browser)
        wrong = [paint for paint, now, was in zip(PAINTS, middles, usual) if now != was]
        assert not wrong, f"in a {theme} theme, these paints lose their colors: {wrong}"
        ground = rims[PAINTS.index("Green")]
        marked = [paint for paint, rim in zip(PAINTS, rims) if stands_out(rim, ground)]
        assert marked == [chosen], (theme, chosen, marked)
